// Batches of changes, packed into a fixed amount of memory.
//
// A change usually takes one word, with its cell in the low bits and its flipped bits above them.
// If that leaves out some bits of any change in a batch, the batch is followed by planes, each of
// which holds 16 more bits of every change.

import ./batch { Batch, Flip, batch_size }

const plane_size = batch_size / 4

// The words that a batch takes if it needs all four planes.
pub const max_batch_words = batch_size + 4 * plane_size

type CellWidth = u8 where 1 <= it < 64
type PlaneCount = u8 where it <= 4

data Shape { cell_width: CellWidth, planes: PlaneCount }

fn Shape.words(self) -> Size { batch_size + plane_size * Int(@planes) }

// The first of a change's flipped bits that a plane holds.
fn Shape.first_bit(self, plane: Int) -> Int { 64 - Int(@cell_width) + 16 * plane }

// It holds the changes whose numbers are in first..end.
pub type Page {
  pub readonly first: Int = 0,
  pub readonly end: Int = 0,
  shapes: List<Shape>,
  words: List<u64>,
  used: Size = 0,
} where shapes.size == words.size / batch_size

pub fn Page.new(size: Size) -> Page {
  shapes = List.filled(size / batch_size, Shape { cell_width: 1, planes: 0 })
  Page { shapes, words: List.filled(size, u64(0)) }
}

pub fn Page.size(self) -> Size { @words.size }

fn Page.batch_count(self) -> Int { (@end - @first) / batch_size }

pub fn Page.clear(edit self) { (@first, @end, @used) = (0, 0, 0) }

// A copy without the unused room. It may be cleared and filled again, with narrower batches.
pub fn Page.trimmed(self) -> Page {
  shapes = @shapes[..@used / batch_size]
  Page { first: @first, end: @end, shapes, words: @words[..@used], used: @used }
}

// Adds a full batch whose first change has the given number, or returns false if it doesn't fit.
pub simd fn Page.push(edit self, number: Int, full: Batch) -> Bool {
  shape = shape_of(full)
  if shape.words() > @words.size - @used { return false }
  if @used == 0 { (@first, @end) = (number, number) }

  edit words = @words[@used..@used + batch_size]
  for row in 0..batch_size / 8 {
    var packed = [u64(0); 8]
    for k in 0..8 {
      packed[k] = (full.bits[8 * row + k] <<% shape.cell_width) | full.cells[8 * row + k]
    }

    for k in 0..8 { words[8 * row + k] = packed[k] }
  }

  for plane in 0..Int(shape.planes) {
    start = @used + batch_size + plane_size * plane
    fill_plane(edit @words[start..start + plane_size], full.bits, shape.first_bit(plane))
  }

  @shapes[@batch_count()] = shape
  @end += batch_size
  @used += shape.words()
  true
}

inline fn shape_of(full: Batch) -> Shape {
  var all_cells: u64 = 1, all_bits: u64 = 0
  for slot in 0..batch_size {
    all_cells |= full.cells[slot]
    all_bits |= full.bits[slot]
  }

  left_out = max(all_cells.bit_width() + all_bits.bit_width() - 64, 0)
  Shape { cell_width: u8(all_cells.bit_width()), planes: u8(left_out.ceil_div(16)) }
}

// A word has a piece from each quarter of the batch, so that no bits move between vector lanes.
inline fn fill_plane(edit plane: [u64], bits: [u64; batch_size], first_bit: Int) {
  require plane.size == plane_size, 0 <= first_bit < 64

  for at in 0..plane_size {
    var word: u64 = 0
    for quarter in 0..4 {
      word |= ((bits[plane_size * quarter + at] >> first_bit) & 0xffff) <<% (16 * quarter)
    }

    plane[at] = word
  }
}

// Visits those of its changes whose numbers are in from..to, in order.
pub fn Page.replay(self, from: Int, to: Int, visit: fn(Flip)) {
  var start: Size = 0
  for at, shape in @shapes[..@batch_count()] {
    (number, words) = (@first + at * batch_size, @words[start..start + shape.words()])
    for slot in max(from - number, 0)..min(to - number, batch_size) {
      visit(unpack(words, shape, slot))
    }

    start += shape.words()
  }
}

inline fn unpack(words: [u64], shape: Shape, slot: Size) -> Flip {
  var bits = words[slot] >> shape.cell_width
  at = Int(words[slot] ^ (bits <<% shape.cell_width))
  for plane in 0..Int(shape.planes) {
    word = words[batch_size + plane_size * plane + slot % plane_size]
    bits |= ((word >> (16 * (slot / plane_size))) & 0xffff) <<% shape.first_bit(plane)
  }

  Flip { at, bits }
}
