// Batches of changes, packed into a fixed amount of memory.
//
// A change usually takes one word, with its cell in the low bits and its flipped bits above them.
// If that leaves out some bits of any change in a batch, the batch is followed by planes, each of
// which holds 16 more bits of every change.

part proofs/page

import ./batch { Batch, Flip, batch_size }

const plane_size = batch_size / 4

// The words that a batch takes if it needs all four planes.
pub const max_batch_words = batch_size + 4 * plane_size

type CellWidth = u8 where 1 <= it < 64
type PlaneCount = u8 where it <= 4

// Where a batch is in its page, and how it's packed.
data Shape { start: Size, cell_width: CellWidth, planes: PlaneCount }
  where 16 * Int(planes) < Int(cell_width) + 16

fn Shape.words(self) -> Size { batch_size + plane_size * Int(@planes) }

// The first of a change's flipped bits that a plane holds.
fn Shape.first_bit(self, plane: Int) -> Int {
  require 0 <= plane <= 4

  64 - Int(@cell_width) + 16 * plane
}

// It holds the changes whose numbers are in first..end.
pub type Page {
  pub readonly first: Size = 0,
  pub readonly end: Size = 0,
  shapes: List<Shape>,
  words: List<u64>,
  used: Size = 0,
  pub readonly flips: ProofOnly<List<Flip>> = proof_only([]),
} where shapes.size == words.size / batch_size
  claim @flips.size == @end - @first and @flips.size % batch_size == 0
  claim if @flips.is_empty() { @end == 0 }
  claim @flips.size <= @used <= @words.size
  claim @used <= @flips.size / batch_size * max_batch_words
  claim holds(@words, @used, @shapes, @flips)

pub fn Page.new(size: Size) -> Page {
  claim result.size() == size and result.flips.is_empty() and result.end == 0

  shapes = List.filled(size / batch_size, Shape { start: 0, cell_width: 1, planes: 0 })
  Page { shapes, words: List.filled(size, u64(0)) }
}

pub fn Page.size(self) -> Size { @words.size }

pub fn Page.clear(edit self) {
  claim @size() == (old self).size() and @flips.is_empty() and @end == 0

  (@first, @end, @used, @flips) = (0, 0, 0, proof_only([]))
}

// A copy without the unused room. It may be cleared and filled again, with narrower batches.
pub fn Page.trimmed(self) -> Page {
  claim result.first == @first and result.end == @end and result.flips == @flips
  claim result.size() <= @size() and result.size() <= 2 * @flips.size

  shapes = @shapes[..@used / batch_size]
  Page { first: @first, end: @end, shapes, words: @words[..@used], used: @used, flips: @flips }
}

// Adds a full batch whose first change has the given number, or returns false if it doesn't fit.
pub simd fn Page.push(edit self, number: Size, full: Batch) -> Bool {
  proved require full.is_full() and (@flips.is_empty() or number == @end)
  proved require number + batch_size <= 1 << 56
  claim never panics
  claim @size() == (old self).size()
  claim if result {
    @flips == old @flips + full.flips and @end == number + batch_size
  } else {
    identical(self, old self) and @size() < 2 * @flips.size + max_batch_words
  }

  shape = shape_of(full, start: @used)
  if shape.words() > @words.size - @used { return false }
  if @used == 0 { (@first, @end) = (number, number) }

  pack(edit @words[@used..@used + shape.words()], shape, full)
  @shapes[(@end - @first) / batch_size] = shape
  @end += batch_size
  @used += shape.words()
  @flips = proof_only(@flips + full.flips)
  true
}

inline fn shape_of(full: Batch, start: Size) -> Shape {
  proved require full.is_full()
  claim result.start == start and every flip in full.flips { result.fits(flip) }

  var all_cells: u64 = 1, all_bits: u64 = 0
  for slot in 0..batch_size {
    invariant every done in 0..slot {
      full.cells[done] <= all_cells and full.bits[done] <= all_bits
    }

    all_cells |= full.cells[slot]
    all_bits |= full.bits[slot]
  }

  left_out = max(all_cells.bit_width() + all_bits.bit_width() - 64, 0)
  Shape { start, cell_width: u8(all_cells.bit_width()), planes: u8(left_out.ceil_div(16)) }
}

inline fn pack(edit words: [u64], shape: Shape, full: Batch) {
  proved require words.size == shape.words() and full.is_full()
  claim every slot, flip in full.flips { is_packed(words, shape, slot, flip) }

  edit rows = words[..batch_size]
  for row in 0..batch_size / 8 {
    invariant every slot in 0..8 * row { rows[slot] == shape.first_word(full.flips[slot]) }

    var packed = [u64(0); 8]
    for k in 0..8 {
      packed[k] = (full.bits[8 * row + k] <<% shape.cell_width) | full.cells[8 * row + k]
    }

    for k in 0..8 { rows[8 * row + k] = packed[k] }
  }

  for plane in 0..Int(shape.planes) {
    invariant every slot, flip in full.flips {
      words[slot] == shape.first_word(flip)
        and every done in 0..plane { has_piece(words, shape, slot, done, flip) }
    }

    start = batch_size + plane_size * plane
    fill_plane(edit words[start..start + plane_size], full.bits, shape.first_bit(plane))
  }
}

// A word has a piece from each quarter of the batch, so that no bits move between vector lanes.
inline fn fill_plane(edit plane: [u64], bits: [u64; batch_size], first_bit: Int) {
  require plane.size == plane_size, 0 <= first_bit < 64
  claim every slot in 0..batch_size {
    piece(plane[slot % plane_size], 16 * (slot / plane_size)) == piece(bits[slot], first_bit)
  }

  for at in 0..plane_size {
    invariant every done in 0..at {
      every quarter in 0..4 {
        piece(plane[done], 16 * quarter) == piece(bits[plane_size * quarter + done], first_bit)
      }
    }

    var word: u64 = 0
    for quarter in 0..4 {
      word |= piece(bits[plane_size * quarter + at], first_bit) <<% (16 * quarter)
    }

    plane[at] = word
  }
}

inline fn piece(word: u64, first_bit: Int) -> u64 {
  require 0 <= first_bit < 64

  (word >> first_bit) & 0xffff
}

// Unpacks the batch that has the given change, and returns the number of its first.
pub fn Page.read(self, number: Int, edit unpacked: [Flip; batch_size]) -> Int {
  proved require @first <= number < @end
  claim never panics
  claim @first <= result <= number < result + batch_size <= @end
  claim every slot, flip in unpacked { flip == @flips[result - @first + slot] }

  at = (number - @first) / batch_size
  shape = copy @shapes[at]
  words = @words[shape.start..shape.start + shape.words()]
  for slot in 0..batch_size {
    unpacked[slot] = unpack(words, shape, slot, proof_only(@flips[at * batch_size + slot]))
  }

  @first + at * batch_size
}

inline fn unpack(words: [u64], shape: Shape, slot: Size, flip: ProofOnly<Flip>) -> Flip {
  proved require shape.fits(flip) and is_packed(words, shape, slot, flip)
  claim never panics
  claim result == flip

  var bits = words[slot] >> shape.cell_width
  proof first_word_is_split(flip.bits, u64(flip.at), shape.cell_width)
  at = Int(words[slot] ^ (bits <<% shape.cell_width))
  for plane in 0..Int(shape.planes) {
    invariant bits == low_bits(flip.bits, shape.first_bit(plane))

    word = words[batch_size + plane_size * plane + slot % plane_size]
    proof piece_is_added(flip.bits, shape.first_bit(plane))
    bits |= piece(word, 16 * (slot / plane_size)) <<% shape.first_bit(plane)
  }

  proof all_bits_are_low(flip.bits, shape.first_bit(Int(shape.planes)))
  Flip { at, bits }
}
