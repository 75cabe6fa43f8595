part of page

// Whether a page's first `used` words have these changes packed in them.
spec fn holds(words: [u64], used: Int, shapes: [Shape], flips: [Flip]) -> Bool {
  opaque

  used <= words.size and every at, flip in flips {
    shapes.get(at / batch_size) is some(shape)
      and shape.start + shape.words() <= used
      and shape.fits(flip)
      and is_packed(words[shape.start..shape.start + shape.words()], shape, at % batch_size, flip)
  }
}

// Whether packing a change leaves out none of its bits.
spec fn Shape.fits(self, flip: Flip) -> Bool {
  flip.at < 1 << @cell_width and flip.bits < 1 << @first_bit(Int(@planes))
}

spec fn Shape.first_word(self, flip: Flip) -> u64 { (flip.bits <<% @cell_width) | u64(flip.at) }

spec fn is_packed(words: [u64], shape: Shape, slot: Int, flip: Flip) -> Bool {
  0 <= slot < batch_size
    and words.size == shape.words()
    and words[slot] == shape.first_word(flip)
    and every plane in 0..Int(shape.planes) { has_piece(words, shape, slot, plane, flip) }
}

spec fn has_piece(words: [u64], shape: Shape, slot: Int, plane: Int, flip: Flip) -> Bool {
  require 0 <= slot < batch_size, 0 <= plane < shape.planes, words.size == shape.words()

  word = words[batch_size + plane_size * plane + slot % plane_size]
  piece(word, 16 * (slot / plane_size)) == piece(flip.bits, shape.first_bit(plane))
}

spec fn low_bits(word: u64, count: Int) -> u64 {
  require count >= 1

  if count >= 64 { word } else { word & ((u64(1) <<% count) -% 1) }
}

proof fn first_word_is_split(bits: u64, at: u64, width: CellWidth) {
  require at < 1 << width

  spec word = (bits <<% width) | at
  claim word >> width == low_bits(bits, 64 - Int(width))
  claim word ^ ((word >> width) <<% width) == at
}

proof fn piece_is_added(bits: u64, first_bit: Int) {
  require 1 <= first_bit < 64
  claim low_bits(bits, first_bit) | (piece(bits, first_bit) <<% first_bit)
    == low_bits(bits, first_bit + 16) by bits
}

proof fn all_bits_are_low(bits: u64, count: Int) {
  require count >= 1, bits < 1 << count
  claim low_bits(bits, count) == bits
}
