// The types that a field can have. Inside the package, every value is a 64-bit word.

// Peers hash these names, so renaming one changes every checksum.
pub type Format = int | bool | f32 | f64 | u64

// A game's own type can be a Value too, if its words are ones that its format can have.
pub trait Value {
  const format: Format
  to_word(self) -> u64 uses nothing
}

pub Int is Value {
  format = :int
  fn to_word(self) -> u64 { u64.wrap(self) }
}

pub Bool is Value {
  format = :bool
  fn to_word(self) -> u64 {
    if self { 1 } else { 0 }
  }
}

// Floats are compared by their bits, since the last bit is where a desync usually starts.
pub F32 is Value {
  format = :f32
  fn to_word(self) -> u64 { @bits() }
}

pub F64 is Value {
  format = :f64
  fn to_word(self) -> u64 { @bits() }
}

// This is for flags, and for the hash of a value that's too large for a word, such as a name.
pub u64 is Value {
  format = :u64
  fn to_word(self) -> u64 { self }
}

// A Value that can be read back from its word, as a correction's can.
pub trait Readable: Value {
  // The word is one that the format can have, but it may come from a peer. So a game's own type
  // should return none if no value has it.
  from_word(word: u64) -> Self? uses nothing
}

pub Int is Readable {
  fn from_word(word: u64) -> Int? { Int.wrap(word) }
}

pub Bool is Readable {
  fn from_word(word: u64) -> Bool? { word != 0 }
}

pub F32 is Readable {
  fn from_word(word: u64) -> F32? { F32.from_bits(u32.wrap(word)) }
}

pub F64 is Readable {
  fn from_word(word: u64) -> F64? { F64.from_bits(word) }
}

pub u64 is Readable {
  fn from_word(word: u64) -> u64? { word }
}

// A field's value, as a report or a correction gives it.
pub type Reading = int(Int) | bool(Bool) | f32(F32) | f64(F64) | u64(u64)

// A float is printed with enough digits to tell it from its neighbors. Plain formatting would
// print -0 as 0, and show two values that differ as the same.
pub Reading is Shown {
  fn text(self) -> Text {
    match self {
      :int(n) => "{n}"
      :bool(flag) => "{flag}"
      :f32(x) => if x.bits() == F32(-0.0).bits() { "-0" } else { "{x}" }
      :f64(x) => if x.bits() == F64(-0.0).bits() { "-0" } else { "{x}" }
      :u64(bits) => "0x{bits.hex(16)}"
    }
  }
}

// Returns none for a word that no value of this format has.
pub fn Format.read(self, word: u64) -> Reading? {
  claim if result is some(found) { found.stands_for(word, self) }

  reading: Reading = match self {
    :int => :int(Int.wrap(word))
    :bool => :bool(word != 0)
    :f32 => :f32(F32.from_bits(u32.wrap(word)))
    :f64 => :f64(F64.from_bits(word))
    :u64 => :u64(word)
  }

  if reading.word() == word { reading } else { none }
}

internal spec fn Reading.stands_for(self, word: u64, format: Format) -> Bool {
  @word() == word and match self {
    :int(_) => format == :int
    :bool(_) => format == :bool
    :f32(_) => format == :f32
    :f64(_) => format == :f64
    :u64(_) => format == :u64
  }
}

internal fn Reading.word(self) -> u64 {
  match self {
    :int(n) => n.to_word()
    :bool(flag) => flag.to_word()
    :f32(x) => x.to_word()
    :f64(x) => x.to_word()
    :u64(bits) => bits
  }
}
