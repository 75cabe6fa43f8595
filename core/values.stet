// The types that a field can have. Inside the package, every value is a 64-bit word.

// Peers hash these names, so renaming one changes every checksum.
pub type Format = int | bool | f32 | f64 | u64

pub trait Value {
  const format: Format
  to_word(self) -> u64 uses nothing
}

pub Int is Value {
  format = :int
  fn to_word(self) -> u64 { u64.wrap(self) }
}

pub Bool is Value {
  format = :bool
  fn to_word(self) -> u64 {
    if self { 1 } else { 0 }
  }
}

// Floats are compared by their bits, since the last bit is where a desync usually starts.
pub F32 is Value {
  format = :f32
  fn to_word(self) -> u64 { @bits() }
}

pub F64 is Value {
  format = :f64
  fn to_word(self) -> u64 { @bits() }
}

// This is for flags, and for the hash of a value that's too large for a word, such as a name.
pub u64 is Value {
  format = :u64
  fn to_word(self) -> u64 { self }
}
