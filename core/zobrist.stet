// A table of 64-bit values, with a checksum that's updated as they change.
//
// Each cell has a key, which stands for one field of one object. The checksum is the sum of the
// cells' hashes, so it doesn't depend on their order. Adding is used and not XOR, under which a
// mistake that's made twice would cancel out.

import splitmix

pub data Cell { key: u64, value: u64 }

pub type Table { pub readonly cells: List<Cell> = [], pub readonly sum: u64 = 0 }
  // The running checksum always equals one computed from scratch.
  claim @sum == checksum_of(@cells)

pub spec fn checksum_of(cells: [Cell]) -> Int {
  cells.sum(cell => Int(hash(cell.key, cell.value))).floor_mod(1 << 64)
}

pub fn hash_id(id: Int) -> u64 { splitmix.mix(u64.wrap(id)) }

// A field's code is a hash too, and covers the kind of object.
pub fn key_of(id_hash: u64, field: u64) -> u64 { id_hash ^ field }

// A value of 0 hashes to 0 under every key, so a cell that's not in use counts for nothing.
pub fn hash(key: u64, value: u64) -> u64 {
  claim if value == 0 { result == 0 }

  splitmix.mix(key ^ value) -% splitmix.mix(key)
}

// How much a change to one field adds to the checksum.
pub fn effect(id: Int, field: u64, before: u64, after: u64) -> u64 {
  key = key_of(hash_id(id), field)
  hash(key, after) -% hash(key, before)
}

pub fn Table.new() -> Table { Table {} }

// Adds cells that hold 0, and returns the position of the first.
pub fn Table.grow(edit self, count: Size) -> Size {
  claim @sum == old @sum
  claim result == old @cells.size and @cells.size == result + count

  first = @cells.size
  for _ in 0..count { @cells.push(Cell { key: 0, value: 0 }) }
  first
}

// Gives a cell that holds 0 to another field.
pub fn Table.rekey(edit self, at: Int, key: u64) {
  require 0 <= at < @cells.size, @cells[at].value == 0
  claim @sum == old @sum
  claim @cells == (old @cells).with_item_at(at, Cell { key, value: 0 })

  @cells[at].key = key
}

// Stores a value, and returns the one that it replaced.
pub fn Table.write(edit self, at: Int, value: u64) -> u64 {
  require 0 <= at < @cells.size
  claim result == (old @cells)[at].value
  claim @cells == (old @cells).with_item_at(at, Cell { key: (old @cells)[at].key, value })

  edit cell = @cells[at]
  before = replace(edit cell.value, value)
  @sum = @sum -% hash(cell.key, before) +% hash(cell.key, value)
  before
}

pub fn Table.sum_from_scratch(self) -> u64 {
  claim result == @sum

  var sum: u64 = 0
  for at, cell in @cells {
    invariant sum == checksum_of(@cells[..at])

    sum = sum +% hash(cell.key, cell.value)
  }

  sum
}

pub fn Table.has_key_at(self, at: Int, key: u64) -> Bool {
  @cells.get(at) is some(cell) and cell.key == key
}
