// The values of a world's fields, with a word for each.
//
// They're stored by column, so a tick only brings the fields that it reports into the cache. The
// objects of a kind are kept in blocks, and a block has a run of 512 cells for each column:
//
//   the first run    | label | tag   | tag   | tag   | …
//   one per field    | label | value | value | value | …
//
// An object's row is the position of its tag, and its value for a field is at that plus the
// column's offset. The tag says which object has the row, and the label which column has the run.

import ./zobrist

pub const run_size = 512

// A label is the column's salt and then its offset. One word for both would let a field from
// another schema be taken for one of ours, and be hashed under the wrong key.
pub const label_size = 2

// A tag is the key of the fact that an object exists, which is hashed as a field that holds 1.
pub fn tag_of(kind: u64, id: Int) -> u64 { zobrist.key_of(zobrist.hash_id(id), kind) }

pub fn id_of(kind: u64, tag: u64) -> Int { zobrist.unhash_id(tag ^ kind) }

// What a vacant row holds in place of a tag. Any word can be a tag, so an object is never given
// the one row whose mark is its own tag.
pub fn vacancy_mark(row: Size) -> u64 { u64(row) }

pub data Column {
  kind: u64,
  // This turns an object's tag into its key for this field.
  salt: u64,
  offset: Size,
  // A record with an array in it is read in place. Without this one, every `set` would begin by
  // loading all three words, and take about 7% longer.
  by_reference: [u64; 0] = [0; 0],
} where offset % run_size == 0

// The tags are at position 0, and have the kind's own code.
pub fn Column.new(kind: u64, code: u64, position: Size) -> Column {
  Column { kind, salt: kind ^ code, offset: position * run_size }
}

pub fn Column.code(self) -> u64 { @kind ^ @salt }

pub fn Column.key(self, tag: u64) -> u64 { tag ^ @salt }

// There's a column for each run.
pub type Cells { pub readonly words: List<u64> = [], pub readonly columns: List<Column> = [] }
  where words.size == run_size * columns.size

pub fn Cells.new() -> Cells { Cells {} }

// Adds a block with the given columns, and returns its rows, the last one first.
pub fn Cells.add_block(edit self, columns: [Column]) -> List<Size> {
  first = @words.size
  for column in columns {
    @columns.push(column)
    @words.push(column.salt)
    @words.push(u64(column.offset))
    @words.grow_by(run_size - label_size, 0)
  }

  var rows = List<Size>()
  for row in reverse first + label_size..first + run_size {
    @words[row] = vacancy_mark(row)
    rows.push(row)
  }

  rows
}

// Whether the object with this tag has the row, and the column is one of its own. The row may come
// from another tracker and the column from another schema. The label is checked first, since
// that's what shows that the row holds a tag and not a value.
pub inline fn Cells.has(self, row: Size, tag: u64, column: Column) -> Bool {
  at = row + column.offset
  label = at & ~(run_size - 1)
  at < @words.size
    and @words[label] == column.salt
    and @words[label + 1] == u64(column.offset)
    and @words[row] == tag
}

// Stores a value or a tag, and returns the one that it replaced.
pub inline fn Cells.write(edit self, at: Int, word: u64) -> u64 { replace(edit @words[at], word) }

pub fn Cells.sum_from_scratch(self) -> u64 {
  var sum: u64 = 0
  for run, column in @columns {
    for at in run * run_size + label_size..(run + 1) * run_size {
      row = at - column.offset
      if @words[row] == vacancy_mark(row) { continue }
      sum = sum +% zobrist.hash(column.key(@words[row]), if at == row { 1 } else { @words[at] })
    }
  }

  sum
}
