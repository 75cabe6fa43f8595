// The values of a world's fields, with a word for each.
//
// They're stored by column, so a tick only brings the fields that it reports into the cache. The
// objects of a kind are kept in blocks, and a block has a run of 512 cells for each column:
//
//   the first run    | label | tag  | tag  | tag  | …
//   one per field    | label | word | word | word | …
//
// An object's row is the position of its tag, and its word for a field is at that plus the
// column's offset. The tag says which object has the row, and the label which column has the run.
//
// A *value* is always the game's own, and its *game word* is what `to_word` gives. A cell holds the
// *stored word*, which is that XOR the game word of the field's starting value. So a new object is
// all zeros, whatever it starts with, and a spawn writes only its tag. The history, the sums and
// the messages all have stored words, and only reports and corrections turn them back into values.

part proofs/cells

import ./zobrist

pub const run_size = 512

// A label is the column's salt and then its offset. One word for both would let a field from
// another schema be taken for one of ours, and be hashed under the wrong key.
pub const label_size = 2

// A tag is the key of the fact that an object exists, which is hashed as a field that holds 1.
pub fn tag_of(kind: u64, id: Int) -> u64 {
  claim id_of(kind, result) == id

  zobrist.key_of(zobrist.hash_id(id), kind)
}

pub fn id_of(kind: u64, tag: u64) -> Int { zobrist.unhash_id(tag ^ kind) }

// What a vacant row holds in place of a tag. Any word can be a tag, so an object is never given
// the one row whose mark is its own tag.
pub fn vacancy_mark(row: Size) -> u64 { u64(row) }

pub data Column {
  kind: u64,
  // This turns an object's tag into its key for this field.
  salt: u64,
  offset: Size,
  // The game word of the field's starting value.
  start: u64 = 0,
  // A record with an array in it is read in place. Without this one, every `set` would begin by
  // loading all its words, and take about 7% longer.
  by_reference: [u64; 0] = [0; 0],
} where offset % run_size == 0

pub fn Column.new(kind: u64, code: u64, position: Size, start: u64 = 0) -> Column {
  Column { kind, salt: kind ^ code, offset: position * run_size, start }
}

// A kind's first column is for its objects' tags, and has the kind's own code.
pub fn Column.of_tags(kind: u64) -> Column { Column(kind, kind, 0) }

pub fn Column.holds_tags(self) -> Bool { @offset == 0 }

pub fn Column.holds_field(self) -> Bool { not @holds_tags() }

pub fn Column.code(self) -> u64 { @kind ^ @salt }

pub fn Column.key(self, tag: u64) -> u64 { tag ^ @salt }

pub fn Column.encode(self, game_word: u64) -> u64 { game_word ^ @start }

pub fn Column.decode(self, stored_word: u64) -> u64 { stored_word ^ @start }

// There's a column for each run.
pub type Cells { pub readonly words: List<u64> = [], pub readonly columns: List<Column> = [] }
  where words.size == run_size * columns.size
  claim every run, column in @columns {
    @words[run * run_size] == column.salt and @words[run * run_size + 1] == column.offset
  }
  // A run's offset leads back to the tags of its own kind.
  claim every run, column in @columns {
    column.position() <= run
      and @columns[run - column.position()].holds_tags()
      and @columns[run - column.position()].kind == column.kind
  }
  // The fields of a vacant row are 0, ready for its next object.
  claim every at in 0..@words.size {
    if @is_field(at) and @is_vacant(@row_at(at)) { @words[at] == 0 }
  }

pub spec fn Column.position(self) -> Int { @offset / run_size }

pub spec fn Cells.is_cell(self, at: Int) -> Bool {
  0 <= at < @words.size and at % run_size >= label_size
}

pub spec fn Cells.is_row(self, at: Int) -> Bool { @is_cell(at) and @column_at(at).holds_tags() }

pub spec fn Cells.is_field(self, at: Int) -> Bool { @is_cell(at) and @column_at(at).holds_field() }

pub spec fn Cells.is_vacant(self, row: Int) -> Bool { @is_cell(row) and @words[row] == row }

pub spec fn Cells.column_at(self, at: Int) -> Column {
  require 0 <= at < @words.size

  @columns[at / run_size]
}

pub spec fn Cells.row_at(self, at: Int) -> Int {
  require 0 <= at < @words.size

  at - @column_at(at).offset
}

// Whether all the fields in a row are 0.
pub spec fn Cells.is_blank(self, row: Int) -> Bool {
  every at in 0..@words.size {
    if @is_field(at) and @row_at(at) == row { @words[at] == 0 }
  }
}

// Whether these are some earlier cells, and more whose rows are all vacant.
pub spec fn Cells.extends(self, earlier: Cells) -> Bool {
  earlier.columns.is_prefix_of(@columns)
    and (every at in 0..earlier.words.size { @words[at] == earlier.words[at] })
    and every at in earlier.words.size..@words.size { not @is_cell(at) or @is_vacant(@row_at(at)) }
}

// What one cell adds to the checksum.
pub spec fn Cells.hash_at(self, at: Int) -> u64 {
  if not @is_cell(at) or @is_vacant(@row_at(at)) { return 0 }
  zobrist.hash(@column_at(at).key(@words[@row_at(at)]), if @is_row(at) { 1 } else { @words[at] })
}

// What the objects add to the checksum of an empty world.
pub spec fn Cells.total(self) -> u64 {
  opaque

  u64(@sum_below(@words.size).floor_mod(1 << 64))
}

pub fn Cells.new() -> Cells {
  claim result.words.is_empty() and result.total() == 0

  Cells {}
}

// Adds a block with the given columns, and returns its rows, the last one first.
pub fn Cells.add_block(edit self, columns: [Column]) -> List<Size> {
  spec first = old @words.size
  proved require columns.size > 0 and every position, column in columns {
    column.offset == position * run_size and column.kind == columns[0].kind
  }

  claim @columns == old @columns + columns and @total() == (old self).total()
  claim @extends(old self)
  claim result.size == run_size - label_size
  claim every k, row in result { row == first + run_size - 1 - k }

  spec was = self
  start = @words.size
  for position, column in columns {
    invariant @columns == was.columns + columns[..position]

    invariant every at in start..@words.size { at % run_size < label_size or @words[at] == 0 }

    @columns.push(column)
    @words.push(column.salt)
    @words.push(u64(column.offset))
    @words.grow_by(run_size - label_size, 0)
  }

  spec blank = @words
  var rows = List<Size>()
  for row in reverse start + label_size..start + run_size {
    invariant @words.size == blank.size and every at in 0..blank.size {
      @words[at] == if row <= at < start + run_size { u64(at) } else { blank[at] }
    }

    invariant rows.size == start + run_size - row

    @words[row] = vacancy_mark(row)
    rows.push(row)
  }

  proof vacant_rows_add_nothing(was, self)
  rows
}

// Whether the object with this tag has the row, and the column is one of its own. The row may come
// from another tracker and the column from another schema. The label is checked first, since
// that's what shows that the row holds a tag and not a field's word.
pub inline fn Cells.has(self, row: Size, tag: u64, column: Column) -> Bool {
  claim if row % run_size >= label_size {
    result
      == (@is_cell(row + column.offset)
        and @column_at(row + column.offset).salt == column.salt
        and @column_at(row + column.offset).offset == column.offset
        and @words[row] == tag)
  }

  at = row + column.offset
  label = at & ~(run_size - 1)
  at < @words.size
    and @words[label] == column.salt
    and @words[label + 1] == u64(column.offset)
    and @words[row] == tag
}

// Stores a field's word or a tag, and returns the one that it replaced. A tag can only change while
// its fields are 0, since their keys come from it.
pub inline fn Cells.write(edit self, at: Int, word: u64) -> u64 {
  proved require @is_cell(at)
    and if @is_row(at) { @is_blank(at) } else { not @is_vacant(@row_at(at)) }
  claim result == (old @words)[at] and @words == (old @words).with_item_at(at, word)
  claim @columns == old @columns
  claim @total() == (old self).total() -% (old self).hash_at(at) +% @hash_at(at)

  spec was = self
  before = replace(edit @words[at], word)
  proof one_hash_changes(was, self, at)
  before
}

pub fn Cells.sum_from_scratch(self) -> u64 {
  claim result == @total()

  var sum: u64 = 0
  for run, column in @columns {
    invariant sum == @sum_below(run * run_size).floor_mod(1 << 64)

    for at in run * run_size + label_size..(run + 1) * run_size {
      invariant sum == @sum_below(at).floor_mod(1 << 64)

      row = at - column.offset
      if @words[row] == vacancy_mark(row) { continue }
      sum = sum +% zobrist.hash(column.key(@words[row]), if at == row { 1 } else { @words[at] })
    }
  }

  sum
}
