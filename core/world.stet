// The objects that a player has, and the values of their fields.

part proofs/world

import ./cells { Cells, Column, id_of, run_size, tag_of, vacancy_mark }
import ./deltas { Place }
import ./schema { Schema }
import ./zobrist

// Where the objects of one kind are, and the rows of its blocks that are vacant.
type Roster { rows: Map<Int, Size> = Map(), vacant_rows: List<Size> = [] }

pub type World { pub readonly schema: Schema, pub readonly cells: Cells, rosters: Map<u64, Roster> }
  claim every kind: u64 { @rosters.has(kind) == @schema.kinds.has(kind) }
  claim fits(@cells.columns, @schema)
  claim every kind, roster in @rosters { roster.fits(kind, @cells) }
  // Every row that's in use is in a roster.
  claim every row in 0..@cells.words.size {
    if @cells.is_row(row) and not @cells.is_vacant(row) {
      @rosters.get(@cells.column_at(row).kind) is some(roster)
        and roster.rows.get(id_of(@cells.column_at(row).kind, @cells.words[row])) == row
    }
  }

// Whether every run is for one of the schema's columns, and every block has all those of its kind.
spec fn fits(runs: [Column], declared: Schema) -> Bool {
  (every column in runs { declared.columns.get(column.code()) == column })
    and every run, tags in runs {
      every _, column in declared.columns {
        if tags.holds_tags() and column.kind == tags.kind {
          runs.get(run + column.position()) == column
        }
      }
    }
}

spec fn Roster.fits(self, kind: u64, stored: Cells) -> Bool {
  (every id, row in @rows {
    stored.is_row(row)
      and stored.column_at(row).kind == kind
      and stored.words[row] == tag_of(kind, id)
      and id_of(kind, stored.words[row]) == id
      and not stored.is_vacant(row)
  })
    and (every row in @vacant_rows {
      stored.is_row(row) and stored.column_at(row).kind == kind and stored.is_vacant(row)
    })
    and every j in 0..@vacant_rows.size {
      every i in 0..j { @vacant_rows[i] != @vacant_rows[j] }
    }
}

// What's stored for one field of one object. That's 0 if it has its starting value, or if there's
// no such field or object. Under the code of its kind, an object has 1.
pub spec fn World.stored_word(self, place: Place) -> u64 {
  column = @schema.columns.get(place.field) else return 0
  row = @row_of(column.kind, place.id) else return 0
  if column.holds_tags() { 1 } else { @cells.words.get(row + column.offset) else 0 }
}

// The word of the game's own value there.
pub spec fn World.game_word(self, place: Place) -> u64 {
  opaque

  @schema.game_word(place.field, @stored_word(place))
}

// The empty world's checksum, and what the objects add to it.
pub spec fn World.checksum(self) -> u64 { @schema.empty_checksum() +% @cells.total() }

// The object and the field that a cell belongs to.
pub spec fn World.place_at(self, at: Int) -> Place {
  require @cells.is_cell(at)

  column = @cells.column_at(at)
  Place { id: id_of(column.kind, @cells.words[@cells.row_at(at)]), field: column.code() }
}

// Whether another world is this one with a stored word at one place, and no other change.
pub spec fn World.becomes(self, after: World, place: Place, word: u64) -> Bool {
  identical(after.schema, @schema) and every each: Place {
    after.stored_word(each) == if each == place { word } else { @stored_word(each) }
  }
}

// Whether the same objects are in the same rows as in an earlier world.
pub spec fn World.keeps_objects(self, earlier: World) -> Bool {
  identical(@schema, earlier.schema)
    and identical(@rosters, earlier.rosters)
    and @cells.columns == earlier.cells.columns
}

pub fn World.new(take declared: Schema) -> World {
  claim identical(result.schema, declared) and result.cells.words.is_empty()
  claim result.cells.total() == 0 and every place: Place { result.stored_word(place) == 0 }

  var rosters = Map<u64, Roster>()
  for kind, _ in declared.kinds { rosters[kind] = Roster {} }
  World { schema: declared, cells: Cells.new(), rosters }
}

pub fn World.checksum_from_scratch(self) -> u64 {
  claim result == @checksum()

  @schema.empty_checksum() +% @cells.sum_from_scratch()
}

// The columns of a kind's block are its tags and its fields.
pub fn World.column_count(self, kind: u64) -> Size { @schema.kinds[kind].columns.size }

pub fn World.row_of(self, kind: u64, id: Int) -> Size? { try (try @rosters.get(kind)).rows.get(id) }

// The row of each object of a kind, by its id.
pub fn World.rows_of(self, kind: u64) -> read Map<Int, Size> {
  proved require @schema.kinds.has(kind)
  claim every id: Int { result.get(id) == @row_of(kind, id) }

  @rosters[kind].rows
}

// An object's stored word in one of its kind's columns, given its row.
pub fn World.word_at(self, id: ProofOnly<Int>, row: Size, column: Column) -> u64 {
  proved require @schema.columns.get(column.code()) == column and @row_of(column.kind, id) == row
  claim never panics
  claim result == @stored_word(Place { id, field: column.code() })

  proof place_has_cell(self, Place { id, field: column.code() })
  if column.holds_tags() { 1 } else { @cells.words[row + column.offset] }
}

pub fn World.look_up(self, place: Place) -> u64 {
  claim result == @stored_word(place)

  column = @schema.columns.get(place.field) else return 0
  row = @row_of(column.kind, place.id) else return 0
  @word_at(proof_only(place.id), row, column)
}

pub fn World.has_room(self, kind: u64, id: Int) -> Bool {
  tag = tag_of(kind, id)
  @rosters.get(kind) is some(roster) and roster.vacant_rows.any(row => vacancy_mark(row) != tag)
}

// Sees that there's a vacant row for an object.
pub fn World.make_room(edit self, kind: u64, id: Int) {
  proved require @schema.kinds.has(kind)
  claim identical(@schema, old @schema) and @cells.total() == (old @cells).total()
  claim every place: Place { @stored_word(place) == (old self).stored_word(place) }
  claim @cells.extends(old @cells)
  claim @has_room(kind, id) and @row_of(kind, id) == (old self).row_of(kind, id)

  if @has_room(kind, id) { return }

  spec was = self
  @rosters[kind].vacant_rows.append(@cells.add_block(@schema.kinds[kind].columns))
  proof no_word_changes(was, self)
  spec (rows, kept) = (@rosters[kind].vacant_rows, was.rosters[kind].vacant_rows.size)
  prove rows[kept] != rows[kept + 1]
}

// Gives a vacant row to an object, and returns it.
pub fn World.add(edit self, kind: u64, id: Int) -> Size {
  proved require @has_room(kind, id) and @row_of(kind, id) is none
  claim @row_of(kind, id) == result and (old @cells).is_vacant(result)
  claim @cells.is_row(result) and not @cells.is_vacant(result)
  claim @cells.words == (old @cells.words).with_item_at(result, tag_of(kind, id))
  claim @cells.columns == old @cells.columns
  claim @cells.total() == (old @cells).total() +% zobrist.hash(tag_of(kind, id), 1)
  claim (old self).becomes(self, Place { id, field: kind }, 1)

  spec was = self
  edit roster = @rosters[kind]
  tag = tag_of(kind, id)
  found = roster.vacant_rows.find_last_where(row => vacancy_mark(row) != tag)
  row = roster.vacant_rows.remove(found else panic("make_room has seen to that"))
  roster.rows[id] = row
  prove tag != row and was.cells.is_vacant(row) and was.cells.column_at(row).kind == kind
  prove was.schema.columns.get(kind) == was.cells.column_at(row) by { tags_have_no_salt(was, row) }
  _ = @cells.write(row, tag)
  prove @rosters[kind].fits(kind, @cells)
  proof other_rosters_fit(was, @cells, row)
  prove was.cells.hash_at(row) == 0 and @cells.hash_at(row) == zobrist.hash(tag, 1)
  proof one_object_appears(was, self, kind, id, row)
  row
}

// Takes the row from an object whose fields have been set to 0.
pub fn World.remove(edit self, kind: u64, id: Int, row: Size) {
  proved require @row_of(kind, id) == row and @cells.is_blank(row)
  claim @cells.words == (old @cells.words).with_item_at(row, vacancy_mark(row))
  claim @cells.columns == old @cells.columns
  claim @cells.total() == (old @cells).total() -% zobrist.hash(tag_of(kind, id), 1)
  claim (old self).becomes(self, Place { id, field: kind }, 0)

  spec was = self
  edit roster = @rosters[kind]
  roster.rows.swap_remove(id)
  roster.vacant_rows.push(row)
  prove was.cells.is_row(row) and was.cells.column_at(row).kind == kind
  proof tags_have_no_salt(was, row)
  prove was.cells.words[row] == tag_of(kind, id) and not was.cells.is_vacant(row)
  _ = @cells.write(row, vacancy_mark(row))
  proof row_is_vacated(was.rosters[kind], roster, kind, id, was.cells, @cells)
  proof other_rosters_fit(was, @cells, row)
  prove was.cells.hash_at(row) == zobrist.hash(tag_of(kind, id), 1) and @cells.hash_at(row) == 0
  proof one_object_appears(self, was, kind, id, row)
}

// Stores a field's word, and returns the one that it replaced.
pub inline fn World.write(edit self, at: Int, word: u64) -> u64 {
  spec key = (old @cells).column_at(at).key((old @cells).words[(old @cells).row_at(at)])
  proved require @cells.is_field(at) and not @cells.is_vacant(@cells.row_at(at))
  claim result == (old @cells.words)[at]
    and result == (old self).stored_word((old self).place_at(at))
  claim @cells.words == (old @cells.words).with_item_at(at, word)
  claim @keeps_objects(old self)
  claim @cells.total()
    == (old @cells).total() -% zobrist.hash(key, result) +% zobrist.hash(key, word)
  claim (old self).becomes(self, (old self).place_at(at), word)

  spec was = self
  before = @cells.write(at, word)
  proof one_word_changes(was, self, at, word)
  before
}
