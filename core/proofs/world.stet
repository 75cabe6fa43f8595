part of world

// Each field of a spawned object has a cell.
pub proof fn place_has_cell(world: World, place: Place) {
  claim if world.schema.columns.get(place.field) is some(column)
      and world.row_of(column.kind, place.id) is some(row) {
    world.cells.is_row(row)
      and not world.cells.is_vacant(row)
      and world.cells.words[row] == tag_of(column.kind, place.id)
      and world.cells.is_cell(row + column.offset)
      and world.cells.column_at(row + column.offset) == column
      and world.place_at(row + column.offset) == place
  }

  // A game proves this again with no saved search to start from, so the steps are spelled out.
  if world.schema.columns.get(place.field) is some(column)
      and world.row_of(column.kind, place.id) is some(row) {
    (stored, at) = (world.cells, row + column.offset)
    prove stored.is_row(row) and stored.column_at(row).kind == column.kind
    prove column.code() == place.field
    block_has_column(stored.columns, world.schema, row / run_size, column)
    prove at / run_size == row / run_size + column.position() and at % run_size == row % run_size
    prove stored.is_cell(at) and stored.column_at(at) == column
  }
}

proof fn block_has_column(runs: [Column], declared: Schema, run: Int, column: Column) {
  require fits(runs, declared), declared.columns.get(column.code()) == column
  require 0 <= run < runs.size, runs[run].holds_tags(), runs[run].kind == column.kind
  claim run + column.position() < runs.size and runs[run + column.position()] == column
}

// Each cell of a row that's in use is for a field of a spawned object.
pub proof fn cell_has_place(world: World, at: Int) {
  require world.cells.is_cell(at), not world.cells.is_vacant(world.cells.row_at(at))

  spec (column, place) = (world.cells.column_at(at), world.place_at(at))
  claim world.schema.columns.get(place.field) == column
  claim world.row_of(column.kind, place.id) == world.cells.row_at(at)
}

pub proof fn tags_have_no_salt(world: World, row: Int) {
  require world.cells.is_row(row)
  claim world.cells.column_at(row).salt == 0
}

proof fn other_rosters_fit(world: World, after: Cells, row: Int) {
  require world.cells.is_row(row), after.columns == world.cells.columns
  require after.words == world.cells.words.with_item_at(row, after.words[row])
  claim every kind, roster in world.rosters {
    kind == world.cells.column_at(row).kind or roster.fits(kind, after)
  }
}

proof fn row_is_vacated(a: Roster, b: Roster, kind: u64, id: Int, before: Cells, after: Cells) {
  require a.fits(kind, before), a.rows.has(id), b.vacant_rows == a.vacant_rows + [a.rows[id]]
  require every other, row in b.rows { other != id and a.rows.get(other) == row }
  require after.columns == before.columns
  require after.words == before.words.with_item_at(a.rows[id], vacancy_mark(a.rows[id]))
  claim b.fits(kind, after)

  prove every _, row in b.rows { row != a.rows[id] }
}

// A row has one cell for each of its kind's columns, and no others.
pub proof fn row_has_cells(world: World, row: Int) {
  require world.cells.is_row(row)

  spec (stored, kind) = (world.cells, world.cells.column_at(row).kind)
  claim world.schema.kinds.has(kind)
  claim every position in 1..world.schema.kinds[kind].columns.size {
    stored.is_field(row + position * run_size) and stored.row_at(row + position * run_size) == row
  } by {
    column = world.schema.kinds[kind].columns[position]
    prove world.schema.columns.get(column.code()) == column
    prove stored.columns.get(row / run_size + position) == column
  }

  claim every at in 0..stored.words.size {
    if stored.is_field(at) and stored.row_at(at) == row {
      stored.column_at(at).kind == kind
        and stored.column_at(at).position() < world.schema.kinds[kind].columns.size
    }
  }
}

proof fn no_word_changes(a: World, b: World) {
  require identical(a.schema, b.schema), a.cells.words.size <= b.cells.words.size
  require every at in 0..a.cells.words.size { b.cells.words[at] == a.cells.words[at] }
  require every kind, roster in a.rosters { identical(b.rosters[kind].rows, roster.rows) }
  claim every place: Place { b.stored_word(place) == a.stored_word(place) } by {
    place_has_cell(a, place)
    if a.schema.columns.get(place.field) is some(column) {
      prove a.rosters.has(column.kind)
      prove a.row_of(column.kind, place.id) == b.row_of(column.kind, place.id)
    }
  }
}

proof fn one_word_changes(a: World, b: World, at: Int, word: u64) {
  require identical(a.schema, b.schema), identical(a.rosters, b.rosters)
  require a.cells.is_field(at), not a.cells.is_vacant(a.cells.row_at(at))
  require b.cells.words == a.cells.words.with_item_at(at, word)
  claim a.becomes(b, a.place_at(at), word)

  cell_has_place(a, at)
  prove every place: Place {
    b.stored_word(place) == if place == a.place_at(at) { word } else { a.stored_word(place) }
  } by {
    place_has_cell(a, place)
  }
}

proof fn one_object_appears(a: World, b: World, kind: u64, id: Int, row: Size) {
  require identical(a.schema, b.schema), a.row_of(kind, id) is none, b.row_of(kind, id) == row
  require every other: Place {
    other == Place { id, field: kind }
      or a.row_of(other.field, other.id) == b.row_of(other.field, other.id)
  }

  require a.cells.is_row(row), a.cells.is_vacant(row), a.cells.columns == b.cells.columns
  require b.cells.words == a.cells.words.with_item_at(row, b.cells.words[row])
  claim a.becomes(b, Place { id, field: kind }, 1) and b.becomes(a, Place { id, field: kind }, 0)

  prove a.schema.columns.get(kind) == Column { kind, salt: 0, offset: 0 }
  prove every place: Place {
    place == Place { id, field: kind } or a.stored_word(place) == b.stored_word(place)
  } by {
    place_has_cell(b, place)
    if a.schema.columns.get(place.field) is some(column) {
      object = Place { id: place.id, field: column.kind }
      prove object == Place { id, field: kind }
        or a.row_of(object.field, object.id) == b.row_of(object.field, object.id)
    }
  }
}
