// How a tracker finds a field's cell, and changes it in the world and the history together.

part of tracker

// Whether a call left a tracker as `set` promises to, given the word that's to be stored.
spec fn has_set(
  before: Tracker,
  after: Tracker,
  object: Object,
  column: Column,
  word: u64,
  has_succeeded: Bool,
) -> Bool {
  if not has_same_ticks(after.history, before.history) { return false }
  if not has_succeeded and not identical(after, before) { return false }
  if not before.accepts(object, column) { return true }

  place = object.place(column)
  has_succeeded == before.has(object.kind(), object.id)
    and (not has_succeeded or before.world.becomes(after.world, place, word))
    and if before.world.stored_word(place) == word {
      after.history.entries == before.history.entries
    }
}

// This is built into each of a game's calls of `set`, so it only has the usual case. With
// `set_slowly` folded into it, test/session.stet takes about a tenth longer.
inline fn Tracker.set_word(edit self, object: Object, column: Column, word: u64)
    fails TrackerError {
  proved require column.holds_field()
  claim never panics except [change_log.too_many_changes]
  claim has_set(old self, self, object, column, word, succeeds)

  proof field_is_found(@world, object, column)
  if @world.cells.has(object.row, object.tag, column) and @history.has_room() {
    write(edit @world, edit @history, object, column, word, is_clearing: proof_only(false))
  } else {
    @set_slowly(object, column, word)
  }
}

// The history may need room, and the object may be gone or have been spawned again in another row.
fn Tracker.set_slowly(edit self, object: Object, column: Column, word: u64) fails TrackerError {
  require column.holds_field()
  claim has_set(old self, self, object, column, word, succeeds)

  // Most calls are only here because a batch is full. The test is made again to spare those a
  // lookup by id, which would usually miss the cache in a large world.
  row = if @world.cells.has(object.row, object.tag, column) {
    object.row
  } else {
    @locate_field(object, column)
  }

  proof field_is_found(@world, Object { ..object, row }, column)
  @history.make_room()
  write(
    edit @world,
    edit @history,
    Object { ..object, row },
    column,
    word,
    is_clearing: proof_only(false),
  )
}

// Every change to a field comes through here, so that the history misses none.
inline fn write(
  edit now: World,
  edit past: History,
  object: Object,
  column: Column,
  word: u64,
  is_clearing: ProofOnly<Bool>,
) {
  proved require is_in_step(now, past, object, is_clearing)
  proved require object.has_field(now.cells, column)
  claim unhashed(now, past) == unhashed(old now, old past)
  claim now.cells.words == (old now.cells.words).with_item_at(object.row + column.offset, word)
  claim now.keeps_objects(old now) and is_in_step(now, past, object, is_clearing)
  claim has_same_ticks(past, old past)
  claim if (old now).stored_word((old now).place_at(object.row + column.offset)) == word {
    past.entries == old past.entries
  }

  claim (old now).becomes(now, (old now).place_at(object.row + column.offset), word)

  at = object.row + column.offset
  spec was = now
  before = now.write(at, word)
  spec entry = field_entry(was, at, word, is_clearing)
  proof write_is_explained(past.entries, was, now, at, word, is_clearing)
  past.record(at, column.key(object.tag), before, after: word, entry: proof_only(entry))
}

// Takes a despawned object's fields back to their starting values, for the row's next object.
fn clear_fields(edit now: World, edit past: History, object: Object) {
  proved require now.cells.is_row(object.row) and now.cells.words[object.row] == object.tag
  proved require now.cells.column_at(object.row).kind == object.kind()
  proved require is_in_step(now, past, object, is_clearing: true)
  claim unhashed(now, past) == unhashed(old now, old past)
  claim now.keeps_objects(old now) and now.cells.is_blank(object.row)
  claim is_in_step(now, past, object, is_clearing: true) and has_same_ticks(past, old past)
  claim every place: Place {
    object.owns(place, now.schema) or now.stored_word(place) == (old now).stored_word(place)
  }

  spec was = now
  proof row_has_cells(was, object.row)
  for position in 1..now.column_count(object.kind()) {
    invariant now.keeps_objects(was) and now.cells.words[object.row] == object.tag
    invariant every done in 1..position { now.cells.words[object.row + done * run_size] == 0 }
    invariant is_in_step(now, past, object, is_clearing: true) and has_same_ticks(past, old past)
    invariant unhashed(now, past) == unhashed(was, old past)
    invariant every place: Place {
      object.owns(place, was.schema) or now.stored_word(place) == was.stored_word(place)
    }

    column = copy now.cells.columns[object.row / run_size + position]
    prove was.cells.is_field(object.row + position * run_size)
    prove column.offset == position * run_size
    proof field_is_found(now, object, column)
    past.make_room()
    write(edit now, edit past, object, column, 0, is_clearing: proof_only(true))
  }
}

// Finds an object's row by its kind and id, since the one that it remembers may be out of date.
fn Tracker.locate(self, object: Object) -> Size fails TrackerError {
  claim fails == (@world.row_of(object.kind(), object.id) is none)
  claim if succeeds {
    @world.row_of(object.kind(), object.id) == result
      and @world.cells.is_row(result)
      and not @world.cells.is_vacant(result)
      and @world.cells.words[result] == object.tag
      and @world.cells.column_at(result).kind == object.kind()
  }

  if not @world.schema.kinds.has(object.kind()) { fail :not_in_schema }
  prove tag_of(object.kind(), object.id) == object.tag
  @world.row_of(object.kind(), object.id) else fail :not_spawned(object.id)
}

// The same, and it also refuses a column that isn't one of the object's.
fn Tracker.locate_field(self, object: Object, column: Column) -> Size fails TrackerError {
  claim if @accepts(object, column) { succeeds == @has(object.kind(), object.id) }
  claim if succeeds {
    @world.cells.is_row(result) and not @world.cells.is_vacant(result)
  }

  claim if succeeds { @world.cells.has(result, object.tag, column) }

  proof place_has_cell(@world, object.place(column))
  if column.kind != object.kind() { fail :wrong_kind }
  row = @locate(object)
  if not @world.cells.has(row, object.tag, column) { fail :not_in_schema }
  row
}
