part of tracker

// Whether some entries lead to a world. Partway through a despawn, they've vacated a row that the
// world hasn't yet.
spec fn explain(entries: [Entry], now: World, vacated: Size?) -> Bool {
  opaque

  stored = now.cells
  are_in(entries, stored.columns)
    and (every at in 0..stored.words.size {
      if stored.is_cell(at) {
        word_in(entries, at, blank_of(at, stored.column_at(at)))
          == if vacated == at { u64(at) } else { stored.words[at] }
      }
    })
    and every place: Place {
      is_gone = vacated is some(row) and stored.is_row(row) and place == now.place_at(row)
      stored_word_in(entries, place) == if is_gone { 0 } else { now.stored_word(place) }
    }
}

spec fn is_in_step(now: World, past: History, object: Object, is_clearing: Bool) -> Bool {
  if not is_clearing { return explain(past.entries, now, none) }
  explain(past.entries, now, object.row)
    and past.is_mid_tick()
    and is_despawning(past.entries, object.tag)
}

spec fn is_despawning(entries: [Entry], tag: u64) -> Bool {
  entries.last() is some(last) and last.is_despawning() and last.tag() == tag
}

spec fn has_same_ticks(past: History, earlier: History) -> Bool {
  identical(past.timeline, earlier.timeline)
    and past.empty_checksum == earlier.empty_checksum
    and past.past().starts == earlier.past().starts
    and earlier.entries.is_prefix_of(past.entries)
}

spec fn field_entry(now: World, at: Size, word: u64, is_clearing: Bool) -> Entry {
  require now.cells.is_cell(at)

  (place, before) = (now.place_at(at), now.cells.words[at])
  Entry {
    change: Change { id: place.id, field: place.field, before, after: word },
    flip: Flip { at, bits: before ^ word },
    column: now.cells.column_at(at),
    is_clearing,
  }
}

// The world is the one that has the object.
spec fn tag_entry(now: World, row: Size, before: u64, after: u64) -> Entry {
  require now.cells.is_cell(row)

  place = now.place_at(row)
  Entry {
    change: Change { id: place.id, field: place.field, before, after },
    flip: Flip { at: row, bits: now.cells.words[row] ^ u64(row) },
    column: now.cells.column_at(row),
    is_clearing: false,
  }
}

// How far the history's sum is behind the world's. That's 0, except partway through a despawn.
spec fn unhashed(now: World, past: History) -> u64 { now.checksum() -% past.total() }

// Whether the object has its row, and the column is one of the fields there.
spec fn Object.has_field(self, stored: Cells, column: Column) -> Bool {
  at = @row + column.offset
  stored.is_field(at)
    and stored.column_at(at).salt == column.salt
    and stored.column_at(at).offset == column.offset
    and stored.words[@row] == @tag
}

// This holds whatever the starting values are. So if two players' empty worlds have different
// checksums, the same stored words can never make them agree.
proof fn same_objects_add_the_same(one: Tracker, other: Tracker) {
  require every place: Place {
    one.world.stored_word(place) == other.world.stored_word(place)
  }

  claim one.world.cells.total() == other.world.cells.total()

  sum_is_of_stored_words(one.history.entries, other.history.entries)
}

// A label and a tag that match are those of the right field and object.
proof fn field_is_found(now: World, object: Object, column: Column) {
  claim if object.has_field(now.cells, column)
      and column.kind == object.kind()
      and now.schema.columns.get(column.code()) == column {
    now.place_at(object.row + column.offset) == object.place(column)
      and now.row_of(object.kind(), object.id) == object.row
  } by {
    at = object.row + column.offset
    cell_has_place(now, at)
    prove now.schema.salts.get(column.salt) == column.kind
    prove now.schema.salts.get(column.salt) == now.cells.column_at(at).kind
    prove now.cells.column_at(at) == column
    prove tag_of(object.kind(), object.id) == object.tag
  }
}

// Storing a word's encoding gives the game that word, and nothing else that's stored does.
proof fn encoding_is_undone(a: World, b: World, place: Place, column: Column, game_word: u64) {
  require a.schema.columns.get(place.field) == column, a.becomes(b, place, column.encode(game_word))
  claim b.game_word(place) == game_word and b.stored_word(place) == column.encode(game_word)
  claim (a.game_word(place) == game_word) == (a.stored_word(place) == column.encode(game_word))
}

// It takes a Place and not an id, since a lemma's own Int may be too large for `tag_of`.
proof fn tag_gives_key(column: Column, place: Place) {
  require place.field == column.code()
  claim column.key(tag_of(column.kind, place.id)) == key_of(place)
}

proof fn new_rows_are_explained(entries: [Entry], a: World, b: World) {
  require explain(entries, a, none),
    every place: Place { b.stored_word(place) == a.stored_word(place) }
  require b.cells.extends(a.cells)
  claim explain(entries, b, none)

  prove every at in a.cells.words.size..b.cells.words.size {
    if b.cells.is_cell(at) {
      word_in(entries, at, blank_of(at, b.cells.column_at(at))) == b.cells.words[at]
    }
  } by {
    untouched_cell_is_blank(entries, at, blank_of(at, b.cells.column_at(at)))
  }
}

proof fn write_is_explained(
  entries: [Entry],
  a: World,
  b: World,
  at: Size,
  word: u64,
  is_clearing: Bool,
) {
  require a.cells.is_field(at), not a.cells.is_vacant(a.cells.row_at(at))

  spec row = Size(a.cells.row_at(at))
  spec vacated = if is_clearing { some(row) } else { none }
  spec entry = field_entry(a, at, word, is_clearing)

  require explain(entries, a, vacated),
    if is_clearing { is_despawning(entries, a.cells.words[row]) }
  require b.cells.columns == a.cells.columns, b.cells.words == a.cells.words.with_item_at(at, word)
  require a.becomes(b, a.place_at(at), word)

  claim entry.follows(entries) and entry.tag() == a.cells.words[row]
  claim key_of(entry.place()) == a.cells.column_at(at).key(a.cells.words[row])
  claim explain(if a.cells.words[at] == word { entries } else { entries + [entry] }, b, vacated)

  unfold explain(entries, a, vacated)
  prove a.cells.is_row(row) and a.cells.row_at(row) == row
  cell_has_place(a, at)
  cell_has_place(a, row)
  place_has_cell(a, a.place_at(at))
  prove a.stored_word(a.place_at(at)) == a.cells.words[at]
  tag_gives_key(entry.column, entry.place())
  prove a.place_at(at) != a.place_at(row) and b.place_at(row) == a.place_at(row)
  prove are_in(entries + [entry], b.cells.columns)
}

proof fn spawn_is_explained(entries: [Entry], a: World, b: World, kind: u64, id: Int, row: Size) {
  require explain(entries, a, none), a.row_of(kind, id) is none, b.row_of(kind, id) == row
  require a.cells.is_vacant(row), b.cells.is_row(row), b.cells.columns == a.cells.columns
  require b.cells.words == a.cells.words.with_item_at(row, tag_of(kind, id))
  require a.becomes(b, Place { id, field: kind }, 1)

  spec entry = tag_entry(b, row, before: 0, after: 1)
  claim entry.follows(entries) and explain(entries + [entry], b, none)
  claim entry.effect() == zobrist.hash(tag_of(kind, id), 1)

  unfold explain(entries, a, none)
  tags_have_no_salt(b, row)
  prove b.place_at(row) == Place { id, field: kind } and not b.cells.is_vacant(row)
  cell_has_place(b, row)
  prove a.stored_word(Place { id, field: kind }) == 0
  prove entry.tag() == b.cells.words[row] and word_in(entries, row, u64(row)) == row
  prove stored_word_in(entries, entry.place()) == 0
  prove are_in(entries + [entry], b.cells.columns)
}

proof fn despawn_is_explained(entries: [Entry], now: World, row: Size) {
  require explain(entries, now, none), now.cells.is_row(row), not now.cells.is_vacant(row)

  spec entry = tag_entry(now, row, before: 1, after: 0)
  claim entry.follows(entries) and entry.tag() == now.cells.words[row]
  claim explain(entries + [entry], now, row)
  claim entry.effect() == 0 -% zobrist.hash(now.cells.words[row], 1)

  unfold explain(entries, now, none)
  tags_have_no_salt(now, row)
  cell_has_place(now, row)
  place_has_cell(now, now.place_at(row))
  prove now.stored_word(now.place_at(row)) == 1
  prove are_in(entries + [entry], now.cells.columns)
}

proof fn removal_is_explained(entries: [Entry], a: World, b: World, row: Size) {
  require explain(entries, a, row), a.cells.is_row(row), b.cells.columns == a.cells.columns
  require b.cells.words == a.cells.words.with_item_at(row, u64(row))
  require a.becomes(b, a.place_at(row), 0)
  claim explain(entries, b, none)
}
