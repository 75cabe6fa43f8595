// One player's copy of the shared world.

import ./batch { Flip }
import ./cells { Cells, Column, tag_of, vacancy_mark }
import ./history { History, Limits }
import ./schema { Field, Kind, Schema }
import ./search { Search }
import ./timeline { Agreement, Tick }
import ./values { Value }
import ./zobrist

// Names an object by its kind and id. The row only saves a lookup, and is checked before it's used,
// so an Object that's kept too long can't change whatever has taken its place.
pub type Object { pub readonly id: Int, tag: u64, row: Size }
  tested claim @tag != vacancy_mark(@row)

fn Object.kind(self) -> u64 { @tag ^ zobrist.hash_id(@id) }

// Where the objects of one kind are, and the rows of its blocks that are vacant.
type Roster { rows: Map<Int, Size> = Map(), vacant_rows: List<Size> = [] }

pub type Tracker { schema: Schema, cells: Cells, rosters: Map<u64, Roster>, history: History }
  // The running checksum always equals one computed from scratch.
  tested claim @history.sum() == @cells.sum_from_scratch()
  tested claim every kind, roster in @rosters {
    @schema.kinds.get(kind) is some(info) and roster.fits(@cells, info.columns[0])
  }

spec fn Roster.fits(self, world: Cells, tags: Column) -> Bool {
  (every id, row in @rows { world.has(row, tag_of(tags.kind, id), tags) })
    and every row in @vacant_rows { world.has(row, vacancy_mark(row), tags) }
}

pub type TrackerError = already_spawned(Int) | not_spawned(Int) | wrong_kind | not_in_schema

pub TrackerError is Shown {
  fn text(self) -> Text {
    match self {
      :already_spawned(id) => "object {id} has already been spawned"
      :not_spawned(id) => "object {id} has been despawned, or was never spawned"
      :wrong_kind => "the field belongs to another kind of object"
      :not_in_schema => "the kind or the field isn't in the tracker's schema"
    }
  }
}

// Starts at tick 0, with an empty world.
pub fn Tracker.new(take schema: Schema, limits: Limits = Limits {}) -> Tracker {
  claim result.history.max_ticks == limits.ticks

  var rosters = Map<u64, Roster>()
  for kind, _ in schema.kinds { rosters[kind] = Roster {} }
  Tracker { schema, cells: Cells.new(), rosters, history: History(limits) }
}

// The checksum of the world as it is now.
pub fn Tracker.checksum(self) -> u64 {
  tested claim result == @checksum_from_scratch()

  @history.sum()
}

// The same number, found the slow way by hashing every field again.
pub fn Tracker.checksum_from_scratch(self) -> u64 { @cells.sum_from_scratch() }

// Adds an object whose fields are all 0 or false. All players have to give it the same id. Each
// kind has its own ids.
pub fn Tracker.spawn(edit self, kind: Kind, id: Int) -> Object fails TrackerError {
  claim if fails { identical(self, old self) }

  edit roster = @rosters.get(kind.code) else fail :not_in_schema
  if roster.rows.has(id) { fail :already_spawned(id) }

  tag = tag_of(kind.code, id)
  if roster.vacant_rows.all(row => vacancy_mark(row) == tag) {
    roster.vacant_rows.append(@cells.add_block(@schema.kinds[kind.code].columns))
  }

  found = roster.vacant_rows.find_last_where(row => vacancy_mark(row) != tag)
  row = roster.vacant_rows.remove(found else panic("a new block has many rows"))
  roster.rows[id] = row
  flip = Flip { at: row, bits: @cells.write(row, tag) ^ tag }
  @history.record_tag(flip, effect: zobrist.hash(tag, 1))
  Object { id, tag, row }
}

// Removes an object, with all its fields.
pub fn Tracker.despawn(edit self, object: Object) fails TrackerError {
  claim if fails { identical(self, old self) }

  row = @row_of(object)
  kind = object.kind()
  edit roster = @rosters[kind]
  roster.rows.swap_remove(object.id)
  roster.vacant_rows.push(row)
  flip = Flip { at: row, bits: @cells.write(row, vacancy_mark(row)) ^ vacancy_mark(row) }
  @history.record_tag(flip, effect: 0 -% zobrist.hash(object.tag, 1))
  for column in @schema.kinds[kind].columns[1..] {
    @history.make_room()
    write(edit @cells, edit @history, Object { ..object, row }, column, 0)
  }
}

// Looks up an object that has been spawned. Keeping the Object is faster.
pub fn Tracker.find(self, kind: Kind, id: Int) -> Object? {
  roster = try @rosters.get(kind.code)
  Object { id, tag: tag_of(kind.code, id), row: try roster.rows.get(id) }
}

// Reports a field's new value, in constant time. For a cosmetic field, it does nothing.
pub inline fn Tracker.set<T: Value>(edit self, object: Object, field: Field<T>, value: T)
    fails TrackerError {
  claim never allocates
  claim if field.is_cosmetic() { succeeds and identical(self, old self) }
  claim if fails { identical(self, old self) }

  if field.is_cosmetic() { return }
  if @cells.has(object.row, object.tag, field.column) and @history.has_room() {
    write(edit @cells, edit @history, object, field.column, value.to_word())
  } else {
    @set_slowly(object, field.column, value.to_word())
  }
}

// The tick in progress, which the changes that are reported now belong to.
pub fn Tracker.tick(self) -> Int { @history.timeline.next_tick() }

// Ends the tick in progress, and returns the word to send to the other players.
pub fn Tracker.end_tick(edit self) -> u64 {
  tested claim result == @checksum_from_scratch()
  claim identical(@cells, old @cells)
  claim @tick() == (old self).tick() + 1 and @check((old self).tick(), result) == :agrees

  @history.end_tick()
}

// Compares another player's word for a tick with ours.
pub fn Tracker.check(self, tick: Int, their_word: u64) -> Agreement {
  @history.timeline.check(tick, their_word)
}

// Starts to trace a disagreement with one peer. This shares the history, and copies as much of
// the world as is needed to read it.
pub fn Tracker.search(self) -> Search {
  search.start(@schema, @history.timeline, @history.archive(@cells))
}

// Forgets the history, and takes the world as it is now as the start of the given tick. Call it
// after loading a saved game or another player's snapshot.
pub fn Tracker.restart(edit self, tick: Tick) {
  claim @tick() == tick and identical(@cells, old @cells)

  @history.restart(tick)
}

// Every change to a value comes through here, so that the history misses none.
inline fn write(edit world: Cells, edit past: History, object: Object, column: Column, value: u64) {
  at = object.row + column.offset
  past.record(at, column.key(object.tag), before: world.write(at, value), after: value)
}

// The history may need room, and the object may be gone or have been spawned again in another row.
fn Tracker.set_slowly(edit self, object: Object, column: Column, value: u64) fails TrackerError {
  require column.offset > 0

  row = if @cells.has(object.row, object.tag, column) {
    object.row
  } else {
    @look_up(object, column)
  }

  @history.make_room()
  write(edit @cells, edit @history, Object { ..object, row }, column, value)
}

fn Tracker.look_up(self, object: Object, column: Column) -> Size fails TrackerError {
  if column.kind != object.kind() { fail :wrong_kind }
  row = @row_of(object)
  if not @cells.has(row, object.tag, column) { fail :not_in_schema }
  row
}

fn Tracker.row_of(self, object: Object) -> Size fails TrackerError {
  roster = @rosters.get(object.kind()) else fail :not_in_schema
  roster.rows.get(object.id) else fail :not_spawned(object.id)
}
