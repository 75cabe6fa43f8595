// One player's copy of the shared world.

import ./change_log { Change }
import ./history { History, Limits }
import ./schema { Column, Field, Kind, Schema }
import ./search { Search }
import ./timeline { Agreement, Tick }
import ./values { Value }
import ./zobrist { Table }

// Names an object by its kind and id. The row only saves a lookup, and is checked before it's used,
// so an Object that's kept too long can't change whatever has taken its place.
pub type Object { kind: u64, pub readonly id: Int, id_hash: u64, row: Size }

// Where the objects of one kind are in the table, and the rows that despawned ones have left.
type Roster { rows: Map<Int, Size> = Map(), vacant_rows: List<Size> = [] }

pub type Tracker { schema: Schema, cells: Table, rosters: Map<u64, Roster>, history: History }

pub type TrackerError = already_spawned(Int) | not_spawned(Int) | wrong_kind | not_in_schema

pub TrackerError is Shown {
  fn text(self) -> Text {
    match self {
      :already_spawned(id) => "object {id} has already been spawned"
      :not_spawned(id) => "object {id} has been despawned, or was never spawned"
      :wrong_kind => "the field belongs to another kind of object"
      :not_in_schema => "the kind or the field isn't in the tracker's schema"
    }
  }
}

const vacant_key: u64 = 0

// Starts at tick 0, with an empty world.
pub fn Tracker.new(take schema: Schema, limits: Limits = Limits {}) -> Tracker {
  claim result.history.max_ticks == limits.ticks

  var rosters = Map<u64, Roster>()
  for kind, _ in schema.kinds { rosters[kind] = Roster {} }
  Tracker { schema, cells: Table.new(), rosters, history: History(limits) }
}

// The checksum of the world as it is now.
pub fn Tracker.checksum(self) -> u64 {
  claim result == @checksum_from_scratch()

  @cells.sum
}

// The same number, found the slow way by hashing every field again.
pub fn Tracker.checksum_from_scratch(self) -> u64 { @cells.sum_from_scratch() }

// Adds an object whose fields are all 0 or false. All players have to give it the same id. Each
// kind has its own ids.
pub fn Tracker.spawn(edit self, kind: Kind, id: Int) -> Object fails TrackerError {
  claim if fails { identical(self, old self) }

  edit roster = @rosters.get(kind.code) else fail :not_in_schema
  if roster.rows.has(id) { fail :already_spawned(id) }

  codes = @schema.kinds[kind.code].codes
  row = roster.vacant_rows.pop() else @cells.grow(codes.size)
  roster.rows[id] = row
  object = object_at(kind.code, id, row)
  for position, code in codes { @cells.rekey(row + position, object.key(code)) }
  @write(row, id, kind.code, 1)
  object
}

// Removes an object, with all its fields.
pub fn Tracker.despawn(edit self, object: Object) fails TrackerError {
  claim if fails { identical(self, old self) }

  row = @row_of(object)
  edit roster = @rosters[object.kind]
  roster.rows.swap_remove(object.id)
  roster.vacant_rows.push(row)
  for position in 0..@schema.kinds[object.kind].codes.size {
    @write(row + position, object.id, @schema.kinds[object.kind].codes[position], 0)
    @cells.rekey(row + position, vacant_key)
  }
}

// Looks up an object that has been spawned. Keeping the Object is faster.
pub fn Tracker.find(self, kind: Kind, id: Int) -> Object? {
  roster = try @rosters.get(kind.code)
  object_at(kind.code, id, try roster.rows.get(id))
}

// Reports a field's new value, in constant time. For a cosmetic field, it does nothing.
pub fn Tracker.set<T: Value>(edit self, object: Object, field: Field<T>, value: T)
    fails TrackerError {
  claim never allocates
  claim if field.is_cosmetic() { succeeds and identical(self, old self) }
  claim if fails { identical(self, old self) }

  column = field.column else return
  @write(@cell_of(object, column), object.id, column.code, value.to_word())
}

// The tick in progress, which the changes that are reported now belong to.
pub fn Tracker.tick(self) -> Int { @history.timeline.next_tick() }

// Ends the tick in progress, and returns the word to send to the other players.
pub fn Tracker.end_tick(edit self) -> u64 {
  claim result == @checksum_from_scratch() and identical(@cells, old @cells)
  claim @tick() == (old self).tick() + 1 and @check((old self).tick(), result) == :agrees

  @history.end_tick(@cells.sum)
  @cells.sum
}

// Compares another player's word for a tick with ours.
pub fn Tracker.check(self, tick: Int, their_word: u64) -> Agreement {
  @history.timeline.check(tick, their_word)
}

// Starts to trace a disagreement with one peer. This copies the history.
pub fn Tracker.search(self) -> Search { search.start(@schema, @history) }

// Forgets the history, and takes the world as it is now as the start of the given tick. Call it
// after loading a saved game or another player's snapshot.
pub fn Tracker.restart(edit self, tick: Tick) {
  claim @tick() == tick and identical(@cells, old @cells)

  @history.restart(tick, @cells.sum)
}

// Every change to a value comes through here, so that the history misses none.
inline fn Tracker.write(edit self, at: Int, id: Int, field: u64, value: u64) {
  before = @cells.write(at, value)
  if before != value { @history.record(Change { id, field, before, after: value }) }
}

inline fn Tracker.cell_of(self, object: Object, column: Column) -> Int fails TrackerError {
  if column.kind != object.kind { fail :wrong_kind }

  at = object.row + column.position
  key = object.key(column.code)
  if key != vacant_key and @cells.has_key_at(at, key) { at } else { @look_up_cell(object, column) }
}

// The object may be gone, or have been spawned again in another row.
fn Tracker.look_up_cell(self, object: Object, column: Column) -> Int fails TrackerError {
  row = @row_of(object)
  if @schema.kinds[object.kind].codes.get(column.position) != column.code { fail :not_in_schema }
  row + column.position
}

fn Tracker.row_of(self, object: Object) -> Size fails TrackerError {
  roster = @rosters.get(object.kind) else fail :not_in_schema
  roster.rows.get(object.id) else fail :not_spawned(object.id)
}

fn object_at(kind: u64, id: Int, row: Size) -> Object {
  Object { kind, id, id_hash: zobrist.hash_id(id), row }
}

fn Object.key(self, field: u64) -> u64 { zobrist.key_of(@id_hash, field) }
