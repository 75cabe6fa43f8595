// One player's copy of the shared world, and the calls that a game makes on it. writes.stet has the
// machinery behind `set` and `despawn`.

part writes, proofs/tracker

import ./archive { are_in }
import ./batch { Flip }
import ./cells { Cells, Column, label_size, run_size, tag_of, vacancy_mark }
import ./change_log
import ./deltas { Change, Place }
import ./history { History, Limits }
import ./journal {
  Entry, blank_of, key_of, stored_word_in, sum_is_of_stored_words, untouched_cell_is_blank, word_in,
}
import ./repair { Offer, Repair, RepairError }
import ./schema { Field, Kind, Schema }
import ./search { Search }
import ./timeline { Agreement, Tick, max_start_tick, max_tick }
import ./values { Value }
import ./world { World, cell_has_place, place_has_cell, row_has_cells, tags_have_no_salt }
import ./zobrist

// Names an object by its kind and id. The row only saves a lookup, and is checked before it's used,
// so an Object that's kept too long can't change whatever has taken its place.
pub type Object { pub readonly id: Int, tag: u64, row: Size }
  claim @tag != vacancy_mark(@row) and @row % run_size >= label_size

fn Object.kind(self) -> u64 { @tag ^ zobrist.hash_id(@id) }

spec fn Object.place(self, column: Column) -> Place { Place { id: @id, field: column.code() } }

spec fn Object.owns(self, place: Place, declared: Schema) -> Bool {
  place.id == @id and declared.columns.get(place.field) is some(column) and column.kind == @kind()
}

pub type Tracker { world: World, history: History }
  // The running checksum always equals one computed from scratch.
  claim @history.total() == @world.checksum()
  claim @history.empty_checksum == @world.schema.empty_checksum()
  // The history's changes are the ones that led to the world, cell by cell and field by field.
  claim explain(@history.entries, @world, vacated: none)
  // What it remembers of a retained tick never changes, until a restart.
  claim every pub method except [restart, finish_repair] {
    every tick in @history.timeline.first_tick..=(old self).tick() {
      @history.past().before(tick) == (old @history).past().before(tick)
    }
  }

// Whether the history has the world as it is now as the one that the tick in progress began with.
spec fn Tracker.is_at_tick_start(self) -> Bool {
  began = @history.past().before(@history.timeline.first_tick + @history.timeline.sums.size)
  every place: Place { stored_word_in(began, place) == @world.stored_word(place) }
}

spec fn Tracker.has(self, kind: u64, id: Int) -> Bool { @world.row_of(kind, id) is not none }

// Whether the column is one of the schema's, and is for this kind of object.
spec fn Tracker.accepts(self, object: Object, column: Column) -> Bool {
  column.kind == object.kind() and @world.schema.columns.get(column.code()) == column
}

pub type TrackerError = already_spawned(Int) | not_spawned(Int) | wrong_kind | not_in_schema

pub TrackerError is Shown {
  fn text(self) -> Text {
    match self {
      :already_spawned(id) => "object {id} has already been spawned"
      :not_spawned(id) => "object {id} has been despawned, or was never spawned"
      :wrong_kind => "the field belongs to another kind of object"
      :not_in_schema => "the kind or the field isn't in the tracker's schema"
    }
  }
}

// Starts at tick 0, with an empty world.
pub fn Tracker.new(take schema: Schema, limits: Limits = Limits {}) -> Tracker {
  claim result.history.max_ticks == limits.ticks and result.history.max_changes == limits.changes
  claim identical(result.world.schema, schema)
    and every place: Place { result.world.stored_word(place) == 0 }

  history = History(limits, schema.empty_checksum())
  Tracker { world: World(schema), history }
}

// The checksum of the world as it is now.
pub fn Tracker.checksum(self) -> u64 {
  claim result == @checksum_from_scratch()

  @history.sum()
}

// The same number, found the slow way by hashing every field again.
pub fn Tracker.checksum_from_scratch(self) -> u64 { @world.checksum_from_scratch() }

// Players with the same starting values who hold the same world have the same checksum, however
// they got there.
pub proof fn same_worlds_agree(one: Tracker, other: Tracker) {
  require one.world.schema.empty_checksum() == other.world.schema.empty_checksum()
  require every place: Place {
    one.world.stored_word(place) == other.world.stored_word(place)
  }

  claim one.checksum() == other.checksum()

  same_objects_add_the_same(one, other)
}

// Adds an object whose fields have their starting values. All players have to give it the same id.
// Each kind has its own ids.
pub fn Tracker.spawn(edit self, kind: Kind, id: Int) -> Object fails TrackerError {
  claim never panics except [change_log.too_many_changes]
  claim succeeds == (@world.schema.kinds.has(kind.code) and not (old self).has(kind.code, id))
  claim if succeeds {
    result.id == id and result.kind() == kind.code and @has(kind.code, id)
  }

  claim if succeeds {
    (old @world).becomes(@world, Place { id, field: kind.code }, 1)
  }

  // Its fields have their starting values, even if its id has been used before.
  claim if succeeds {
    every field, column in @world.schema.columns {
      if column.kind == kind.code and column.holds_field() {
        @world.game_word(Place { id, field }) == column.start
      }
    }
  }

  claim if fails { identical(self, old self) }

  if not @world.schema.kinds.has(kind.code) { fail :not_in_schema }
  if @world.row_of(kind.code, id) is not none { fail :already_spawned(id) }

  spec was = @world
  @world.make_room(kind.code, id)
  proof new_rows_are_explained(@history.entries, was, @world)
  spec roomy = @world
  (row, tag) = (@world.add(kind.code, id), tag_of(kind.code, id))
  prove tag != vacancy_mark(row)
  flip = Flip { at: row, bits: tag ^ vacancy_mark(row) }
  spec entry = tag_entry(@world, row, before: 0, after: 1)
  proof spawn_is_explained(@history.entries, roomy, @world, kind.code, id, row)
  @history.record_tag(flip, effect: zobrist.hash(tag, 1), entry: proof_only(entry))
  Object { id, tag, row }
}

// Removes an object, with all its fields.
pub fn Tracker.despawn(edit self, object: Object) fails TrackerError {
  claim never panics except [change_log.too_many_changes]
  claim succeeds == (old self).has(object.kind(), object.id)
  claim not @has(object.kind(), object.id) and identical(@world.schema, old @world.schema)
  claim every place: Place {
    object.owns(place, @world.schema)
      or @world.stored_word(place) == (old @world).stored_word(place)
  }

  claim if fails { identical(self, old self) }

  (row, kind) = (@locate(object), object.kind())
  flip = Flip { at: row, bits: object.tag ^ vacancy_mark(row) }
  spec entry = tag_entry(@world, row, before: 1, after: 0)
  proof despawn_is_explained(@history.entries, @world, row)
  @history.record_tag(flip, effect: 0 -% zobrist.hash(object.tag, 1), entry: proof_only(entry))

  // The history has already lost the object's own hash, which the cells lose last.
  prove unhashed(@world, @history) == zobrist.hash(object.tag, 1)
  clear_fields(edit @world, edit @history, Object { ..object, row })
  spec cleared = @world
  prove tag_of(kind, object.id) == object.tag
  @world.remove(kind, object.id, row)
  proof removal_is_explained(@history.entries, cleared, @world, row)
}

// Looks up an object that has been spawned. Keeping the Object is faster.
pub fn Tracker.find(self, kind: Kind, id: Int) -> Object? {
  claim (result is not none) == @has(kind.code, id)
  claim if result is some(object) { object.id == id and object.kind() == kind.code }

  Object { id, tag: tag_of(kind.code, id), row: try @world.row_of(kind.code, id) }
}

// Reports a field's new value, in constant time. For a cosmetic field, it does nothing.
pub inline fn Tracker.set<T: Value>(edit self, object: Object, field: Field<T>, value: T)
    fails TrackerError {
  spec place = object.place(field.column)
  spec is_valid = not field.is_cosmetic() and (old self).accepts(object, field.column)
  claim never allocates

  // A valid value is accepted, and stored under its object and field. Nothing else changes.
  claim if is_valid { succeeds == (old self).has(object.kind(), object.id) }
  claim if is_valid and succeeds {
    @world.game_word(place) == value.to_word()
      and (old @world).becomes(@world, place, @world.stored_word(place))
  }

  // The value that a field already has, such as a new object's starting value, changes nothing.
  claim if is_valid and (old @world).game_word(place) == value.to_word() {
    @world.stored_word(place) == (old @world).stored_word(place)
      and @history.entries == old @history.entries
  }

  claim if field.is_cosmetic() { succeeds and identical(self, old self) }
  claim if fails { identical(self, old self) }

  if field.is_cosmetic() { return }
  @set_word(object, field.column, field.column.encode(value.to_word()))
  proof if is_valid {
    encoding_is_undone(old @world, @world, place, field.column, value.to_word())
  }
}

// The tick in progress, which the changes that are reported now belong to.
pub fn Tracker.tick(self) -> Int { @history.timeline.next_tick() }

// Ends the tick in progress, and returns the word to send to the other players.
pub fn Tracker.end_tick(edit self) -> u64 {
  require @tick() < max_tick
  claim never panics except [change_log.too_many_changes]
  claim result == @checksum_from_scratch() and identical(@world, old @world)
  claim @tick() == (old self).tick() + 1 and @check((old self).tick(), result) == :agrees
  claim @is_at_tick_start()

  @history.end_tick()
}

// Compares another player's word for a tick with ours.
pub fn Tracker.check(self, tick: Int, their_word: u64) -> Agreement {
  @history.timeline.check(tick, their_word)
}

// Starts to trace a disagreement with one peer. This shares the history, and copies as much of
// the world as is needed to read it.
pub fn Tracker.search(self) -> Search {
  claim never panics except [change_log.too_many_changes]
  claim result.past == @history.past() and identical(result.ours, @history.timeline)
  claim identical(result.schema, @world.schema)

  search.start(@world.schema, @history.timeline, @history.archive(@world.cells))
}

// Starts the host's side of a repair, which offers the world as it is now and the tick that comes
// next. It has to be called between ticks, or the guest would make that tick's changes twice.
pub fn Tracker.offer(self) -> Offer fails RepairError {
  claim never panics
  claim succeeds == (not @history.is_mid_tick() and @tick() <= max_start_tick)
  claim if succeeds { result.is_of(@world, @tick(), @checksum_from_scratch()) }

  if @history.has_begun_tick() { fail :mid_tick }
  repair.start_offer(@world, Tick.of(@tick()) else fail :tick_too_large, @checksum())
}

// Starts the guest's side of a repair. Its corrections will be for the world as it is now.
pub fn Tracker.repair(self) -> Repair {
  claim never panics
  claim identical(result.world, @world) and result.checksum == @checksum_from_scratch()

  repair.start_repair(@world, @checksum())
}

// Call this once the game has made a repair's corrections, and reported them. It restarts the
// tracker at the host's tick. If it's refused, nothing changes, and it can be tried again.
pub fn Tracker.finish_repair(edit self, edit ongoing: Repair) fails RepairError {
  claim never panics except [change_log.too_many_changes]
  claim succeeds == ((old ongoing).awaited()?.checksum == (old self).checksum_from_scratch())
  claim if fails {
    identical(self, old self) and identical(ongoing, old ongoing)
  }

  claim if succeeds {
    (old ongoing).awaited()?.tick == @tick()
      and ongoing.is_finished()
      and identical(@world, old @world)
      and @is_at_tick_start()
      and @history.timeline.sums.is_empty()
  }

  @restart(ongoing.finish(@checksum()))
}

// Forgets the history, and takes the world as it is now as the start of the given tick. Call it
// after loading a saved game or another player's snapshot.
pub fn Tracker.restart(edit self, tick: Tick) {
  claim never panics except [change_log.too_many_changes]
  claim @tick() == tick and identical(@world, old @world) and @is_at_tick_start()
  claim @history.timeline.sums.is_empty()

  @history.restart(tick)
}
