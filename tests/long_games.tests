// Long games are played on both the tracker and the model of a search's messages, and everything
// that they'd tell the game or a peer is compared.

import bytes
import convoy { Field, Kind, Limits, Object, Schema, Search, Tracker }
import random
import splitmix
import xxh
import ./models/search_messages { Message, Place, PlainTracker, Step }

// Plays a peer who disagrees about every object in one tick, so that the search shows all that the
// tracker knows of it.
fn cross_examine(take search: Search, fingerprint: u64, plain: PlainTracker, tick: Int) {
  var timeline = plain.timeline()
  expect search.opening() == bytes.encode(Message.sums(fingerprint, timeline))

  edit sum = timeline.sums[tick - timeline.first_tick]
  sum = sum +% 256
  reply = search.receive(bytes.encode(Message.sums(fingerprint, timeline)))
  changes = plain.changes_in(tick) else {
    expect reply == :send(bytes.encode(Message.groups(tick, none)))
    return
  }

  var effects = [u64(0); 256], delta = Map<Place, Step>()
  for change in changes {
    edit effect = effects[u8(change.place.id_hash() >> 56)]
    effect = effect +% change.effect()
    delta.get_or_insert(change.place, change.step).after = change.step.after
  }

  expect reply == :send(bytes.encode(Message.groups(tick, effects)))
  for edit effect in effects { effect = effect +% 1 }
  expect search.receive(bytes.encode(Message.groups(tick, effects)))
    == :send(bytes.encode(Message.changes(delta)))
}

// The codes are the kind's own, and then those of its fields.
data Species { kind: Kind, fields: List<Field<u64>>, codes: List<u64> }
data Spawned { species: Size, object: Object }

// The same game, on the tracker and on the model.
type Twins {
  species: List<Species>,
  fingerprint: u64,
  tracker: Tracker,
  plain: PlainTracker,
  // Some of these have been despawned, and some of those spawned again in another row.
  objects: List<Spawned> = [],
  rng: random.Rng,
}

fn Twins.new(limits: Limits, seed: u64) -> Twins {
  var schema = Schema.new(), species = List<Species>()
  for (name, field_count) in [("truck", 12), ("cargo", 2)] {
    (kind, code) = (schema.kind(name), xxh.xxh64(name))
    fields = List.filled_by(field_count, n => schema.field<u64>(kind, "f{n}"))
    codes = List.filled_by(field_count, n => xxh.xxh64("f{n}: u64", seed: code))
    species.push(Species { kind, fields, codes: [code] + codes })
  }

  Twins {
    species,
    fingerprint: schema.fingerprint(),
    tracker: Tracker(schema, limits),
    plain: PlainTracker { limits },
    rng: random.new(seed),
  }
}

fn Twins.has(self, species: Size, id: Int) -> Bool {
  @plain.values.get(Place { id, field: @species[species].codes[0] }) == 1
}

fn Twins.spawn(edit self, species: Size, id: Int) {
  kind = @species[species].kind
  if @has(species, id) {
    expect @tracker.spawn(kind, id) fails :already_spawned(_)
    return
  }

  @objects.push(Spawned { species, object: @tracker.spawn(kind, id) })
  @plain.write(id, @species[species].codes[0], 1)
}

fn Twins.despawn(edit self, at: Size) {
  Spawned { species, object } = copy @objects[at]
  if not @has(species, object.id) {
    expect @tracker.despawn(object) fails :not_spawned(_)
    return
  }

  @tracker.despawn(object)
  for code in @species[species].codes { @plain.write(object.id, code, 0) }
}

fn Twins.set(edit self, at: Size, position: Size, value: u64) {
  Spawned { species, object } = copy @objects[at]
  field = copy @species[species].fields[position]
  if not @has(species, object.id) {
    expect @tracker.set(object, field, value) fails :not_spawned(_)
    return
  }

  @tracker.set(object, field, value)
  @plain.write(object.id, @species[species].codes[position + 1], value)
}

// The values have up to `bits` bits. One move in `calm` is a spawn, and one is a despawn.
fn Twins.move_at_random(edit self, count: Size, bits: Size, calm: Size) {
  for _ in 0..count {
    dice = @rng.below(calm)
    if dice == 0 or @objects.is_empty() {
      @spawn(@rng.below(2), @rng.below(@objects.size + 4) - 2)
    } else if dice == 1 {
      @despawn(@rng.below(@objects.size))
    } else {
      at = @rng.below(@objects.size)
      value = splitmix.mix(u64(@rng.below(1 << 40))) >> (63 - @rng.below(bits))
      @set(at, @rng.below(@species[@objects[at].species].fields.size), value)
    }
  }

  expect @tracker.checksum() == @plain.sum
}

fn Twins.end_tick(edit self) {
  expect @tracker.end_tick() == @plain.sum
  @plain.starts.push((@plain.sum, @plain.changes.size))
}

fn Twins.restart(edit self, tick: Size) {
  @tracker.restart(tick)
  @plain.starts = [(@plain.sum, @plain.changes.size)]
  @plain.restarted_at = tick
}

fn Twins.compare(self) {
  expect @tracker.checksum_from_scratch() == @plain.sum
  compare_search(@tracker.search(), @fingerprint, @plain)
}

fn compare_search(search: Search, fingerprint: u64, plain: PlainTracker) {
  timeline = plain.timeline()
  for at in 0..timeline.sums.size {
    cross_examine(search, fingerprint, plain, timeline.first_tick + at)
  }
}

test "a game of any shape gives the model's sums and messages" (seed: u64) {
  var rng = random.new(seed)
  limits = Limits { ticks: 1 + rng.below(5), changes: 1 + rng.below(1 << (1 + rng.below(12))) }
  var twins = Twins(limits, seed)
  for _ in 0..8 {
    twins.move_at_random(rng.below(1 << rng.below(11)), 1 + rng.below(64), calm: 3 << rng.below(8))
    match rng.below(8) {
      0 => twins.restart(rng.below(1000))
      1 | 2 => twins.compare()
      else => twins.end_tick()
    }
  }

  twins.compare()
}

test "a tick is kept until exactly the limit of changes has been made since it began" {
  limit = each(1, 255, 256, 257, 1000)
  var twins = Twins(Limits { changes: limit }, 0)
  twins.spawn(0, 1)
  for value in 1..each(1, 256) { twins.set(0, 0, u64(value)) }
  twins.end_tick()
  for value in 0..limit { twins.set(0, 1, ~u64(value)) }
  twins.end_tick()
  twins.compare()
  twins.set(0, 2, 1)
  twins.compare()
}

test "long ticks in a large world give the model's sums and messages" {
  set_time_limit(120s)
  var twins = Twins(Limits { ticks: 3, changes: 60_000 }, 0)
  for id in 0..each(600, 6000) { twins.spawn(0, id) }
  for count in [9000, 50_000, 300, 150_000, 20_000, 9000] {
    twins.move_at_random(count, bits: if count == 9000 { 40 } else { 64 }, calm: 1000)
    twins.end_tick()
    twins.compare()
  }
}

test "a search still has its history after the game has overwritten it many times" {
  set_time_limit(120s)
  var twins = Twins(Limits { ticks: 4, changes: 30_000 }, 0)
  var searches = List<(Search, PlainTracker)>()
  for id in 0..100 { twins.spawn(0, id) }
  for tick in 0..16 {
    twins.move_at_random(7000, bits: 64, calm: 1000)
    if tick % 4 == 3 { searches.push((twins.tracker.search(), twins.plain)) }
    twins.end_tick()
  }

  for (search, plain) in searches { compare_search(search, twins.fingerprint, plain) }
}

// A page holds 32 batches of narrow changes, or 31 with the spawn. Four wide batches take the room
// of five.
test "an overflow that's just the size of a page can be used again as one" {
  set_time_limit(120s)
  var twins = Twins(Limits { ticks: 1 }, 0), value: u64 = 0
  twins.spawn(0, 1)
  for (narrow, wide) in [((4 * 32 + 26) * 256 - 1, 4 * 256 + 1), (0, 0), (9000, 0), (20_000, 0)] {
    for n in 0..narrow + wide {
      value = if n < narrow { (value + 1) & 0xff } else { ~value }
      twins.set(0, 0, value)
    }

    twins.end_tick()
    twins.compare()
  }
}
