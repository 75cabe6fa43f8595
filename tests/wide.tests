// Worlds with many objects, ids of any size, and any value of every type. The plain version keeps
// each world whole, and calls none of the package's code.

import convoy { Correction, Difference, Field, Kind, Limits, Reading, Schema, Tracker }
import random
import splitmix
import xxh
import ./game { exchange, investigate }

// Both lists are in the order that a report has them.
const kind_names: List<Text> = ["trailer", "truck"]
const field_names: List<Text> = ["brake", "fuel", "plate", "speed", "x"]

data Fields {
  kind: Kind,
  brake: Field<Bool>,
  fuel: Field<Int>,
  plate: Field<u64>,
  speed: Field<F32>,
  x: Field<F64>,
}

// A kind's position, and an id.
type Key = (Size, Int)
type World = Map<Key, [u64; 5]>

// The bits of each kind's starting values.
type Starts = [[u64; 5]; 2]

data Player { kinds: List<Fields>, starts: Starts, tracker: Tracker, world: World = Map() }

fn Player.new(starts: Starts = [[0; 5]; 2]) -> Player {
  var schema = Schema.new()
  kinds = List.filled_by(2, at => {
    (kind, start) = (schema.kind(kind_names[at]), starts[at])
    Fields {
      kind,
      x: schema.field<F64>(kind, "x", F64.from_bits(start[4])),
      fuel: schema.field<Int>(kind, "fuel", Int.wrap(start[1])),
      brake: schema.field<Bool>(kind, "brake", start[0] == 1),
      speed: schema.field<F32>(kind, "speed", F32.from_bits(u32.wrap(start[3]))),
      plate: schema.field<u64>(kind, "plate", start[2]),
    }
  })

  Player { kinds, starts, tracker: Tracker(schema, Limits { changes: 50_000 }) }
}

// Makes a field's value from any 64 bits.
fn reading_of(field: Size, bits: u64) -> Reading {
  match field {
    0 => :bool(bits % 2 == 1)
    1 => :int(Int.wrap(bits))
    2 => :u64(bits)
    3 => :f32(F32.from_bits(u32.wrap(bits)))
    else => :f64(F64.from_bits(bits))
  }
}

// A value's field and bits. Unlike a float, these are only equal to themselves.
fn bits_of(reading: Reading) -> (Size, u64) {
  match reading {
    :bool(flag) => (0, u64(Int(flag)))
    :int(n) => (1, u64.wrap(n))
    :u64(bits) => (2, bits)
    :f32(x) => (3, u64(x.bits()))
    :f64(x) => (4, x.bits())
  }
}

fn Player.toggle(edit self, key: Key) {
  kind = copy @kinds[key.0].kind
  if @world.swap_remove(key) is not none {
    @tracker.despawn(@tracker.find(kind, key.1) else panic("it was spawned"))
  } else {
    _ = @tracker.spawn(kind, key.1)
    @world[key] = @starts[key.0]
  }
}

fn Player.set(edit self, key: Key, field: Size, bits: u64) {
  if not @world.has(key) { @toggle(key) }
  fields = copy @kinds[key.0]
  object = @tracker.find(fields.kind, key.1) else panic("it was spawned")
  reading = reading_of(field, bits)
  match reading {
    :bool(flag) => @tracker.set(object, fields.brake, flag)
    :int(n) => @tracker.set(object, fields.fuel, n)
    :u64(word) => @tracker.set(object, fields.plate, word)
    :f32(x) => @tracker.set(object, fields.speed, x)
    :f64(x) => @tracker.set(object, fields.x, x)
  }

  @world[key][field] = bits_of(reading).1
}

// These include -0, an infinity and a NaN of each width, and the ends of an Int.
const odd_bits: [u64; 10] = [
  0,
  1,
  1 << 31,
  0x7f80_0000,
  0xffc0_0001,
  1 << 32,
  0x7ff0_0000_0000_0000,
  0x7fff_ffff_ffff_ffff,
  0x8000_0000_0000_0000,
  0xffff_ffff_ffff_ffff,
]

fn any_bits(edit rng: random.Rng) -> u64 {
  if rng.below(3) == 0 { return odd_bits[rng.below(odd_bits.size)] }
  splitmix.mix(u64(rng.below(1 << 50))) >> rng.below(8).pow(2)
}

// About half of the fields have a starting value.
fn random_starts(edit rng: random.Rng) -> Starts {
  var starts: Starts = [[0; 5]; 2]
  for edit row in starts {
    for field, edit start in row {
      if rng.below(2) == 0 { start = bits_of(reading_of(field, any_bits(edit rng))).1 }
    }
  }

  starts
}

// Two players of one game.
fn random_players(edit rng: random.Rng) -> [Player; 2] {
  starts = random_starts(edit rng)
  [Player(starts), Player(starts)]
}

// Players who are given the same generator make the same moves.
fn Player.move_at_random(edit self, ids: [Int], take rng: random.Rng, count: Size) {
  for _ in 0..count {
    key: Key = (rng.below(2), ids[rng.below(ids.size)])
    if rng.below(5) == 0 { @toggle(key) } else { @set(key, rng.below(5), any_bits(edit rng)) }
  }
}

fn line_of(difference: Difference) -> Text {
  :field(field) = difference.detail else return "{difference}"
  values = [field.before, field.here, field.there].map(bits_of)
  "{difference.kind} {difference.id}, {field.name}: {values}"
}

fn expected_lines(starts: Starts, before: World, ours: World, theirs: World) -> List<Text> {
  var lines = List<Text>()
  for key in Set.of(ours.keys() + theirs.keys()).keys().sorted() {
    object = "{kind_names[key.0]} {key.1}"
    if ours.has(key) != theirs.has(key) {
      side = if ours.has(key) != before.has(key) { "here" } else { "there" }
      lines.push("{object}: {if before.has(key) { "despawned" } else { "spawned" }} only {side}")
      continue
    }

    for field, name in field_names {
      values =
        [before.get(key) else starts[key.0], ours[key], theirs[key]].map(row => (field, row[field]))
      if values[1] != values[2] { lines.push("{object}, {name}: {values}") }
    }
  }

  lines
}

// Two players share five ticks, and each makes some moves of their own during the third.
fn check_split(seed: u64, id_count: Size, move_count: Size) {
  var rng = random.new(seed)
  ids = List.filled_by(id_count, _ => Int.wrap(any_bits(edit rng)))
  var players = random_players(edit rng), before = World(), after = List<World>()
  for tick in 0..5 {
    if tick == 2 { before = players[0].world }
    for edit player in players {
      player.move_at_random(ids, random.new(seed +% u64(tick)), move_count)
      if tick == 2 {
        strays = rng.below(1 + move_count / 8)
        player.move_at_random(ids, random.new(u64(rng.below(1 << 50))), strays)
        player.move_at_random(ids, random.new(~seed), move_count / 8)
        after.push(player.world)
      }

      _ = player.tracker.end_tick()
    }
  }

  reports = investigate(players[0].tracker, players[1].tracker)
  for at, report in [reports.0, reports.1] {
    if after[0] == after[1] {
      expect report == :no_difference(0, 4)
      continue
    }

    :diverged(2, differences) = report else panic("the report is: {report}")
    expect differences.map(line_of)
      == expected_lines(players[0].starts, before, after[at], after[1 - at])
  }
}

test "a report has exactly the fields that differ, of every type" (seed: u64) {
  check_split(seed, id_count: 1 + Int(seed % 40), move_count: 60)
}

test "so does one about a world that fills several blocks" {
  set_time_limit(120s)
  check_split(each(1, 2, 3), id_count: 3000, move_count: 3000)
}

// The corrections that lead from one world to another, found by comparing them whole.
fn expected_corrections(starts: Starts, ours: World, theirs: World) -> List<Text> {
  var lines = List<Text>()
  for key in Set.of(ours.keys() + theirs.keys()).keys().sorted() {
    object = "{kind_names[key.0]} {key.1}"
    if not theirs.has(key) {
      lines.push("{object}: despawn")
      continue
    }

    if not ours.has(key) { lines.push("{object}: spawn") }
    for field, name in field_names {
      values = [ours.get(key) else starts[key.0], theirs[key]].map(row => (field, row[field]))
      if values[0] != values[1] { lines.push("{object}, {name}: {values}") }
    }
  }

  lines
}

// Makes a correction as a game would, without its names, and returns its line.
fn Player.correct(edit self, correction: Correction) -> Text {
  kind = @kinds.find_where(fields => fields.kind == correction.kind) else panic("it was declared")
  key: Key = (kind, correction.id)
  expect @world.has(key) == (correction.action is not :spawn)
  :set(change) = correction.action else {
    @toggle(key)
    return "{correction}"
  }

  fields = copy @kinds[kind]
  values = [
    change.host_value(fields.brake).map(flag => u64(Int(flag))),
    change.host_value(fields.fuel).map(n => u64.wrap(n)),
    change.host_value(fields.plate),
    change.host_value(fields.speed).map(x => u64(x.bits())),
    change.host_value(fields.x).map(x => x.bits()),
  ]

  expect values.count(value => value is not none) == 1
  for field, value in values {
    if value is some(bits) { @set(key, field, bits) }
  }

  "{correction.kind_name} {key.1}, {change.name}: {[change.own, change.host].map(bits_of)}"
}

// Three times over, two players make some moves alike and some of their own, and one is repaired.
fn check_repairs(seed: u64, id_count: Size, move_count: Size) {
  var rng = random.new(seed), players = random_players(edit rng)
  ids = List.filled_by(id_count, _ => Int.wrap(any_bits(edit rng)))
  for round in 0..3 {
    for edit player in players {
      player.move_at_random(ids, random.new(seed +% u64(round)), move_count)
      strays = rng.below(1 + move_count / 8.pow(rng.below(3)))
      player.move_at_random(ids, random.new(u64(rng.below(1 << 50))), strays)
      for _ in 0..1 + rng.below(3) { _ = player.tracker.end_tick() }
    }

    at = rng.below(2)
    host = copy players[1 - at]
    edit guest = players[at]
    expected = expected_corrections(guest.starts, guest.world, host.world)
    var repair = guest.tracker.repair()
    list = exchange(host.tracker.offer(), edit repair).corrections.list
    expect list.map(correction => guest.correct(correction)) == expected

    guest.tracker.finish_repair(edit repair)
    expect guest.world == host.world and guest.tracker.tick() == host.tracker.tick()
  }
}

test "a repair has exactly the corrections that are needed, of every type" (seed: u64) {
  set_time_limit(120s)
  check_repairs(seed, id_count: 1 + Int(seed % 40), move_count: 60)
}

test "so does one of a world whose objects share subgroups" {
  set_time_limit(120s)
  check_repairs(each(1, 2, 3), id_count: 3000, move_count: 3000)
}

// Each plate is given by its object's key.
fn checksum_of(take player: Player, plates: [(Key, u64)]) -> u64 {
  for (key, plate) in plates { player.set(key, 2, plate) }
  player.tracker.checksum()
}

// A weak hash would let one of these bits cancel another, or drop it.
test "flipping any one or two bits of large values gives a new sum" {
  set_time_limit(120s)
  var rng = random.new(each(1, 2)), player = Player.new(), bits = List<(Key, Size, u64)>()
  id = each(0, Int.max_value())
  keys: [Key; 3] = [(0, id), (1, id), (1, id ^ Int.min_value())]
  for key in keys {
    for field in 1..=2 {
      player.set(key, field, splitmix.mix(u64(rng.below(1 << 50))))
      for bit in 0..64 { bits.push((key, field, u64(1) << bit)) }
    }
  }

  var sums = Set.of([player.tracker.checksum()])
  for at, first in bits {
    player.flip(first)
    sums.add(player.tracker.checksum())
    for second in bits[..at] {
      player.flip(second)
      sums.add(player.tracker.checksum())
      player.flip(second)
    }

    player.flip(first)
  }

  expect sums.size == 1 + bits.size * (bits.size + 1) / 2
}

fn Player.flip(edit self, bit: (Key, Size, u64)) {
  (key, field, mask) = bit
  @set(key, field, @world[key][field] ^ mask)
}

test "two objects that swap any two values change the sum" (ids: (Int, Int), a: u64, b: u64) {
  keys: [Key; 2] = [(0, ids.0), (each(0, 1), ids.1)]
  if keys[0] == keys[1] or a == b { return }
  expect checksum_of(Player.new(), [(keys[0], a), (keys[1], b)])
    != checksum_of(Player.new(), [(keys[0], b), (keys[1], a)])
}

test "every bit of an id counts" (id: Int, plate: u64) {
  var player = Player.new(), sums = Set<u64>()
  for other in [id] + List.filled_by(64, bit => id ^ Int.wrap(u64(1) << bit)) {
    player.set((0, other), 2, plate)
    sums.add(player.tracker.checksum())
    player.toggle((0, other))
  }

  expect sums.size == 65
}

test "two players' sums are equal just when their worlds are, for any values" (seed: u64) {
  var rng = random.new(seed), players = random_players(edit rng)
  ids = List.filled_by(3, _ => Int.wrap(any_bits(edit rng)))
  for _ in 0..40 {
    // The second player catches up after each move.
    moves = random.new(u64(rng.below(1 << 50)))
    for at in 0..2 {
      players[at].move_at_random(ids, moves, 1)
      expect (players[0].tracker.checksum() == players[1].tracker.checksum())
        == (players[0].world == players[1].world)
    }
  }
}

// Changes all the starting values or one, or has two kinds or two fields trade theirs.
fn altered(take starts: Starts, edit rng: random.Rng, way: Int) -> Starts {
  (others, kind, field) = (random_starts(edit rng), rng.below(2), rng.below(5))
  match way {
    0 => return others
    1 => starts[kind][field] = others[kind][field]
    2 => starts.swap(0, 1)
    else => starts[kind].swap(1, 2)
  }

  starts
}

test "players who make the same moves agree just when their starting values do" (seed: u64) {
  var rng = random.new(seed)
  ours = random_starts(edit rng)
  theirs = altered(ours, edit rng, way: each(0..4))

  // The worlds are empty in the first tick, and in the others some fields are never set.
  var players = [Player(ours), Player(theirs)]
  ids = List.filled_by(3, _ => Int.wrap(any_bits(edit rng)))
  for tick in 0..6 {
    var words = List<u64>()
    for edit player in players {
      player.move_at_random(ids, random.new(seed +% u64(tick)), count: tick)
      if tick == 4 { player.tracker.restart(tick) }
      words.push(player.tracker.end_tick())
      expect words.last() == player.tracker.checksum_from_scratch()
    }

    expect players[0].tracker.check(tick, words[1])
      == if ours == theirs { :agrees } else { :differs }
  }
}

test "a split between values that are SplitMix64 hashes of ids is noticed and traced" {
  var players = [Player.new(), Player.new()]
  for at, edit player in players {
    for id in 1..=2 { player.set((1, id), 2, splitmix.mix(u64(1 + at))) }
    _ = player.tracker.end_tick()
  }

  // From here on, the players agree on truck 1.
  players[0].set((1, 1), 2, splitmix.mix(2))
  for edit player in players { _ = player.tracker.end_tick() }

  values = "became 0x5692161d100b05e5 here but 0xdbd238973a2b148a there"
  expect "{investigate(players[0].tracker, players[1].tracker).0}".lines() == [
    "The worlds split in tick 0.",
    "  truck 1, plate: was 0x0000000000000000, and {values}",
    "  truck 2, plate: was 0x0000000000000000, and {values}",
  ]
}

// The words that a game might make from an id, to refer to an object or to seed its dice.
fn usual_hashes(id: Int) -> [u64; 10] {
  word = u64.wrap(id)
  var rng = random.new(id)
  [
    word,
    word *% splitmix.increment,
    splitmix.mix(word),
    splitmix.mix(word ^ 1),
    splitmix.mix(word ^ splitmix.increment),
    splitmix.mix(word +% splitmix.increment),
    splitmix.mix(splitmix.mix(word)),
    rng.next(),
    xxh.xxh64(word.le_bytes()),
    xxh.xxh64("truck {id}"),
  ]
}

test "all the ways for four trucks to refer to each other have different sums, by any usual hash" {
  (first, method) = (each(0, 1, -2, 1 << 40), each(0..usual_hashes(0).size))
  ids = List.filled_by(4, n => first + n)
  plates = Set.of([u64(0)] + ids.map(id => usual_hashes(id)[method])).keys()
  world_count = plates.size.pow(ids.size)
  var player = Player.new(), sums = Set<u64>()
  for world in 0..world_count {
    for n, id in ids {
      player.set((1, id), 2, plates[world / plates.size.pow(n) % plates.size])
    }

    sums.add(player.tracker.checksum())
  }

  expect sums.size == world_count
}
