import convoy { Schema, Tracker }
import random
import ./game { Game, StartingValues, end_ticks, exchange, investigate, new_game, other_build }
import ./models/differences_and_corrections { StartBits }
import ./wide_game { WidePlayer, any_bits, random_starts }

const usual = StartingValues { fuel: 900, towed_by: -1 }

fn report_lines(one: Tracker, other: Tracker) -> List<Text> {
  "{investigate(one, other).0}".lines().map(line => copy line)
}

test "a player who sets a new object's field to its starting value agrees with one who doesn't" {
  game = new_game(usual)
  var one = game.tracker(), other = game.tracker()
  one.set(one.spawn(game.truck, 1), game.fuel, 900)
  _ = other.spawn(game.truck, 1)
  word = one.end_tick()
  expect other.end_tick() == word
  expect one.checksum_from_scratch() == word and other.checksum_from_scratch() == word
}

test "a field can be set from its starting value to 0" {
  game = new_game(usual)
  var one = game.tracker(), other = game.tracker()
  (rig, _) = (one.spawn(game.truck, 1), other.spawn(game.truck, 1))
  end_ticks(edit one, 3)
  end_ticks(edit other, 3)
  one.set(rig, game.fuel, 0)
  _ = (one.end_tick(), other.end_tick())
  expect report_lines(one, other)
    == ["The worlds split in tick 3.", "  truck 1, fuel: was 900, and became 0 here but 900 there"]
}

test "a field of an object that's new in the tick of a split was its starting value" {
  game = new_game(usual)
  var one = game.tracker(), other = game.tracker()
  end_ticks(edit one, 5)
  end_ticks(edit other, 5)
  one.set(one.spawn(game.trailer, 2), game.towed_by, 7)
  is_spawned_there = each(true, false)
  if is_spawned_there { _ = other.spawn(game.trailer, 2) }
  _ = (one.end_tick(), other.end_tick())
  expect report_lines(one, other) == [
    "The worlds split in tick 5.",
    if is_spawned_there {
      "  trailer 2, towed_by: was -1, and became 7 here but -1 there"
    } else {
      "  trailer 2: spawned only here"
    },
  ]
}

test "an id that's spawned again has its starting values again" {
  game = new_game(usual)
  var player = game.tracker()
  empty = player.checksum()
  rig = player.spawn(game.truck, 1)
  fresh = player.end_tick()
  player.set(rig, game.fuel, 40)
  driven = player.end_tick()
  player.despawn(rig)
  expect player.end_tick() == empty
  _ = player.spawn(game.truck, 1)
  expect player.end_tick() == fresh and fresh != driven
}

test "a peer with another starting value is refused, and so is a Field of theirs" {
  (ours, theirs) =
    (new_game(usual), new_game(StartingValues { ..usual, fuel: each(some(901), none) }))
  expect ours.schema.fingerprint() != theirs.schema.fingerprint()

  var one = ours.tracker(), other = theirs.tracker()
  var search = one.search(), repair = one.repair()
  expect search.receive(other.search().opening()) fails :different_schema
  expect repair.receive(other.offer().opening()) fails :different_schema
  expect one.set(one.spawn(ours.truck, 1), theirs.fuel, 5) fails :not_in_schema
}

// A player who spawns truck 1 and only ever changes its speed. Returns their words.
fn words_for(game: Game) -> List<u64> {
  var player = game.tracker(), words = List<u64>()
  rig = player.spawn(game.truck, 1)
  for tick in 0..1000 {
    player.set(rig, game.speed, F64(tick))
    words.push(player.end_tick())
    expect words[tick] == player.checksum_from_scratch()
  }

  words
}

test "words differ in every tick if a field that's never set has another starting value" {
  ours = words_for(new_game(usual))
  theirs = words_for(new_game(StartingValues { ..usual, fuel: 500 }))
  for tick in 0..1000 { expect ours[tick] != theirs[tick] }
  expect words_for(other_build(usual)) == ours
}

// No other field has a starting value.
fn empty_yard(towed_by: Int?) -> Tracker {
  new_game(StartingValues { wheels: none, towed_by }).tracker()
}

test "empty worlds have different words if their starting values differ" {
  var one = empty_yard(-1), other = empty_yard(none)
  (our_word, their_word) = (one.end_tick(), other.end_tick())
  expect one.check(0, their_word) == :differs and other.check(0, our_word) == :differs

  var search = one.search(), zeroed = empty_yard(0)
  expect search.receive(other.search().opening()) fails :different_schema
  expect zeroed.end_tick() == their_word
}

// Changes all the starting values or one, or has two kinds or two fields trade theirs.
fn altered(take starts: StartBits, edit rng: random.Rng, way: Int) -> StartBits {
  (others, kind, field) = (random_starts(edit rng), rng.below(2), rng.below(5))
  match way {
    0 => return others
    1 => starts[kind][field] = others[kind][field]
    2 => starts.swap(0, 1)
    else => starts[kind].swap(1, 2)
  }

  starts
}

test "players who make the same moves agree just when their starting values do" (seed: u64) {
  var rng = random.new(seed)
  ours = random_starts(edit rng)
  theirs = altered(ours, edit rng, way: each(0..4))

  // The worlds are empty in the first tick, and in the others some fields are never set.
  var players = [WidePlayer(ours), WidePlayer(theirs)]
  ids = List.filled_by(3, _ => Int.wrap(any_bits(edit rng)))
  for tick in 0..6 {
    var words = List<u64>()
    for edit player in players {
      player.move_at_random(ids, random.new(seed +% u64(tick)), count: tick)
      if tick == 4 { player.tracker.restart(tick) }
      words.push(player.tracker.end_tick())
      expect words.last() == player.tracker.checksum_from_scratch()
    }

    expect players[0].tracker.check(tick, words[1])
      == if ours == theirs { :agrees } else { :differs }
  }
}

fn fingerprint_with(speed: F64?) -> u64 {
  new_game(StartingValues { ..usual, speed }).schema.fingerprint()
}

test "a starting value of 0 is the same as none, -0 isn't, and all NaNs are alike" {
  expect fingerprint_with(0.0) == fingerprint_with(none)
  expect fingerprint_with(-0.0) != fingerprint_with(none)
  expect fingerprint_with(F64.from_bits(0x7ff8_0000_0000_0001))
    == fingerprint_with(F64.from_bits(0xfff8_0000_0000_0002))
}

test "the order that fields with starting values are declared in doesn't affect the fingerprint" {
  expect other_build(usual).schema.fingerprint() == new_game(usual).schema.fingerprint()
}

test "no two ways to give two fields these starting values have the same fingerprint" {
  starts = [0, 1, 2, 3, -1, 900, 1 << 32, Int.min_value()]
  var fingerprints = Set<u64>()
  for fuel in starts {
    for gear in starts {
      var schema = Schema.new()
      truck = schema.kind("truck")
      _ = schema.field<Int>(truck, "fuel", start: fuel)
      _ = schema.field<Int>(truck, "gear", start: gear)
      fingerprints.add(schema.fingerprint())
    }
  }

  expect fingerprints.size == starts.size * starts.size
}

test "a field can't be declared again with another starting value" {
  var game = new_game(usual)
  expect game.schema.field<Int>(game.truck, "fuel", start: 5) fails :duplicate_name("truck.fuel")
}

test "a word, a Bool and an F32 are reported in their own types" {
  var schema = Schema.new()
  crate = schema.kind("crate")
  flags = schema.field<u64>(crate, "flags", start: u64.max_value())
  sealed = schema.field<Bool>(crate, "sealed", start: true)
  tilt = schema.field<F32>(crate, "tilt", start: -0.0)
  var one = Tracker(schema), other = Tracker(schema)
  (box, _) = (one.spawn(crate, 1), other.spawn(crate, 1))
  _ = (one.end_tick(), other.end_tick())
  one.set(box, flags, 0)
  one.set(box, sealed, false)
  one.set(box, tilt, 0.0)
  _ = (one.end_tick(), other.end_tick())
  expect report_lines(one, other) == [
    "The worlds split in tick 1.",
    "  crate 1, flags: was 0xffffffffffffffff, and became 0x0000000000000000 here but"
      + " 0xffffffffffffffff there",
    "  crate 1, sealed: was true, and became false here but true there",
    "  crate 1, tilt: was -0, and became 0 here but -0 there",
  ]
}

// It can't be copied, and its word isn't the number that it holds.
unique type Tank { gallons: Int }

Tank is convoy.Value {
  format = :int
  fn to_word(self) -> u64 { u64.wrap(4 * @gallons) }
}

test "a field of a game's own type takes a starting value of that type" {
  var schema = Schema.new()
  truck = schema.kind("truck")
  tank = schema.field<Tank>(truck, "tank", start: Tank { gallons: 225 })
  var one = Tracker(schema), other = Tracker(schema)
  one.set(one.spawn(truck, 1), tank, Tank { gallons: 10 })
  _ = other.spawn(truck, 1)
  _ = (one.end_tick(), other.end_tick())
  expect report_lines(one, other)[1] == "  truck 1, tank: was 900, and became 40 here but 900 there"
}

test "a repair sets a new object's fields from their starting values, if they've left them" {
  game = new_game(usual)
  var host = game.tracker(), guest = game.tracker()
  _ = (host.spawn(game.truck, 1), host.spawn(game.truck, 2))
  host.set(host.spawn(game.truck, 3), game.fuel, 0)
  _ = host.end_tick()
  guest.set(guest.spawn(game.truck, 1), game.fuel, 0)

  var repair = guest.repair()
  expect exchange(host.offer(), edit repair).corrections.list.map(correction => "{correction}") == [
    "truck 1, fuel: set from 0 to 900",
    "truck 2: spawn",
    "truck 3: spawn",
    "truck 3, fuel: set from 900 to 0",
  ]
}
