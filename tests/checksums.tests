import convoy { Limits, Schema, Tracker }
import ./game { Move, new_game }
import ./models/checksums_and_reports { World }

test "the running checksum equals the model's, from scratch" (moves: List<Move>) {
  game = new_game()
  var tracker = game.tracker(), world = World {}
  for move in moves {
    game.play(edit tracker, move)
    world.play(move)
    expect tracker.checksum() == world.checksum()
    expect tracker.checksum_from_scratch() == world.checksum()
  }
}

test "two players' checksums are equal just when their worlds are" (moves: List<(Bool, Move)>) {
  game = new_game()
  var trackers = [game.tracker(), game.tracker()], worlds = [World {}, World {}]
  for (is_second, move) in moves {
    game.play(edit trackers[Int(is_second)], move)
    worlds[Int(is_second)].play(move)
    expect (trackers[0].checksum() == trackers[1].checksum()) == (worlds[0] == worlds[1])
  }
}

fn checksum_with<T: convoy.Value>(value: T) -> u64 {
  var schema = Schema.new()
  crate = schema.kind("crate")
  field = schema.field<T>(crate, "field")
  var tracker = Tracker(schema, Limits { changes: 10 })
  tracker.set(tracker.spawn(crate, Int.min_value()), field, value)
  tracker.checksum()
}

test "every bit of a value counts" {
  bit = u64(1) << each(0..64)
  expect checksum_with(bit) != checksum_with(u64(0))
  expect checksum_with(Int.wrap(bit)) != checksum_with(0)
  expect checksum_with(F64.from_bits(bit)) != checksum_with(0.0)
}

test "0 differs from -0, but all NaNs are alike" {
  expect checksum_with(F32(-0.0)) != checksum_with(F32(0.0))
  expect checksum_with(F64.from_bits(0xfff8_0000_0000_0001)) == checksum_with(0.0 / 0.0)
}

test "a build with other cosmetic fields, in another order, gets the same checksum" {
  game = new_game()
  var tracker = game.tracker()
  game.play(edit tracker, :fuel(1, 2))
  game.play(edit tracker, :smoke(1, 2))

  var schema = Schema.new()
  _ = schema.field<Int>(schema.kind("trailer"), "wheels", start: 2)
  truck = schema.kind("truck")
  dirt = schema.cosmetic_field<F32>(truck, "dirt")
  _ = schema.field<F64>(truck, "speed")
  fuel = schema.field<Int>(truck, "fuel")
  var other = Tracker(schema, Limits { changes: 10 })
  rig = other.spawn(truck, 1)
  other.set(rig, dirt, 0.5)
  other.set(rig, fuel, 2)
  expect other.checksum() == tracker.checksum()
}

test "a despawned object can't change the one that takes its row" {
  game = new_game()
  var tracker = game.tracker()
  wreck = tracker.spawn(game.truck, 1)
  tracker.despawn(wreck)
  expect tracker.set(wreck, game.fuel, 5) fails :not_spawned(1)
  _ = tracker.spawn(game.truck, 2)
  expect tracker.set(wreck, game.fuel, 5) fails :not_spawned(1)
  expect tracker.despawn(wreck) fails :not_spawned(1)
}

test "an Object finds its id again after a respawn in another row" {
  game = new_game()
  var tracker = game.tracker(), world = World {}
  first = tracker.spawn(game.truck, 0)
  tracker.despawn(first)
  _ = (tracker.spawn(game.truck, 1), tracker.spawn(game.truck, 0))
  tracker.set(first, game.fuel, 2)

  for move in [Move.toggle_truck(1), :fuel(0, 2)] { world.play(move) }
  expect tracker.checksum() == world.checksum()
}

test "a repeated id, another kind's field and a late declaration are refused" {
  var game = new_game()
  var tracker = game.tracker()
  truck = tracker.spawn(game.truck, 1)
  _ = tracker.spawn(game.trailer, 1)
  expect tracker.spawn(game.truck, 1) fails :already_spawned(1)
  expect tracker.set(truck, game.is_hitched, true) fails :wrong_kind
  expect tracker.set(truck, game.schema.field<Int>(game.truck, "gear"), 1) fails :not_in_schema
  expect tracker.spawn(game.schema.kind("ferry"), 1) fails :not_in_schema
}

test "each refusal says what was wrong, and a cosmetic field is never refused" {
  var schema = Schema.new(), refusals = List<Text>()
  (truck, trailer) = (schema.kind("truck"), schema.kind("trailer"))
  (fuel, mass) = (schema.field<Int>(truck, "fuel"), schema.field<Int>(trailer, "mass"))
  sway = schema.cosmetic_field<Int>(trailer, "sway")
  _ = schema.field<Int>(truck, "fuel") catch problem { refusals.push("{problem}") }

  var tracker = Tracker(schema)
  rig = tracker.spawn(truck, 1)
  _ = tracker.spawn(truck, 1) catch problem { refusals.push("{problem}") }
  tracker.set(rig, mass, 1) catch problem { refusals.push("{problem}") }
  tracker.despawn(rig)
  tracker.set(rig, fuel, 1) catch problem { refusals.push("{problem}") }
  expect refusals == [
    "truck.fuel is declared twice",
    "object 1 has already been spawned",
    "the field belongs to another kind of object",
    "object 1 has been despawned, or was never spawned",
  ]

  _ = tracker.end_tick()
  expect tracker.set(rig, sway, 1) succeeds
  expect tracker.checksum() == 0
  expect tracker.offer() succeeds
}

test "a peer's word is checked against the retained ticks" {
  game = new_game()
  var tracker = game.tracker(ticks: 2), words = List<u64>()
  for tick in 0..3 {
    expect tracker.tick() == tick
    game.play(edit tracker, :fuel(0, tick))
    words.push(tracker.end_tick())
  }

  expect tracker.check(0, words[0]) == :not_retained
  expect tracker.check(1, words[1]) == :agrees and tracker.check(2, words[2]) == :agrees
  expect tracker.check(1, words[2]) == :differs
  expect tracker.check(3, words[2]) == :not_ended_yet
  expect tracker.check(Int.min_value(), 0) == :not_retained
  expect tracker.check(Int.max_value(), 0) == :not_ended_yet
}

test "a restart keeps the world and forgets the ticks" {
  game = new_game()
  var tracker = game.tracker()
  game.play(edit tracker, :fuel(0, 2))
  word = tracker.end_tick()
  tracker.restart(500)
  expect tracker.check(0, word) == :not_retained
  expect tracker.end_tick() == word and tracker.check(500, word) == :agrees
}

test "an Object from another tracker stands for its kind and id" {
  game = new_game()
  var tracker = game.tracker(), other = game.tracker(), world = World {}
  for move in [Move.toggle_trailer(0), :toggle_truck(1), :toggle_truck(0)] {
    game.play(edit tracker, move)
    world.play(move)
  }

  // This truck has the row and the id that the trailer has in the first tracker.
  truck = other.spawn(game.truck, 0)
  expect tracker.set(truck, game.mass, 1) fails :wrong_kind
  tracker.set(truck, game.fuel, 2)
  world.play(:fuel(0, 2))
  expect tracker.checksum() == world.checksum()
  expect game.tracker().set(truck, game.fuel, 2) fails :not_spawned(0)
}

test "a field from a schema that has it in another position is refused" {
  game = new_game()
  var schema = Schema.new(), tracker = game.tracker()
  truck = schema.kind("truck")
  speed = schema.field<F64>(truck, "speed")
  expect tracker.set(tracker.spawn(truck, 1), speed, 1.0) fails :not_in_schema
}
