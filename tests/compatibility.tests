// What games gave with earlier versions of the package. Each test declares its own schema, since
// its numbers were recorded for just that one.

import codec
import convoy { Limits, Schema, Tracker }
import xxh
import ./game { exchange, investigate }

test "a game with no starting values keeps its fingerprint, words, messages and report" {
  var schema = Schema.new()
  truck = schema.kind("truck")
  fuel = schema.field<Int>(truck, "fuel")
  speed = schema.field<F32>(truck, "speed")
  _ = (schema.field<Bool>(truck, "brake"), schema.field<F64>(truck, "x"))
  _ = schema.field<u64>(truck, "plate")
  expect schema.fingerprint() == 0x4af1_d6a7_a821_c795

  var players = List.filled(2, Tracker(schema, Limits { changes: 10 })), words = List<u64>()
  for at, edit player in players {
    rig = player.spawn(truck, 1)
    player.set(rig, fuel, 900 * at)
    player.set(rig, speed, -0.0)
    words.push(player.end_tick())
  }

  expect words == [0x4f7a_55ef_e5b6_c9a7, 0x1503_2976_ffbc_472d]
  expect "{investigate(players[0], players[1]).0}"
    == "The worlds split in tick 0.\n  truck 1, fuel: was 0, and became 0 here but 900 there"

  // A search's messages are compared in long_games.tests.
  var repair = players[0].repair()
  messages = exchange(players[1].offer(), edit repair).messages
  expect messages.map(message => xxh.xxh64(message)) == [
    0x3e2b_d8a2_ed70_8b9c,
    0xb2da_92d0_07f5_f6f2,
    0xa06d_3be1_7a4e_ab4e,
    0x5d54_eb88_c9d9_1a6b,
    0x2bd6_1256_84db_c1df,
  ]
}

test "a game with a starting value keeps its fingerprint and words" {
  var schema = Schema.new()
  truck = schema.kind("truck")
  fuel = schema.field<Int>(truck, "fuel", start: 900)
  expect schema.fingerprint() == 0x6d81_7ea2_7ae1_8e15

  var tracker = Tracker(schema)
  expect tracker.end_tick() == 0xdb7d_0a25_b672_a6b4
  rig = tracker.spawn(truck, 1)
  expect tracker.end_tick() == 0x796b_a05c_8c2d_37a3
  tracker.set(rig, fuel, 0)
  expect tracker.end_tick() == 0x0a1f_c3b0_a302_3578
}

// An earlier version left the starting values out of an empty world's checksum, and this is the
// fingerprint that it gave this schema. Its words never agree with ours, so if we had the same
// fingerprint, players of the two versions would connect and then see a desync in every tick.
test "a version whose words leave out the starting values has another fingerprint" {
  var schema = Schema.new()
  _ = schema.field<Int>(schema.kind("truck"), "part", start: 900)
  expect schema.fingerprint() != 0x5729_7837_dbbb_d9ea
}

test "a peer whose version hashes ids without a seed is refused, though its schema is the same" {
  var schema = Schema.new()
  (truck, trailer) = (schema.kind("truck"), schema.kind("trailer"))
  _ = (schema.field<Int>(truck, "fuel"), schema.field<F64>(truck, "speed"))
  _ = (schema.field<Int>(trailer, "mass"), schema.field<Bool>(trailer, "is_hitched"))

  // That version opened a search with this, before its first tick.
  opening = codec.from_hex("c2e79b1f994b87cb40fdff82832d03e79bd5a100410000") else panic("it's hex")
  var ours = Tracker(schema).search()
  expect ours.receive(opening) fails :different_schema

  // The seed is the only reason, since the opening has our fingerprint without it.
  expect opening.contains((schema.fingerprint() -% 0x1e63_4831_9721_520d).le_bytes())
}
