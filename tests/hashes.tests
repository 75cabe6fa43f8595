// Different worlds should get different sums. No hash can promise that, so these try the worlds
// that a weak one would confuse.

import random
import splitmix
import xxh
import ./game { investigate }
import ./models/differences_and_corrections { Key }
import ./wide_game { WidePlayer, any_bits, random_players }

// Each plate is given by its object's key.
fn checksum_of(take player: WidePlayer, plates: [(Key, u64)]) -> u64 {
  for (key, plate) in plates { player.set(key, 2, plate) }
  player.tracker.checksum()
}

// A weak hash would let one of these bits cancel another, or drop it.
test "flipping any one or two bits of large values gives a new sum" {
  set_time_limit(120s)
  var rng = random.new(each(1, 2)), player = WidePlayer.new(), bits = List<(Key, Size, u64)>()
  id = each(0, Int.max_value())
  keys: [Key; 3] = [(0, id), (1, id), (1, id ^ Int.min_value())]
  for key in keys {
    for field in 1..=2 {
      player.set(key, field, splitmix.mix(u64(rng.below(1 << 50))))
      for bit in 0..64 { bits.push((key, field, u64(1) << bit)) }
    }
  }

  var sums = Set.of([player.tracker.checksum()])
  for at, first in bits {
    flip(edit player, first)
    sums.add(player.tracker.checksum())
    for second in bits[..at] {
      flip(edit player, second)
      sums.add(player.tracker.checksum())
      flip(edit player, second)
    }

    flip(edit player, first)
  }

  expect sums.size == 1 + bits.size * (bits.size + 1) / 2
}

fn flip(edit player: WidePlayer, bit: (Key, Size, u64)) {
  (key, field, mask) = bit
  player.set(key, field, player.world[key][field] ^ mask)
}

test "two objects that swap any two values change the sum" (ids: (Int, Int), a: u64, b: u64) {
  keys: [Key; 2] = [(0, ids.0), (each(0, 1), ids.1)]
  if keys[0] == keys[1] or a == b { return }
  expect checksum_of(WidePlayer.new(), [(keys[0], a), (keys[1], b)])
    != checksum_of(WidePlayer.new(), [(keys[0], b), (keys[1], a)])
}

test "every bit of an id counts" (id: Int, plate: u64) {
  var player = WidePlayer.new(), sums = Set<u64>()
  for other in [id] + List.filled_by(64, bit => id ^ Int.wrap(u64(1) << bit)) {
    player.set((0, other), 2, plate)
    sums.add(player.tracker.checksum())
    player.toggle((0, other))
  }

  expect sums.size == 65
}

test "two players' sums are equal just when their worlds are, for any values" (seed: u64) {
  var rng = random.new(seed), players = random_players(edit rng)
  ids = List.filled_by(3, _ => Int.wrap(any_bits(edit rng)))
  for _ in 0..40 {
    // The second player catches up after each move.
    moves = random.new(u64(rng.below(1 << 50)))
    for at in 0..2 {
      players[at].move_at_random(ids, moves, 1)
      expect (players[0].tracker.checksum() == players[1].tracker.checksum())
        == (players[0].world == players[1].world)
    }
  }
}

test "a split between values that are SplitMix64 hashes of ids is noticed and traced" {
  var players = [WidePlayer.new(), WidePlayer.new()]
  for at, edit player in players {
    for id in 1..=2 { player.set((1, id), 2, splitmix.mix(u64(1 + at))) }
    _ = player.tracker.end_tick()
  }

  // From here on, the players agree on truck 1.
  players[0].set((1, 1), 2, splitmix.mix(2))
  for edit player in players { _ = player.tracker.end_tick() }

  values = "became 0x5692161d100b05e5 here but 0xdbd238973a2b148a there"
  expect "{investigate(players[0].tracker, players[1].tracker).0}".lines() == [
    "The worlds split in tick 0.",
    "  truck 1, plate: was 0x0000000000000000, and {values}",
    "  truck 2, plate: was 0x0000000000000000, and {values}",
  ]
}

// The words that a game might make from an id, to refer to an object or to seed its dice.
fn usual_hashes(id: Int) -> [u64; 10] {
  word = u64.wrap(id)
  var rng = random.new(id)
  [
    word,
    word *% splitmix.increment,
    splitmix.mix(word),
    splitmix.mix(word ^ 1),
    splitmix.mix(word ^ splitmix.increment),
    splitmix.mix(word +% splitmix.increment),
    splitmix.mix(splitmix.mix(word)),
    rng.next(),
    xxh.xxh64(word.le_bytes()),
    xxh.xxh64("truck {id}"),
  ]
}

test "all the ways for four trucks to refer to each other have different sums, by any usual hash" {
  (first, method) = (each(0, 1, -2, 1 << 40), each(0..usual_hashes(0).size))
  ids = List.filled_by(4, n => first + n)
  plates = Set.of([u64(0)] + ids.map(id => usual_hashes(id)[method])).keys()
  world_count = plates.size.pow(ids.size)
  var player = WidePlayer.new(), sums = Set<u64>()
  for world in 0..world_count {
    for n, id in ids {
      player.set((1, id), 2, plates[world / plates.size.pow(n) % plates.size])
    }

    sums.add(player.tracker.checksum())
  }

  expect sums.size == world_count
}
