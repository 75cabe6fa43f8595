// A repair's corrections, compared with the model's.

import convoy { Correction }
import random
import ./game { exchange }
import ./models/differences_and_corrections { Key, expected_corrections }
import ./wide_game { WidePlayer, any_bits, bits_of, random_players }

// Makes a correction as a game would, without its names, and returns its line.
fn correct(edit guest: WidePlayer, correction: Correction) -> Text {
  kind =
    guest.kinds.find_where(fields => fields.kind == correction.kind) else panic("it was declared")
  key: Key = (kind, correction.id)
  expect guest.world.has(key) == (correction.action is not :spawn)
  :set(change) = correction.action else {
    guest.toggle(key)
    return "{correction}"
  }

  fields = copy guest.kinds[kind]
  values = [
    change.host_value(fields.brake).map(flag => u64(Int(flag))),
    change.host_value(fields.fuel).map(n => u64.wrap(n)),
    change.host_value(fields.plate),
    change.host_value(fields.speed).map(x => u64(x.bits())),
    change.host_value(fields.x).map(x => x.bits()),
  ]

  expect values.count(value => value is not none) == 1
  for field, value in values {
    if value is some(bits) { guest.set(key, field, bits) }
  }

  "{correction.kind_name} {key.1}, {change.name}: {[change.own, change.host].map(bits_of)}"
}

// Three times over, two players make some moves alike and some of their own, and one is repaired.
fn check_repairs(seed: u64, id_count: Size, move_count: Size) {
  var rng = random.new(seed), players = random_players(edit rng)
  ids = List.filled_by(id_count, _ => Int.wrap(any_bits(edit rng)))
  for round in 0..3 {
    for edit player in players {
      player.move_at_random(ids, random.new(seed +% u64(round)), move_count)
      strays = rng.below(1 + move_count / 8.pow(rng.below(3)))
      player.move_at_random(ids, random.new(u64(rng.below(1 << 50))), strays)
      for _ in 0..1 + rng.below(3) { _ = player.tracker.end_tick() }
    }

    at = rng.below(2)
    host = copy players[1 - at]
    edit guest = players[at]
    expected = expected_corrections(guest.starts, guest.world, host.world)
    var repair = guest.tracker.repair()
    list = exchange(host.tracker.offer(), edit repair).corrections.list
    expect list.map(correction => correct(edit guest, correction)) == expected

    guest.tracker.finish_repair(edit repair)
    expect guest.world == host.world and guest.tracker.tick() == host.tracker.tick()
  }
}

test "a repair has exactly the corrections that are needed, of every type" (seed: u64) {
  set_time_limit(120s)
  check_repairs(seed, id_count: 1 + Int(seed % 40), move_count: 60)
}

test "so does one of a world whose objects share subgroups" {
  set_time_limit(120s)
  check_repairs(each(1, 2, 3), id_count: 3000, move_count: 3000)
}
