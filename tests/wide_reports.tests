// The differences in a report, compared with the model's.

import convoy { Difference }
import random
import ./game { investigate }
import ./models/differences_and_corrections { World, expected_differences }
import ./wide_game { any_bits, bits_of, random_players }

fn line_of(difference: Difference) -> Text {
  :field(field) = difference.detail else return "{difference}"
  values = [field.before, field.here, field.there].map(bits_of)
  "{difference.kind} {difference.id}, {field.name}: {values}"
}

// Two players share five ticks, and each makes some moves of their own during the third.
fn check_split(seed: u64, id_count: Size, move_count: Size) {
  var rng = random.new(seed)
  ids = List.filled_by(id_count, _ => Int.wrap(any_bits(edit rng)))
  var players = random_players(edit rng), before = World(), after = List<World>()
  for tick in 0..5 {
    if tick == 2 { before = players[0].world }
    for edit player in players {
      player.move_at_random(ids, random.new(seed +% u64(tick)), move_count)
      if tick == 2 {
        strays = rng.below(1 + move_count / 8)
        player.move_at_random(ids, random.new(u64(rng.below(1 << 50))), strays)
        player.move_at_random(ids, random.new(~seed), move_count / 8)
        after.push(player.world)
      }

      _ = player.tracker.end_tick()
    }
  }

  reports = investigate(players[0].tracker, players[1].tracker)
  for at, report in [reports.0, reports.1] {
    if after[0] == after[1] {
      expect report == :no_difference(0, 4)
      continue
    }

    :diverged(2, differences) = report else panic("the report is: {report}")
    expect differences.map(line_of)
      == expected_differences(players[0].starts, before, after[at], after[1 - at])
  }
}

test "a report has exactly the fields that differ, of every type" (seed: u64) {
  check_split(seed, id_count: 1 + Int(seed % 40), move_count: 60)
}

test "so does one about a world that fills several blocks" {
  set_time_limit(120s)
  check_split(each(1, 2, 3), id_count: 3000, move_count: 3000)
}
