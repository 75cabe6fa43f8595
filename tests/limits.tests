// README.md's rule for choosing the history's limits.

import convoy { Field, Limits, Object, Report, Schema, Tracker }
import ./game { investigate }

fn limits_for(changes_in_a_tick: Size, delay: Size) -> Limits {
  Limits { ticks: delay + 2, changes: (delay + 2) * changes_in_a_tick }
}

// One player's trucks, which each have three fields.
type Fleet { tracker: Tracker, fields: List<Field<Int>>, trucks: List<Object> }

fn Fleet.new(truck_count: Size, limits: Limits) -> Fleet {
  var schema = Schema.new()
  truck = schema.kind("truck")
  fields = List.filled_by(3, n => schema.field<Int>(truck, "field_{n}"))
  var tracker = Tracker(schema, limits)
  trucks = List.filled_by(truck_count, id => tracker.spawn(truck, id))
  Fleet { tracker, fields, trucks }
}

fn Fleet.change_every_field(edit self, is_astray: Bool = false) {
  for truck in @trucks {
    for at, field in @fields {
      is_wrong = is_astray and truck.id == 0 and at == 1
      @tracker.set(truck, field, if is_wrong { -1 } else { @tracker.tick() + 1 })
    }
  }
}

// One field goes astray in tick 3. The search starts as that tick plus the delay ends, or else just
// before the next one does.
fn report_after(
  delay: Size,
  truck_count: Size,
  limits: Limits,
  is_mid_tick: Bool = false,
) -> Report {
  var players = List.filled(2, Fleet(truck_count, limits))
  for at, edit player in players {
    for tick in 0..=3 + delay {
      player.change_every_field(is_astray: at == 1 and tick == 3)
      _ = player.tracker.end_tick()
    }

    if is_mid_tick { player.change_every_field() }
  }

  investigate(players[0].tracker, players[1].tracker).0
}

const traced =
  "The worlds split in tick 3.\n  truck 0, field_1: was 3, and became 4 here but -1 there"

test "at 15,000 changes a tick, the default limits allow a delay of 68 ticks, and the rule's 69" {
  set_time_limit(120s)
  expect "{report_after(68, 5000, Limits {})}" == traced
  expect report_after(69, 5000, Limits {}) == :changes_lost(3)

  limits = limits_for(15_000, delay: 69)
  expect limits == Limits { ticks: 71, changes: 1_065_000 }
  expect "{report_after(69, 5000, limits)}" == traced
}

type Delay = Int where 0 <= it <= 20
type TruckCount = Int where 1 <= it <= 200

test "the rule's limits are enough for any game and delay, even partway through a tick" (
  delay: Delay,
  truck_count: TruckCount,
  is_mid_tick: Bool,
) {
  limits = limits_for(3 * truck_count, delay)
  expect "{report_after(delay, truck_count, limits, is_mid_tick)}" == traced
}
