// Plays worlds of up to a million trucks, with one wrong bit, and checks that it's traced and
// repaired. It also prints how long each part took, so it's the benchmark.

import convoy { Correction, Field, Limits, Object, Progress, Report, Schema, Tracker }

const field_count = 8

data WrongAnswer { what: Text }

type Player { tracker: Tracker, fields: List<Field<Int>>, trucks: List<Object> }

fn Player.new(truck_count: Size, limits: Limits) -> Player {
  var schema = Schema.new(), fields = List<Field<Int>>(), trucks = List<Object>()
  truck = schema.kind("truck")
  for n in 0..field_count { fields.push(schema.field<Int>(truck, "field_{n}")) }
  var tracker = Tracker(schema, limits)
  for id in 0..truck_count { trucks.push(tracker.spawn(truck, id)) }
  tracker.restart(0)
  Player { tracker, fields, trucks }
}

fn Player.change_every_field(edit self, error: Int = 0) {
  value = 2 * (@tracker.tick() + 1) + error
  for truck in @trucks {
    for field in @fields { @tracker.set(truck, field, value) }
  }
}

fn reply_in(progress: Progress) -> List<u8> {
  :send(reply) = progress else fail WrongAnswer { what: "the search ended early" }
  reply
}

fn investigate(one: Tracker, other: Tracker) -> Report {
  start = Clock.monotonic()
  var ours = one.search(), theirs = other.search()
  var to_us = theirs.opening(), to_them = ours.opening(), sent = to_us.size
  for _ in 0..2 {
    (to_us, to_them) = (reply_in(theirs.receive(to_them)), reply_in(ours.receive(to_us)))
    sent += to_us.size
  }

  :done(report) = ours.receive(to_us) else fail WrongAnswer { what: "the search didn't end" }
  each_player = (Clock.monotonic() - start) / 2
  Console.print(
    "  a search: {(1e3 * each_player.float_seconds()).to_fixed(1)} ms a player, and {sent.with_commas()} bytes each way"
  )
  report
}

// Makes a correction to a world that has no truck to spare.
fn Player.correct(edit self, correction: Correction) {
  :set(change) = correction.action else {
    @trucks.push(@tracker.spawn(correction.kind, correction.id))
    return
  }

  for field in @fields {
    if change.host_value(field) is some(value) {
      @tracker.set(@trucks[correction.id], field, value)
    }
  }
}

// Returns the corrections, and the bytes that were sent in all.
fn Player.repair_from(edit self, host: Tracker) -> (List<Correction>, Int) {
  start = Clock.monotonic()
  var offer = host.offer()
  offered = Clock.monotonic()
  var repair = @tracker.repair(), message = offer.opening(), sent = 0
  loop {
    sent += message.size
    match take repair.receive(message) {
      :send(request) => {
        sent += request.size
        message = match take offer.receive(request) {
          :send(reply) | :send_last(reply) => reply
        }
      }
      :done(corrections) => {
        times = [offered, Clock.monotonic()].map(end => 1e3 * (end - start).float_seconds())
        Console.print(
          "  a repair: {times[0].to_fixed(1)} ms to offer, and {times[1].to_fixed(1)} ms and"
            + " {sent.with_commas()} bytes in all"
        )

        for correction in corrections.list { @correct(correction) }
        @tracker.finish_repair(edit repair)
        return (take corrections.list, sent)
      }
    }
  }
}

fn run(truck_count: Size, ticks: Size, limits: Limits) {
  Console.print(
    "{truck_count.with_commas()} trucks, whose {field_count} fields change in each tick"
  )
  var one = Player(truck_count, limits), other = Player(truck_count, limits)
  start = Clock.monotonic()
  for _ in 0..ticks {
    one.change_every_field()
    other.change_every_field()
    if one.tracker.end_tick() != other.tracker.end_tick() { fail WrongAnswer { what: "a word" } }
  }

  seconds = (Clock.monotonic() - start).float_seconds()
  each_change = 1e9 * seconds / F64(2 * ticks * truck_count * field_count)
  Console.print("  a change: {each_change.to_fixed(1)} ns")

  one.change_every_field()
  other.change_every_field()
  last = truck_count - 1
  value = 2 * (ticks + 1)
  other.tracker.set(other.trucks[last], other.fields[3], value + 1)
  _ = other.tracker.end_tick()
  if one.tracker.end_tick() != one.tracker.checksum_from_scratch() {
    fail WrongAnswer { what: "the running checksum" }
  }

  report = "{investigate(one.tracker, other.tracker)}"
  expected = "The worlds split in tick {ticks}.\n  truck {last}, field_3: was {value - 2}, and"
    + " became {value} here but {value + 1} there"
  if report != expected { fail WrongAnswer { what: report } }
  if other.repair_from(one.tracker).0.size != 1 { fail WrongAnswer { what: "the corrections" } }
}

// This is the worst case for a search, since no group can be left out.
fn run_with_every_field_wrong(truck_count: Size) {
  Console.print("{truck_count.with_commas()} trucks, whose fields all differ")
  var one = Player(truck_count, Limits {}), other = Player(truck_count, Limits {})
  one.change_every_field()
  other.change_every_field(error: 1)
  _ = (one.tracker.end_tick(), other.tracker.end_tick())
  report = investigate(one.tracker, other.tracker)
  if not (report is :diverged(0, found) and found.size == truck_count * field_count) {
    fail WrongAnswer { what: "the number of differences" }
  }
}

// The history is far smaller than the world.
fn run_at_rest(truck_count: Size) {
  Console.print("{truck_count.with_commas()} trucks, of which one moves")
  var players = List.filled_by(2, _ => Player(truck_count, Limits { changes: 1000 }))
  for at, edit player in players {
    player.tracker.set(player.trucks[5], player.fields[0], 1 + at)
    _ = player.tracker.end_tick()
  }

  report = "{investigate(players[0].tracker, players[1].tracker)}"
  if report
      != "The worlds split in tick 0.\n  truck 5, field_0: was 0, and became 1 here but 2 there" {
    fail WrongAnswer { what: report }
  }
}

// These are the limits that README.md works out for this world, and a delay of one tick.
fn run_with_a_late_search() {
  Console.print("100,000 trucks, and a search that starts a tick after the split")
  var players = List.filled_by(2, _ => Player(100_000, Limits { ticks: 3, changes: 2_400_000 }))
  for at, edit player in players {
    player.change_every_field()
    player.tracker.set(player.trucks[5], player.fields[0], 2 + at)
    _ = player.tracker.end_tick()
    player.change_every_field()
    _ = player.tracker.end_tick()
  }

  report = "{investigate(players[0].tracker, players[1].tracker)}"
  if report
      != "The worlds split in tick 0.\n  truck 5, field_0: was 0, and became 2 here but 3 there" {
    fail WrongAnswer { what: report }
  }
}

// A search can't find this field, but a repair does.
fn run_with_an_old_split() {
  Console.print("100,000 trucks, of which one went astray 1,000 ticks ago")
  var host = Player(100_000, Limits {}), guest = Player(100_000, Limits {})
  host.change_every_field()
  guest.change_every_field()
  guest.tracker.set(guest.trucks[54_321], guest.fields[6], 3)
  for _ in 0..1000 { _ = (host.tracker.end_tick(), guest.tracker.end_tick()) }

  var search = guest.tracker.search()
  if search.receive(host.tracker.search().opening()) is not :done(:predates_history(400)) {
    fail WrongAnswer { what: "the search" }
  }

  (list, sent) = guest.repair_from(host.tracker)
  if list.map(correction => "{correction}") != ["truck 54321, field_6: set from 3 to 2"] {
    fail WrongAnswer { what: "the corrections" }
  }

  if sent >= 50_000 { fail WrongAnswer { what: "the size of the messages" } }
}

// This is the worst case for a repair, since every object is sent.
fn run_with_a_late_joiner(truck_count: Size) {
  Console.print("{truck_count.with_commas()} trucks, and a player who has none")
  var host = Player(truck_count, Limits {}), guest = Player(0, Limits {})
  host.change_every_field()
  _ = host.tracker.end_tick()
  if guest.repair_from(host.tracker).0.size != truck_count * (1 + field_count) {
    fail WrongAnswer { what: "the number of corrections" }
  }

  if host.tracker.end_tick() != guest.tracker.end_tick() { fail WrongAnswer { what: "a word" } }
}

fn main() {
  run(1000, ticks: 2000, limits: Limits {})
  run(100_000, ticks: 20, limits: Limits {})
  run(1_000_000, ticks: 2, limits: Limits { changes: 8_000_001 })
  run_with_every_field_wrong(100_000)
  run_at_rest(1_000_000)
  run_with_a_late_search()
  run_with_an_old_split()
  run_with_a_late_joiner(100_000)
}
