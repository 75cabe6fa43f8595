// Makes every call in README.md, with every type of field. A generic function's claims are proved
// again for each type that a game gives it. release.sh releases this as a game of its own.

import convoy { Corrections, Field, Kind, Limits, Readable, Schema, Tick, Tracker, Value }

type Gear = reverse_gear | neutral | forward

Gear is Value {
  format = :int
  fn to_word(self) -> u64 { u64(Int(self)) }
}

Gear is Readable {
  fn from_word(word: u64) -> Gear? { try Gear.all.get(try Int.of(word)) }
}

fn trace_split(one: Tracker, other: Tracker) {
  var ours = one.search(), theirs = other.search()
  var to_us = theirs.opening(), to_them = ours.opening()
  loop {
    match ours.receive(to_us) {
      :done(report) => return Console.print("{report}")
      :send(message) => {
        if theirs.receive(to_them) is :send(reply) { to_us = reply }
        to_them = message
      }
    }
  }
}

fn correct<T: Readable>(edit guest: Tracker, corrections: Corrections, field: Field<T>) {
  for correction in corrections.list {
    object = guest.find(correction.kind, correction.id) else panic("no object is spawned")
    :set(change) = correction.action else panic("no object is despawned")
    if change.is_for(field) and change.own_value(field) is not none {
      guest.set(object, field, change.host_value(field) else panic("both have the same types"))
    }
  }
}

// The host sets a field that the guest leaves at its starting value.
fn split_and_repair<T: Readable + Copy>(start: T, value: T) {
  var schema = Schema.new()
  truck = schema.kind("truck")
  (field, smoke) = (schema.field<T>(truck, "part", start), schema.cosmetic_field<T>(truck, "smoke"))
  Console.print(schema.fingerprint().hex(16))

  var host = Tracker(schema), guest = Tracker(schema, Limits { ticks: 10, changes: 100 })
  host.set(host.spawn(truck, 1), field, value)
  guest.set(guest.spawn(truck, 1), smoke, value)
  guest.despawn(guest.spawn(truck, 2))
  _ = guest.end_tick()
  if guest.check(0, host.end_tick()) == :differs { trace_split(guest, host) }

  var offer = host.offer(), repair = guest.repair(), to_guest = offer.opening()
  loop {
    match repair.receive(to_guest) {
      :send(to_host) => match offer.receive(to_host) {
        :send(reply) | :send_last(reply) => to_guest = reply
      }
      :done(corrections) => {
        correct(edit guest, corrections, field)
        guest.finish_repair(edit repair)
        guest.restart(Tick.of(host.tick()) else panic("only one tick has been played"))
        return Console.print("{corrections}\n{guest.checksum() == host.checksum_from_scratch()}")
      }
    }
  }
}

fn main() {
  split_and_repair<Int>(900, -1)
  split_and_repair<Bool>(true, false)
  split_and_repair<F32>(0.5, -0.0)
  split_and_repair<F64>(0.0, 1.5)
  split_and_repair<u64>(7, u64.max_value())
  split_and_repair<Gear>(:neutral, :forward)
}
