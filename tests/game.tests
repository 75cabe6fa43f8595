// A small game for the other tests to play.

import convoy { Corrections, Field, Kind, Limits, Offer, Repair, Report, Schema, Tracker }

pub data Game {
  schema: Schema,
  truck: Kind,
  trailer: Kind,
  fuel: Field<Int>,
  speed: Field<F64>,
  smoke: Field<Int>,
  mass: Field<Int>,
  is_hitched: Field<Bool>,
  wheels: Field<Int>,
  towed_by: Field<Int>,
}

pub data StartingValues {
  fuel: Int? = none,
  speed: F64? = none,
  wheels: Int? = 2,
  towed_by: Int? = none,
}

pub fn new_game(starts: StartingValues = StartingValues {}) -> Game {
  var schema = Schema.new()
  truck = schema.kind("truck")
  trailer = schema.kind("trailer")
  fuel = schema.field<Int>(truck, "fuel", starts.fuel)
  speed = schema.field<F64>(truck, "speed", starts.speed)
  smoke = schema.cosmetic_field<Int>(truck, "smoke")
  mass = schema.field<Int>(trailer, "mass")
  is_hitched = schema.field<Bool>(trailer, "is_hitched")
  wheels = schema.field<Int>(trailer, "wheels", starts.wheels)
  towed_by = schema.field<Int>(trailer, "towed_by", starts.towed_by)
  Game { schema, truck, trailer, fuel, speed, smoke, mass, is_hitched, wheels, towed_by }
}

// The same game as another build might declare it: backward, and with other cosmetic fields.
pub fn other_build(starts: StartingValues = StartingValues {}) -> Game {
  var schema = Schema.new()
  trailer = schema.kind("trailer")
  towed_by = schema.field<Int>(trailer, "towed_by", starts.towed_by)
  wheels = schema.field<Int>(trailer, "wheels", starts.wheels)
  is_hitched = schema.field<Bool>(trailer, "is_hitched")
  mass = schema.field<Int>(trailer, "mass")
  _ = schema.cosmetic_field<F32>(trailer, "dirt")
  truck = schema.kind("truck")
  smoke = schema.cosmetic_field<Int>(truck, "soot")
  speed = schema.field<F64>(truck, "speed", starts.speed)
  fuel = schema.field<Int>(truck, "fuel", starts.fuel)
  Game { schema, truck, trailer, fuel, speed, smoke, mass, is_hitched, wheels, towed_by }
}

pub fn Game.tracker(self, ticks: Size = 100, changes: Size = 1000) -> Tracker {
  Tracker(@schema, Limits { ticks, changes })
}

// There are few ids and values, so that generated moves often meet.
pub type Id = Int where 0 <= it <= 1
pub type Amount = Int where 0 <= it <= 2

pub type Move =
  | toggle_truck(Id)
  | toggle_trailer(Id)
  | fuel(Id, Amount)
  | speed(Id, Amount)
  | smoke(Id, Amount)
  | mass(Id, Amount)
  | wheels(Id, Amount)

// A move spawns the object that it needs.
pub fn Game.play(self, edit tracker: Tracker, move: Move) {
  match move {
    :toggle_truck(id) => toggle(edit tracker, @truck, id)
    :toggle_trailer(id) => toggle(edit tracker, @trailer, id)
    :fuel(id, n) => tracker.set(spawned(edit tracker, @truck, id), @fuel, n)
    :speed(id, n) => tracker.set(spawned(edit tracker, @truck, id), @speed, F64(n))
    :smoke(id, n) => if tracker.find(@truck, id) is some(truck) { tracker.set(truck, @smoke, n) }
    :mass(id, n) => tracker.set(spawned(edit tracker, @trailer, id), @mass, n)
    :wheels(id, n) => tracker.set(spawned(edit tracker, @trailer, id), @wheels, n)
  }
}

pub fn Game.play_tick(self, edit tracker: Tracker, moves: [Move]) {
  for move in moves { @play(edit tracker, move) }
  _ = tracker.end_tick()
}

pub fn end_ticks(edit tracker: Tracker, count: Size) {
  for _ in 0..count { _ = tracker.end_tick() }
}

// Runs a search between two players, and returns the report that each gets.
pub fn investigate(one: Tracker, other: Tracker) -> (Report, Report) {
  var ours = one.search(), theirs = other.search()
  var to_us = theirs.opening(), to_them = ours.opening()
  loop {
    match (ours.receive(to_us), theirs.receive(to_them)) {
      (:send(from_us), :send(from_them)) => (to_us, to_them) = (from_them, from_us)
      (:done(our_report), :done(their_report)) => return (our_report, their_report)
      else => panic("one player has finished, and left the other waiting")
    }
  }
}

// A repair's messages in the order that they were sent, and the corrections that came of them.
pub data Exchange { messages: List<List<u8>>, corrections: Corrections }

pub fn exchange(take offer: Offer, edit repair: Repair) -> Exchange {
  var messages = List.filled(1, offer.opening()), is_host_done = false
  loop {
    progress = repair.receive(messages[messages.size - 1])
    expect is_host_done == (progress is :done(_))
    request = match take progress {
      :done(corrections) => return Exchange { messages, corrections }
      :send(request) => request
    }

    reply = match take offer.receive(request) {
      :send(reply) => reply
      :send_last(reply) => {
        is_host_done = true
        reply
      }
    }

    messages.append([request, reply])
    expect messages.size < 6
  }
}

fn toggle(edit tracker: Tracker, kind: Kind, id: Int) {
  if tracker.find(kind, id) is some(object) {
    tracker.despawn(object)
  } else {
    _ = tracker.spawn(kind, id)
  }
}

fn spawned(edit tracker: Tracker, kind: Kind, id: Int) -> convoy.Object {
  tracker.find(kind, id) else tracker.spawn(kind, id)
}
