// Two players drive the same convoy over a slow link. The game has a bug: a truck's drag depends on
// how far away it's drawn, which differs between players. They notice, trace it, and repair
// one player's world from the other's.

import convoy {
  Correction, Field, Kind, Object, Offer, Repair, RepairError, Schema, Search, Tracker,
  TrackerError,
}

const latency_in_ticks = 6
const truck_count = 4

// The package has no time limit, so the game decides how long to wait for a peer's next message.
const patience_in_ticks = 300

// Nor does it know the game's clock. A peer's tick may be this far ahead of that, and no more.
const max_lead_in_ticks = 300

data Fields {
  truck: Kind,
  position: Field<F64>,
  speed: Field<F64>,
  smoke: Field<Int>,
  trailer: Kind,
  hitched_to: Field<Int>,
  cargo: Kind,
  kilograms: Field<Int>,
}

fn declare(edit schema: Schema) -> Fields {
  truck = schema.kind("truck")
  trailer = schema.kind("trailer")
  cargo = schema.kind("cargo")
  Fields {
    truck,
    position: schema.field<F64>(truck, "position"),
    speed: schema.field<F64>(truck, "speed"),
    smoke: schema.cosmetic_field<Int>(truck, "smoke"),
    trailer,
    hitched_to: schema.field<Int>(trailer, "hitched_to"),
    cargo,
    kilograms: schema.field<Int>(cargo, "kilograms"),
  }
}

data Truck { object: Object, position: F64 = 0.0, speed: F64 = 0.0 }

// What goes over the game's own link, which should be reliable and keep its order. A word comes
// with its tick, since a repair takes the guest to another one.
type Packet = word(Int, u64) | search(List<u8>) | to_guest(List<u8>) | to_host(List<u8>)

type Player {
  name: Text,
  draw_distance: F64,
  fields: Fields,
  tracker: Tracker,
  trucks: Map<Int, Truck>,

  // The peer's words that haven't been checked yet, each with its tick.
  words: List<(Int, u64)> = [],
  search: Search? = none,
  // Words go on differing after a split, so there's only one search until they agree again.
  has_searched: Bool = false,
  // The clock's tick when the search began, or last accepted a message.
  search_moved_at: Int = 0,

  // After a report, it's the host's world that both go on with.
  is_host: Bool,
  is_offer_due: Bool = false,
  offer: Offer? = none,
  repair: Repair? = none,
  // The same for the host's offer, or the guest's repair.
  repair_moved_at: Int = 0,
  outbox: List<Packet> = [],
}

fn Player.new(name: Text, draw_distance: F64, is_host: Bool = false) -> Player {
  var schema = Schema.new()
  fields = declare(edit schema)
  var tracker = Tracker(schema), trucks = Map<Int, Truck>()
  for id in 1..=truck_count {
    trucks[id] = Truck { object: tracker.spawn(fields.truck, id) }
    tracker.set(tracker.spawn(fields.trailer, id), fields.hitched_to, id)
    tracker.set(tracker.spawn(fields.cargo, id), fields.kilograms, 8000)
  }

  Player { name, draw_distance, fields, tracker, trucks, is_host }
}

// Plays up to the game's clock. That's one tick, unless a repair has left us behind.
fn Player.take_turn(edit self, now: Int) {
  @give_up_if_stalled(now)

  // The guest holds still, since its corrections will be for the world that it started from.
  if @repair is not none { return }

  while @tracker.tick() <= now { @drive() }
  if @is_offer_due { @start_offer(now) }
  @check_words(now)
}

fn Player.give_up_if_stalled(edit self, now: Int) {
  if @search is not none and now - @search_moved_at >= patience_in_ticks {
    @search = none
    @give_up("search", since: @search_moved_at, now)
  }

  if now - @repair_moved_at >= patience_in_ticks {
    if @offer.take() is not none { @give_up("offer", since: @repair_moved_at, now) }
    if @repair.take() is not none { @give_up("repair", since: @repair_moved_at, now) }
  }
}

// If the worlds are still apart, the next word starts a new search.
fn Player.give_up(edit self, what: Str, since: Int, now: Int) {
  @say("the {what} was given up, with no progress from tick {since} to tick {now}.")
  @has_searched = false
}

fn Player.drive(edit self) {
  tick = @tracker.tick()
  for _, edit truck in @trucks {
    is_drawn = truck.position < @draw_distance
    truck.position += truck.speed / 60.0
    truck.speed += 0.25 + F64(truck.object.id) / 16.0

    // Here's the bug. These two are the same on paper, but are rounded differently.
    truck.speed = if is_drawn { truck.speed - truck.speed / 50.0 } else { truck.speed * 0.98 }

    @tracker.set(truck.object, @fields.position, truck.position)
    @tracker.set(truck.object, @fields.speed, truck.speed)

    // The smoke differs from the first tick on, and that's harmless.
    @tracker.set(truck.object, @fields.smoke, @name.size * tick)
  }

  @outbox.push(:word(tick, @tracker.end_tick()))
}

// A word can come before our own tick has ended, so it waits until then. It mustn't hold up the
// others, since its tick may be wrong.
fn Player.check_words(edit self, now: Int) {
  for (tick, word) in @words.take() {
    match @tracker.check(tick, word) {
      :not_ended_yet => @words.push((tick, word))
      :agrees => @has_searched = false
      :not_retained => Console.print("{@name}: the word for tick {tick} came too late.")
      :differs => if @search is none and not @has_searched {
        @say("a word doesn't match.")
        @start_search(now)
      }
    }
  }
}

fn Player.start_search(edit self, now: Int) {
  search = @tracker.search()
  @outbox.push(:search(search.opening()))
  @search = search
  @search_moved_at = now
  @has_searched = true
}

// This has to be between ticks.
fn Player.start_offer(edit self, now: Int) {
  @is_offer_due = false
  offer = @tracker.offer() catch problem { return @say("{problem}.") }
  @outbox.push(:to_guest(offer.opening()))
  @offer = offer
  @repair_moved_at = now
  @forget_old_world()
}

fn Player.receive(edit self, packet: Packet, now: Int) {
  // Nothing that a peer sends ends the game.
  claim succeeds

  // A peer who has given up sends a new opening, which tends to come in the very tick that our own
  // time runs out. The old search would refuse it, and each would go on missing the other's.
  @give_up_if_stalled(now)

  if packet is :word(tick, _) and is_far_off(tick, now) { return @turn_down("word", tick, now) }

  // From its first answer until it has finished, the guest sends only the repair's messages. So
  // whatever else comes while the offer is open was already on its way, and would be a false alarm.
  if @offer is not none and packet is :word(_, _) | :search(_) { return }

  // A message that's refused leaves its search or its repair as it was.
  match packet {
    :word(tick, word) => @words.push((tick, word))
    :search(message) => @receive_search(message, now) catch problem { @say("{problem}.") }
    :to_host(message) => @receive_as_host(message, now) catch problem { @say("{problem}.") }
    :to_guest(message) => @receive_as_guest(message, now) catch problem { @say("{problem}.") }
  }
}

fn is_far_off(tick: Int, now: Int) -> Bool { tick > now + max_lead_in_ticks }

fn Player.turn_down(self, what: Str, tick: Int, now: Int) {
  @say("the {what} for tick {tick} was turned down, with the clock at tick {now}.")
}

fn Player.receive_search(edit self, message: [u8], now: Int) {
  // The peer may have noticed first.
  if @search is none { @start_search(now) }
  edit search = @search else panic("it has just been started")
  match search.receive(message) {
    :send(reply) => @outbox.push(:search(reply))
    :done(report) => {
      @say("{report}")

      // The search is dropped, since another desync needs a new one.
      @search = none
      @is_offer_due = @is_host
    }
  }

  @search_moved_at = now
}

fn Player.receive_as_host(edit self, message: [u8], now: Int) {
  edit offer = @offer else fail RepairError.out_of_turn
  match offer.receive(message) {
    :send(reply) => @outbox.push(:to_guest(reply))
    :send_last(reply) => {
      @outbox.push(:to_guest(reply))
      @offer = none
    }
  }

  @repair_moved_at = now
}

fn Player.receive_as_guest(edit self, message: [u8], now: Int) {
  if @is_host { fail RepairError.out_of_turn }
  edit repair = @repair else return @start_repair(message, now)
  match repair.receive(message) {
    :send(reply) => @outbox.push(:to_host(reply))
    :done(corrections) => {
      var ending = @repair.take() else panic("it has just been used")

      // The guest would have to wait for the clock to reach the offer's tick.
      if is_far_off(corrections.tick, now) { return @turn_down("offer", corrections.tick, now) }

      @say("{corrections}")
      for correction in corrections.list { @correct(correction) }
      @tracker.finish_repair(edit ending)
    }
  }

  @repair_moved_at = now
}

// The guest only stops playing for an offer that it accepts.
fn Player.start_repair(edit self, opening: [u8], now: Int) {
  var repair = @tracker.repair()
  :send(reply) = repair.receive(opening) else panic("an opening is always answered")
  @outbox.push(:to_host(reply))
  @repair = repair
  @repair_moved_at = now
  @forget_old_world()
}

// As a repair begins, the waiting words and any open search are about the world that it replaces.
// The host's later words are kept, and are checked as the guest replays their ticks.
fn Player.forget_old_world(edit self) {
  @words.clear()
  @search = none
  @has_searched = false
}

// Changes our own world, and reports the change as usual. Trailers and cargo have no state in this
// game but what the tracker holds.
fn Player.correct(edit self, correction: Correction) {
  (id, is_truck) = (correction.id, correction.kind == @fields.truck)
  if correction.action is :spawn {
    spawned = @tracker.spawn(correction.kind, id)
    if is_truck { @trucks[id] = Truck { object: spawned } }
    return
  }

  object = @tracker.find(correction.kind, id) else fail TrackerError.not_spawned(id)
  :set(change) = correction.action else {
    if is_truck { @trucks.swap_remove(id) }
    return @tracker.despawn(object)
  }

  if change.host_value(@fields.position) is some(position) {
    @trucks[id].position = position
    @tracker.set(object, @fields.position, position)
  } else if change.host_value(@fields.speed) is some(speed) {
    @trucks[id].speed = speed
    @tracker.set(object, @fields.speed, speed)
  } else if change.host_value(@fields.hitched_to) is some(truck) {
    @tracker.set(object, @fields.hitched_to, truck)
  } else if change.host_value(@fields.kilograms) is some(kilograms) {
    @tracker.set(object, @fields.kilograms, kilograms)
  }
}

fn Player.say(self, news: Str) { Console.print("{@name}, in tick {@tracker.tick()}: {news}") }

fn main() {
  var players = [
    Player("Ada", draw_distance: 500.0, is_host: true),
    Player("Bruno", draw_distance: 100.0),
  ]

  // The packets on their way to each player, with the tick that they arrive in.
  var links = [Deque<(Int, Packet)>(), Deque<(Int, Packet)>()]
  for now in 0..600 {
    for at, edit player in players {
      while links[at].first() is some((arrival, packet)) and arrival <= now {
        player.receive(packet, now)
        links[at].pop_front()
      }

      // A repair doesn't mend the bug, so the guest works around it by drawing as far as the host.
      if player.repair is not none { player.draw_distance = 500.0 }

      player.take_turn(now)
      for packet in player.outbox { links[1 - at].push_back((now + latency_in_ticks, packet)) }
      player.outbox.clear()
    }
  }

  for player in players {
    player.say("the checksum is {player.tracker.checksum().hex(16)}.")
  }
}
