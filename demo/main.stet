// Two players drive the same convoy over a slow link. The game has a bug: a truck's drag depends on
// how far away it's drawn, which differs between players. They notice, and trace it.

import convoy { Field, Kind, Object, Schema, Search, Tracker }

const latency_in_ticks = 6
const truck_count = 4

data Fields {
  truck: Kind,
  position: Field<F64>,
  speed: Field<F64>,
  smoke: Field<Int>,
  trailer: Kind,
  hitched_to: Field<Int>,
  cargo: Kind,
  kilograms: Field<Int>,
}

fn declare(edit schema: Schema) -> Fields {
  truck = schema.kind("truck")
  trailer = schema.kind("trailer")
  cargo = schema.kind("cargo")
  Fields {
    truck,
    position: schema.field<F64>(truck, "position"),
    speed: schema.field<F64>(truck, "speed"),
    smoke: schema.cosmetic_field<Int>(truck, "smoke"),
    trailer,
    hitched_to: schema.field<Int>(trailer, "hitched_to"),
    cargo,
    kilograms: schema.field<Int>(cargo, "kilograms"),
  }
}

data Truck { object: Object, position: F64 = 0.0, speed: F64 = 0.0 }

// What goes over the game's own link, which is reliable and keeps its order.
type Packet = word(u64) | search(List<u8>)

type Player {
  name: Text,
  draw_distance: F64,
  fields: Fields,
  tracker: Tracker,
  trucks: List<Truck>,

  // The peer's words that haven't been checked yet, and the tick of the first of them.
  words: Deque<u64> = Deque(),
  next_to_check: Int = 0,
  search: Search? = none,
  // Words go on differing after a split, so there's only one search until they agree again.
  has_searched: Bool = false,
  outbox: List<Packet> = [],
}

fn Player.new(name: Text, draw_distance: F64) -> Player {
  var schema = Schema.new()
  fields = declare(edit schema)
  var tracker = Tracker(schema), trucks = List<Truck>()
  for id in 1..=truck_count {
    trucks.push(Truck { object: tracker.spawn(fields.truck, id) })
    tracker.set(tracker.spawn(fields.trailer, id), fields.hitched_to, id)
    tracker.set(tracker.spawn(fields.cargo, id), fields.kilograms, 8000)
  }

  Player { name, draw_distance, fields, tracker, trucks }
}

fn Player.drive(edit self) {
  for edit truck in @trucks {
    is_drawn = truck.position < @draw_distance
    truck.position += truck.speed / 60.0
    truck.speed += 0.25 + F64(truck.object.id) / 16.0

    // Here's the bug. These two are the same on paper, but are rounded differently.
    truck.speed = if is_drawn { truck.speed - truck.speed / 50.0 } else { truck.speed * 0.98 }

    @tracker.set(truck.object, @fields.position, truck.position)
    @tracker.set(truck.object, @fields.speed, truck.speed)

    // The smoke differs from the first tick on, and that's harmless.
    @tracker.set(truck.object, @fields.smoke, @name.size * @tracker.tick())
  }

  @outbox.push(:word(@tracker.end_tick()))
}

// A word can come before our own tick has ended, so it waits until then.
fn Player.check_words(edit self) {
  while @words.first() is some(word) {
    match @tracker.check(@next_to_check, word) {
      :not_ended_yet => return
      :agrees => @has_searched = false
      :not_retained => Console.print("{@name}: the word for tick {@next_to_check} came too late.")
      :differs => if @search is none and not @has_searched {
        Console.print("{@name}, in tick {@tracker.tick()}: a word doesn't match.")
        @search = @start_search()
      }
    }

    @words.pop_front()
    @next_to_check += 1
  }
}

fn Player.start_search(edit self) -> Search {
  @has_searched = true
  search = @tracker.search()
  @outbox.push(:search(search.opening()))
  search
}

fn Player.receive(edit self, packet: Packet) {
  // Nothing that a peer sends ends the game.
  claim succeeds

  match packet {
    :word(word) => @words.push_back(word)
    :search(message) => {
      // The peer may have noticed first.
      var search = @search.take() else @start_search()
      progress = search.receive(message) catch problem {
        // A message that's refused leaves the search as it was.
        Console.print("{@name}, in tick {@tracker.tick()}: {problem}.")
        @search = search
        return
      }

      match progress {
        :send(reply) => {
          @outbox.push(:search(reply))
          @search = search
        }
        // The search is dropped, since another desync needs a new one.
        :done(report) => Console.print("{@name}, in tick {@tracker.tick()}: {report}")
      }
    }
  }
}

fn main() {
  var players = [Player("Ada", draw_distance: 500.0), Player("Bruno", draw_distance: 100.0)]

  // The packets on their way to each player, with the tick that they arrive in.
  var links = [Deque<(Int, Packet)>(), Deque<(Int, Packet)>()]
  for now in 0..600 {
    for at, edit player in players {
      while links[at].first() is some((arrival, packet)) and arrival <= now {
        player.receive(packet)
        links[at].pop_front()
      }

      player.drive()
      player.check_words()
      for packet in player.outbox { links[1 - at].push_back((now + latency_in_ticks, packet)) }
      player.outbox.clear()
    }
  }
}
