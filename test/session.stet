// Plays a minute among eight players, who each report 15,000 fields in every tick, and traces the
// four times that one of them goes astray. It logs how long the players took, so it's a benchmark
// too. Given the argument `shuffled`, they report their objects in no particular order.

import convoy { Field, Kind, Object, Schema, Search, Tracker }
import random
import splitmix
import xxh

const player_count = 8
const tick_count = 3600
const ticks_between_strays = 900
const ticks_until_search = 12
const latency_in_ticks = 3
const cargo_swaps = 4

// The hash of every word and message. Versions of the package that give the same fingerprint have
// to agree on these.
const expected_digest: u64 = 0x69fd_6033_d072_a111

data WrongAnswer { what: Text }

data TruckFields {
  kind: Kind,
  x: Field<F64>,
  y: Field<F64>,
  speed: Field<F32>,
  heading: Field<F32>,
  fuel: Field<Int>,
  gear: Field<Int>,
  driver: Field<u64>,
  plate: Field<u64>,
  power: Field<Int>,
  is_insured: Field<Bool>,
  smoke: Field<F32>,
  wheel_angle: Field<F32>,
}

data TrailerFields {
  kind: Kind,
  x: Field<F64>,
  y: Field<F64>,
  is_braking: Field<Bool>,
  hitched_to: Field<Int>,
  capacity: Field<Int>,
  length: Field<F32>,
  plate: Field<u64>,
  sway: Field<F32>,
}

data CargoFields {
  kind: Kind,
  temperature: Field<F32>,
  kilograms: Field<Int>,
  owner: Field<u64>,
  is_fragile: Field<Bool>,
}

data Fields { truck: TruckFields, trailer: TrailerFields, cargo: CargoFields }

fn declare(edit schema: Schema) -> Fields {
  (truck, trailer, cargo) = (schema.kind("truck"), schema.kind("trailer"), schema.kind("cargo"))
  Fields {
    truck: TruckFields {
      kind: truck,
      x: schema.field<F64>(truck, "x"),
      y: schema.field<F64>(truck, "y"),
      speed: schema.field<F32>(truck, "speed"),
      heading: schema.field<F32>(truck, "heading"),
      fuel: schema.field<Int>(truck, "fuel"),
      gear: schema.field<Int>(truck, "gear"),
      driver: schema.field<u64>(truck, "driver"),
      plate: schema.field<u64>(truck, "plate"),
      power: schema.field<Int>(truck, "power"),
      is_insured: schema.field<Bool>(truck, "is_insured"),
      smoke: schema.cosmetic_field<F32>(truck, "smoke"),
      wheel_angle: schema.cosmetic_field<F32>(truck, "wheel_angle"),
    },
    trailer: TrailerFields {
      kind: trailer,
      x: schema.field<F64>(trailer, "x"),
      y: schema.field<F64>(trailer, "y"),
      is_braking: schema.field<Bool>(trailer, "is_braking"),
      hitched_to: schema.field<Int>(trailer, "hitched_to"),
      capacity: schema.field<Int>(trailer, "capacity"),
      length: schema.field<F32>(trailer, "length"),
      plate: schema.field<u64>(trailer, "plate"),
      sway: schema.cosmetic_field<F32>(trailer, "sway"),
    },
    cargo: CargoFields {
      kind: cargo,
      temperature: schema.field<F32>(cargo, "temperature"),
      kilograms: schema.field<Int>(cargo, "kilograms"),
      owner: schema.field<u64>(cargo, "owner"),
      is_fragile: schema.field<Bool>(cargo, "is_fragile"),
    },
  }
}

data Truck { x: F64, y: F64, speed: F32, heading: F32, fuel: Int, gear: Int }
data Trailer { x: F64, y: F64, is_braking: Bool }

// The game is simulated once for all the players, so that the time is the package's.
data World { trucks: List<Truck>, trailers: List<Trailer>, temperatures: List<F32>, seed: u64 }

fn World.new() -> World {
  World {
    trucks: List.filled_by(1000, n => {
      Truck { x: F64(100 * n), y: F64(70 * n), speed: 20.0, heading: 1.0, fuel: 900_000, gear: 1 }
    }),
    trailers: List.filled_by(1000, n => {
      Trailer { x: F64(100 * n), y: F64(70 * n), is_braking: false }
    }),
    temperatures: List.filled(3000, F32(4.0)),
    seed: 1,
  }
}

// Each field stays as it is one time in four, at random.
fn World.step(edit self) {
  for edit truck in @trucks {
    dice = splitmix.next(edit @seed)
    truck.x += F64(moves(dice, 0)) * F64(truck.speed) / 61.0
    truck.y += F64(moves(dice, 1)) * F64(truck.heading) / 7.0
    truck.speed += F32(moves(dice, 2)) * 0.013
    truck.heading += F32(moves(dice, 3)) * 0.0007
    truck.fuel -= moves(dice, 4) * 37
    truck.gear = (truck.gear + moves(dice, 5)) % 12
  }

  for edit trailer in @trailers {
    dice = splitmix.next(edit @seed)
    trailer.x += F64(moves(dice, 0)) * 0.337
    trailer.y += F64(moves(dice, 1)) * 0.141
    trailer.is_braking = trailer.is_braking != (moves(dice, 2) == 1)
  }

  for edit temperature in @temperatures {
    temperature += F32(moves(splitmix.next(edit @seed), 0)) * 0.003
  }
}

fn moves(dice: u64, field: u8) -> Int { Int((dice >> (2 * field)) & 3 != 0) }

type Player {
  fields: Fields,
  tracker: Tracker,
  trucks: List<Object> = [],
  trailers: List<Object> = [],
  cargo: List<Object> = [],
}

fn Player.new(world: World) -> Player {
  var schema = Schema.new()
  fields = declare(edit schema)
  var player = Player { fields, tracker: Tracker(schema) }
  for id in 0..world.trucks.size { player.trucks.push(player.spawn_truck(id)) }
  for id in 0..world.trailers.size { player.trailers.push(player.spawn_trailer(id)) }
  for id in 0..world.temperatures.size { player.cargo.push(player.spawn_cargo(id)) }
  player
}

fn Player.spawn_truck(edit self, id: Int) -> Object {
  truck = @tracker.spawn(@fields.truck.kind, id)
  @tracker.set(truck, @fields.truck.driver, xxh.xxh64("driver {id}"))
  @tracker.set(truck, @fields.truck.plate, xxh.xxh64("truck {id}"))
  @tracker.set(truck, @fields.truck.power, 400 + id % 300)
  @tracker.set(truck, @fields.truck.is_insured, id % 9 != 0)
  truck
}

fn Player.spawn_trailer(edit self, id: Int) -> Object {
  trailer = @tracker.spawn(@fields.trailer.kind, id)
  @tracker.set(trailer, @fields.trailer.hitched_to, id)
  @tracker.set(trailer, @fields.trailer.capacity, 24_000)
  @tracker.set(trailer, @fields.trailer.length, 13.6)
  @tracker.set(trailer, @fields.trailer.plate, xxh.xxh64("trailer {id}"))
  trailer
}

fn Player.spawn_cargo(edit self, id: Int) -> Object {
  cargo = @tracker.spawn(@fields.cargo.kind, id)
  @tracker.set(cargo, @fields.cargo.kilograms, 500 + id % 7000)
  @tracker.set(cargo, @fields.cargo.owner, splitmix.mix(u64(id % 50)))
  @tracker.set(cargo, @fields.cargo.is_fragile, id % 3 == 0)
  cargo
}

// The order in which the players report their objects.
data Order { vehicles: List<u16>, cargo: List<u16> }

fn Player.report(edit self, world: World, order: Order, look: F32) {
  for at in order.vehicles {
    (object, truck) = (@trucks[at], world.trucks[at])
    @tracker.set(object, @fields.truck.x, truck.x)
    @tracker.set(object, @fields.truck.y, truck.y)
    @tracker.set(object, @fields.truck.speed, truck.speed)
    @tracker.set(object, @fields.truck.heading, truck.heading)
    @tracker.set(object, @fields.truck.fuel, truck.fuel)
    @tracker.set(object, @fields.truck.gear, truck.gear)
    @tracker.set(object, @fields.truck.smoke, look)
    @tracker.set(object, @fields.truck.wheel_angle, look)
  }

  for at in order.vehicles {
    (object, trailer) = (@trailers[at], world.trailers[at])
    @tracker.set(object, @fields.trailer.x, trailer.x)
    @tracker.set(object, @fields.trailer.y, trailer.y)
    @tracker.set(object, @fields.trailer.is_braking, trailer.is_braking)
    @tracker.set(object, @fields.trailer.sway, look)
  }

  for at in order.cargo {
    @tracker.set(@cargo[at], @fields.cargo.temperature, world.temperatures[at])
  }
}

fn Player.swap_cargo(edit self, tick: Int) {
  for serial in cargo_swaps * tick..cargo_swaps * (tick + 1) {
    at = serial * 7 % @cargo.size
    @tracker.despawn(@cargo[at])
    @cargo[at] = @spawn_cargo(@cargo.size + serial)
  }
}

// The two ends of a search, each with the message that's on its way to the other.
data End { search: Search, sent: List<u8> }
data Inquiry { culprit: End, witness: End }

fn End.new(tracker: Tracker) -> End {
  search = tracker.search()
  End { sent: search.opening(), search }
}

// Returns the report, if this message ends the search.
fn End.receive(edit self, message: [u8]) -> Text? {
  match @search.receive(message) {
    :send(reply) => {
      @sent = reply
      none
    }
    :done(report) => "{report}"
  }
}

// In the given tick, one player's truck has a unit of fuel too many.
data Stray { tick: Int, player: Int, truck: Int, before: Int, fuel: Int }

fn Stray.report(self, is_culprit: Bool) -> Text {
  (here, there) = if is_culprit { (@fuel + 1, @fuel) } else { (@fuel, @fuel + 1) }
  "The worlds split in tick {@tick}.\n  truck {@truck}, fuel: was {@before}, and became {here}"
    + " here but {there} there"
}

type Session {
  players: List<Player>,
  stray: Stray? = none,
  inquiries: List<Inquiry> = [],
  report_count: Int = 0,
  digest: u64 = 0,
}

fn Session.play(edit self, tick: Int, world: World, order: Order) {
  culprit = if @stray is some(stray) and stray.tick == tick { stray.player } else { -1 }
  var words = [u64(0); player_count]
  for at, edit player in @players {
    player.report(world, order, look: F32(tick + at))
    player.swap_cargo(tick)
    if at == culprit and @stray is some(stray) {
      player.tracker.set(player.trucks[stray.truck], player.fields.truck.fuel, stray.fuel + 1)
    }

    words[at] = player.tracker.end_tick()
    @digest = splitmix.mix(@digest ^ words[at])
  }

  for at, player in @players {
    for other, word in words {
      if other == at { continue }
      expected: convoy.Agreement = if culprit == at or culprit == other {
        :differs
      } else {
        :agrees
      }

      if player.tracker.check(tick, word) != expected { fail WrongAnswer { what: "a word" } }
    }
  }
}

fn Session.investigate(edit self, tick: Int) {
  stray = @stray else return
  waited = tick - stray.tick - ticks_until_search
  if waited == 0 {
    for at, player in @players {
      if at == stray.player { continue }
      culprit = End(@players[stray.player].tracker)
      @inquiries.push(Inquiry { culprit, witness: End(player.tracker) })
    }
  } else if waited > 0 and waited % latency_in_ticks == 0 {
    @deliver(stray)
  }
}

fn Session.deliver(edit self, stray: Stray) {
  var is_done = false
  for edit inquiry in @inquiries {
    (to_witness, to_culprit) = (inquiry.culprit.sent.take(), inquiry.witness.sent.take())
    @digest = xxh.xxh64(to_culprit, seed: xxh.xxh64(to_witness, seed: @digest))
    reports = [inquiry.witness.receive(to_witness), inquiry.culprit.receive(to_culprit)]
    for at, found in reports {
      report = found else continue
      if report != stray.report(is_culprit: at == 1) { fail WrongAnswer { what: report } }
      @report_count += 1
      is_done = true
    }
  }

  if is_done { @inquiries.clear() }
}

fn main() {
  var world = World.new()
  var order = Order {
    vehicles: List.filled_by(world.trucks.size, at => u16(at)),
    cargo: List.filled_by(world.temperatures.size, at => u16(at)),
  }

  is_shuffled = Env.args().any(arg => arg == "shuffled")
  if is_shuffled {
    var rng = random.new(1)
    rng.shuffle(edit order.vehicles)
    rng.shuffle(edit order.cargo)
  }

  var session = Session { players: List.filled_by(player_count, _ => Player(world)) }
  var playing = 0s, searching = 0s
  for tick in 0..tick_count {
    truck = tick % world.trucks.size
    before = world.trucks[truck].fuel
    world.step()
    if tick % ticks_between_strays == ticks_between_strays / 2 {
      player = tick / ticks_between_strays
      session.stray = Stray { tick, player, truck, before, fuel: world.trucks[truck].fuel }
    }

    start = Clock.monotonic()
    session.play(tick, world, order)
    played = Clock.monotonic()
    session.investigate(tick)
    playing += played - start
    searching += Clock.monotonic() - played
  }

  Log.line("playing took {playing.ms()} ms, and searching {searching.ms()} ms")
  Console.print("{session.report_count} reports, and the digest is 0x{session.digest.hex(16)}")
  if session.report_count != 2 * (player_count - 1) * tick_count / ticks_between_strays {
    fail WrongAnswer { what: "the number of reports" }
  }

  if not is_shuffled and session.digest != expected_digest {
    fail WrongAnswer { what: "the words and messages" }
  }
}
