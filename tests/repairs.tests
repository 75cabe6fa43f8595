import convoy { Field, Kind, Limits, Object, Schema, Tracker }
import ./game { exchange }

data Player {
  truck: Kind,
  fuel: Field<Int>,
  speed: Field<F64>,
  smoke: Field<Int>,
  trailer: Kind,
  hitched: Field<Bool>,
  tracker: Tracker,
}

fn Player.new(limits: Limits = Limits { changes: 1000 }) -> Player {
  var schema = Schema.new()
  truck = schema.kind("truck")
  fuel = schema.field<Int>(truck, "fuel")
  speed = schema.field<F64>(truck, "speed")
  smoke = schema.cosmetic_field<Int>(truck, "smoke")
  trailer = schema.kind("trailer")
  hitched = schema.field<Bool>(trailer, "hitched")
  Player { truck, fuel, speed, smoke, trailer, hitched, tracker: Tracker(schema, limits) }
}

fn Player.add_truck(edit self, id: Int, fuel: Int = 0, speed: F64 = 0.0, smoke: Int = 0) {
  object = @tracker.spawn(@truck, id)
  @tracker.set(object, @fuel, fuel)
  @tracker.set(object, @speed, speed)
  @tracker.set(object, @smoke, smoke)
}

fn Player.rig(self, id: Int) -> Object { @tracker.find(@truck, id) else panic("it was spawned") }

fn Player.end_ticks(edit self, count: Size) {
  for _ in 0..count { _ = @tracker.end_tick() }
}

fn host_and_guest() -> (Player, Player) {
  var host = Player.new(), guest = Player.new()
  host.add_truck(1, fuel: 900, speed: 2.5, smoke: 1)
  host.add_truck(3, fuel: 40)
  _ = host.tracker.spawn(host.trailer, 1)
  host.end_ticks(10)
  guest.add_truck(1, fuel: 899, speed: 2.5, smoke: 7)
  guest.add_truck(2, fuel: 5)
  guest.end_ticks(12)
  (host, guest)
}

const five_corrections = """
  To reach the host's world at the start of tick 10:
    trailer 1: spawn
    truck 1, fuel: set from 899 to 900
    truck 2: despawn
    truck 3: spawn
    truck 3, fuel: set from 0 to 40
  """

test "the guest gets the host's tick, and what to spawn, set and despawn" {
  (host, guest) = host_and_guest()
  var repair = guest.tracker.repair()
  found = exchange(host.tracker.offer(), edit repair).corrections
  expect found.tick == 10 and "{found}" == five_corrections
  expect found.list[1].action is :set(change)
    and change.own_value(guest.fuel) == 899
    and change.host_value(guest.fuel) == 900
}

test "the host can't start in a tick that has a change" {
  var (host, _) = host_and_guest()
  rig = host.rig(1)
  match each(0..4) {
    0 => host.tracker.set(rig, host.fuel, 800)
    1 => host.tracker.despawn(rig)
    2 => host.add_truck(4)
    else => for amount in [800, 900] { host.tracker.set(rig, host.fuel, amount) }
  }

  expect host.tracker.offer() fails :mid_tick
  if each(true, false) { host.end_ticks(1) } else { host.tracker.restart(3) }
  expect host.tracker.offer() succeeds
}

test "smoke, or a value that a field already has, doesn't stop the host from starting" {
  var (host, _) = host_and_guest()
  host.tracker.set(host.rig(1), host.smoke, 2)
  host.tracker.set(host.rig(1), host.fuel, 900)
  expect host.tracker.offer() succeeds
}
