// The trucks, and their bug. This is the part for a real game to replace.

import convoy { Correction, Field, Kind, Object, Schema, Tracker, TrackerError }

const truck_count = 4

pub data Fields {
  truck: Kind,
  position: Field<F64>,
  speed: Field<F64>,
  smoke: Field<Int>,
  trailer: Kind,
  hitched_to: Field<Int>,
  cargo: Kind,
  kilograms: Field<Int>,
}

pub fn declare(edit schema: Schema) -> Fields {
  truck = schema.kind("truck")
  trailer = schema.kind("trailer")
  cargo = schema.kind("cargo")
  Fields {
    truck,
    position: schema.field<F64>(truck, "position"),
    speed: schema.field<F64>(truck, "speed"),
    smoke: schema.cosmetic_field<Int>(truck, "smoke"),
    trailer,
    hitched_to: schema.field<Int>(trailer, "hitched_to"),
    cargo,
    kilograms: schema.field<Int>(cargo, "kilograms"),
  }
}

pub data Truck { object: Object, position: F64 = 0.0, speed: F64 = 0.0 }

// One player's copy of the world.
pub data Game {
  // Each player chooses these for themselves.
  draw_distance: F64,
  smoke_per_tick: Int,

  fields: Fields,
  tracker: Tracker,
  trucks: Map<Int, Truck>,
}

pub fn Game.new(draw_distance: F64, smoke_per_tick: Int) -> Game {
  var schema = Schema.new()
  fields = declare(edit schema)
  var tracker = Tracker(schema), trucks = Map<Int, Truck>()
  for id in 1..=truck_count {
    trucks[id] = Truck { object: tracker.spawn(fields.truck, id) }
    tracker.set(tracker.spawn(fields.trailer, id), fields.hitched_to, id)
    tracker.set(tracker.spawn(fields.cargo, id), fields.kilograms, 8000)
  }

  Game { draw_distance, smoke_per_tick, fields, tracker, trucks }
}

// Plays the tick in progress, and reports each change.
pub fn Game.play_tick(edit self) {
  for _, edit truck in @trucks {
    is_drawn = truck.position < @draw_distance
    truck.position += truck.speed / 60.0
    truck.speed += 0.25 + F64(truck.object.id) / 16.0

    // Here's the bug. These two are the same on paper, but are rounded differently.
    truck.speed = if is_drawn { truck.speed - truck.speed / 50.0 } else { truck.speed * 0.98 }

    @tracker.set(truck.object, @fields.position, truck.position)
    @tracker.set(truck.object, @fields.speed, truck.speed)

    // The smoke differs from the first tick on, and that's harmless.
    @tracker.set(truck.object, @fields.smoke, @smoke_per_tick * @tracker.tick())
  }
}

// Changes our own world, and reports the change as usual. Trailers and cargo have no state in this
// game but what the tracker holds.
pub fn Game.correct(edit self, correction: Correction) {
  (id, is_truck) = (correction.id, correction.kind == @fields.truck)
  if correction.action is :spawn {
    spawned = @tracker.spawn(correction.kind, id)
    if is_truck { @trucks[id] = Truck { object: spawned } }
    return
  }

  object = @tracker.find(correction.kind, id) else fail TrackerError.not_spawned(id)
  :set(change) = correction.action else {
    if is_truck { @trucks.swap_remove(id) }
    return @tracker.despawn(object)
  }

  if change.host_value(@fields.position) is some(position) {
    @trucks[id].position = position
    @tracker.set(object, @fields.position, position)
  } else if change.host_value(@fields.speed) is some(speed) {
    @trucks[id].speed = speed
    @tracker.set(object, @fields.speed, speed)
  } else if change.host_value(@fields.hitched_to) is some(truck) {
    @tracker.set(object, @fields.hitched_to, truck)
  } else if change.host_value(@fields.kilograms) is some(kilograms) {
    @tracker.set(object, @fields.kilograms, kilograms)
  }
}
