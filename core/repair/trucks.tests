// A world for the tests of a repair's steps.

import ../schema { Schema }
import ../world { World }

pub data Trucks { world: World, truck: u64, fuel: u64 }

// Each truck is given by its id, and has that much fuel.
pub fn trucks_with(amounts: Map<Int, u64>, start: u64 = 0) -> Trucks {
  var declared = Schema.new()
  truck = declared.kind("truck")
  fuel = declared.field<u64>(truck, "fuel", start).column
  var built = World(declared)
  for id, amount in amounts {
    built.make_room(truck.code, id)
    row = built.add(truck.code, id)
    _ = built.write(row + fuel.offset, fuel.encode(amount))
  }

  Trucks { world: built, truck: truck.code, fuel: fuel.code() }
}
