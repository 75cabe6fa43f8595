// The plain version: a world as a Map of names, which calls none of the package's code.

import splitmix
import xxh
import ./game { Move }

// For each kind and id, the fields that aren't cosmetic.
pub data World { objects: Map<(Text, Int), Map<Text, Int>> = Map() }

pub fn World.play(edit self, move: Move) {
  match move {
    :toggle_truck(id) => @toggle("truck", id)
    :toggle_trailer(id) => @toggle("trailer", id)
    :fuel(id, n) => @set("truck", id, "fuel", n)
    :speed(id, n) => @set("truck", id, "speed", n)
    :smoke(_, _) => {}
    :mass(id, n) => @set("trailer", id, "mass", n)
  }
}

fn World.toggle(edit self, kind: Text, id: Int) {
  if @objects.swap_remove((kind, id)) is not none { return }
  names: List<Text> = if kind == "truck" { ["fuel", "speed"] } else { ["mass"] }
  @objects[(kind, id)] = Map.of(names, name => (name, 0))
}

fn World.set(edit self, kind: Text, id: Int, name: Text, value: Int) {
  if not @objects.has((kind, id)) { @toggle(kind, id) }
  @objects[(kind, id)][name] = value
}

pub fn World.checksum(self) -> u64 {
  var sum: u64 = 0
  for (kind, id), fields in @objects {
    seed = xxh.xxh64(kind)
    sum = sum +% hash(id, seed, 1)
    for name, value in fields {
      sum = sum
        +% if name == "speed" {
          hash(id, xxh.xxh64("speed: f64", seed), F64(value).bits())
        } else {
          hash(id, xxh.xxh64("{name}: int", seed), u64.wrap(value))
        }
    }
  }

  sum
}

fn hash(id: Int, field: u64, value: u64) -> u64 {
  key = splitmix.mix(u64.wrap(id)) ^ field
  splitmix.mix(key ^ value) -% splitmix.mix(key)
}
