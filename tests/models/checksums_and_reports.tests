// The model of the small game's checksums, and of which report a search gives under any limits. It
// keeps each tick's whole world as a Map of names, and calls none of the package's code.

import convoy { Detail, Difference, FieldDifference, Reading, Report }
import splitmix
import xxh
import ../game { Move }

// For each kind and id, the fields that aren't cosmetic.
pub data World { objects: Map<(Text, Int), Map<Text, Int>> = Map() }

fn start_of(name: Str) -> Int {
  if name == "wheels" { 2 } else { 0 }
}

pub fn World.play(edit self, move: Move) {
  match move {
    :toggle_truck(id) => @toggle("truck", id)
    :toggle_trailer(id) => @toggle("trailer", id)
    :fuel(id, n) => @set("truck", id, "fuel", n)
    :speed(id, n) => @set("truck", id, "speed", n)
    :smoke(_, _) => {}
    :mass(id, n) => @set("trailer", id, "mass", n)
    :wheels(id, n) => @set("trailer", id, "wheels", n)
  }
}

fn World.toggle(edit self, kind: Text, id: Int) {
  if @objects.swap_remove((kind, id)) is not none { return }
  names: List<Text> = if kind == "truck" { ["fuel", "speed"] } else { ["mass", "wheels"] }
  @objects[(kind, id)] = Map.of(names, name => (name, start_of(name)))
}

fn World.set(edit self, kind: Text, id: Int, name: Text, value: Int) {
  if not @objects.has((kind, id)) { @toggle(kind, id) }
  @objects[(kind, id)][name] = value
}

pub fn World.checksum(self) -> u64 {
  // The starting values count, even if there's no object that has them.
  wheels = xxh.xxh64("wheels: int = 2", seed: xxh.xxh64("trailer"))
  var sum = splitmix.mix(wheels ^ 2) -% splitmix.mix(wheels)
  for (kind, id), fields in @objects {
    seed = xxh.xxh64(kind)
    sum = sum +% hash(id, seed, 1)
    for name, value in fields {
      sum = sum
        +% if name == "speed" {
          hash(id, xxh.xxh64("speed: f64", seed), F64(value).bits())
        } else if name == "wheels" {
          hash(id, wheels, u64.wrap(value) ^ 2)
        } else {
          hash(id, xxh.xxh64("{name}: int", seed), u64.wrap(value))
        }
    }
  }

  sum
}

fn hash(id: Int, field: u64, value: u64) -> u64 {
  key = splitmix.mix(u64.wrap(id) ^ 0x1e63_4831_9721_520d) ^ field
  splitmix.mix(key ^ value) -% splitmix.mix(key)
}

// One player's whole game, with nothing forgotten. worlds[n] is the world before tick n, and
// counts[n] is how many changes that tick made.
pub data Chronicle {
  max_ticks: Int,
  max_changes: Int,
  worlds: List<World> = [World {}],
  counts: List<Int> = [],
}

pub fn Chronicle.play_tick(edit self, moves: [Move]) {
  var world = @worlds[@counts.size], count = 0
  for move in moves {
    before = world
    world.play(move)
    count += count_changes(before, world)
  }

  @worlds.push(world)
  @counts.push(count)
}

fn count_changes(before: World, after: World) -> Int {
  var count = 0
  for object in Set.of(before.objects.keys() + after.objects.keys()) {
    if before.objects.has(object) != after.objects.has(object) { count += 1 }
    for name in ["fuel", "speed", "mass", "wheels"] {
      if before.value(object, name) != after.value(object, name) { count += 1 }
    }
  }

  count
}

fn World.value(self, object: (Text, Int), name: Str) -> Int {
  fields = @objects.get(object) else return start_of(name)
  fields.get(name) else start_of(name)
}

fn Chronicle.retains(self, tick: Int) -> Bool { @counts.size - @max_ticks <= tick < @counts.size }

fn Chronicle.has_lost(self, tick: Int) -> Bool {
  @counts[tick] > 0 and @counts[tick..].sum() > @max_changes
}

// The report that we should get, found by comparing whole worlds.
pub fn expected_report(us: Chronicle, them: Chronicle) -> Report {
  var ticks = List<Int>()
  for tick in 0..us.counts.size {
    if us.retains(tick) and them.retains(tick) { ticks.push(tick) }
  }

  if ticks.is_empty() { return :no_shared_ticks }
  for tick in ticks {
    if us.worlds[tick + 1] == them.worlds[tick + 1] { continue }
    if us.worlds[tick] != them.worlds[tick] { return :predates_history(tick) }
    if us.has_lost(tick) or them.has_lost(tick) { return :changes_lost(tick) }
    return :diverged(tick, differences(us.worlds[tick], us.worlds[tick + 1], them.worlds[tick + 1]))
  }

  :no_difference(ticks[0], ticks[ticks.size - 1])
}

fn differences(before: World, ours: World, theirs: World) -> List<Difference> {
  var found = List<Difference>()
  for object in Set.of(ours.objects.keys() + theirs.objects.keys()).keys().sorted() {
    (kind, id) = object
    is_here = ours.objects.has(object)
    if is_here != theirs.objects.has(object) {
      detail: Detail = if before.objects.has(object) {
        :despawned_only(if is_here { :there } else { :here })
      } else {
        :spawned_only(if is_here { :here } else { :there })
      }

      found.push(Difference { kind, id, detail })
      continue
    }

    for name in ["fuel", "mass", "speed", "wheels"] {
      if ours.value(object, name) == theirs.value(object, name) { continue }
      field = FieldDifference {
        name,
        before: before.reading(object, name),
        here: ours.reading(object, name),
        there: theirs.reading(object, name),
      }

      found.push(Difference { kind, id, detail: :field(field) })
    }
  }

  found
}

fn World.reading(self, object: (Text, Int), name: Str) -> Reading {
  if name == "speed" { :f64(F64(@value(object, name))) } else { :int(@value(object, name)) }
}
