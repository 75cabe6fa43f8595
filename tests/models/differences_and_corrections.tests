// The model of the wide game's differences and corrections. It finds them by comparing whole
// worlds, and calls none of the package's code.

// Both lists are in the order that a report has them.
pub const kind_names: List<Text> = ["trailer", "truck"]
const field_names: List<Text> = ["brake", "fuel", "plate", "speed", "x"]

// A kind's position, and an id.
pub type Key = (Size, Int)
pub type World = Map<Key, [u64; 5]>

// The bits of each kind's starting values.
pub type StartBits = [[u64; 5]; 2]

// The lines of our report on a tick that both players began with the same world.
pub fn expected_differences(
  starts: StartBits,
  before: World,
  ours: World,
  theirs: World,
) -> List<Text> {
  var lines = List<Text>()
  for key in Set.of(ours.keys() + theirs.keys()).keys().sorted() {
    object = "{kind_names[key.0]} {key.1}"
    if ours.has(key) != theirs.has(key) {
      side = if ours.has(key) != before.has(key) { "here" } else { "there" }
      lines.push("{object}: {if before.has(key) { "despawned" } else { "spawned" }} only {side}")
      continue
    }

    for field, name in field_names {
      values =
        [before.get(key) else starts[key.0], ours[key], theirs[key]].map(row => (field, row[field]))
      if values[1] != values[2] { lines.push("{object}, {name}: {values}") }
    }
  }

  lines
}

// The corrections that lead from one world to another, found by comparing them whole.
pub fn expected_corrections(starts: StartBits, ours: World, theirs: World) -> List<Text> {
  var lines = List<Text>()
  for key in Set.of(ours.keys() + theirs.keys()).keys().sorted() {
    object = "{kind_names[key.0]} {key.1}"
    if not theirs.has(key) {
      lines.push("{object}: despawn")
      continue
    }

    if not ours.has(key) { lines.push("{object}: spawn") }
    for field, name in field_names {
      values = [ours.get(key) else starts[key.0], theirs[key]].map(row => (field, row[field]))
      if values[0] != values[1] { lines.push("{object}, {name}: {values}") }
    }
  }

  lines
}
