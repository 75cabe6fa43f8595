// The last step of a repair: the host's objects in the disputed subgroups, and how the guest's
// differ from them.

import ./deltas { Delta, Place, Step }
import ./schema { Schema }
import ./subgroups { subgroup_of }
import ./world { World }

// For each field's code, its values that aren't 0, by id. Under the code of its kind, an object has
// 1. A code takes more bytes than most values do, so it's only sent once.
pub type Excerpt = Map<u64, Map<Int, u64>>

pub fn word_of(values: Excerpt, place: Place) -> u64 {
  words = values.get(place.field) else return 0
  words.get(place.id) else 0
}

// The objects that a world has in the given subgroups.
pub fn excerpt_of(world: World, wanted: Set<u16>) -> Excerpt {
  var values = Excerpt()
  for kind, info in world.schema.kinds {
    rows = world.rows_of(kind).filter((id, _) => wanted.has(subgroup_of(id)))
    for column in info.columns {
      var words = Map<Int, u64>()
      for id, row in rows {
        word = world.word_at(proof_only(id), row, column)
        if word != 0 { words[id] = word }
      }

      if not words.is_empty() { values[column.code()] = words }
    }
  }

  values
}

// Whether each value is for one of the schema's fields, on an object that's there and was wanted.
// Otherwise the game could be told to set a field that it doesn't have.
pub fn is_whole(values: Excerpt, declared: Schema, wanted: Set<u16>) -> Bool {
  for field, words in values {
    column = declared.columns.get(field) else return false
    for id, _ in words {
      if word_of(values, Place { id, field: column.kind }) != 1 { return false }
      if not wanted.has(subgroup_of(id)) { return false }
    }
  }

  true
}

// What has to change for a world to have just the excerpt's objects in the wanted subgroups.
pub fn delta_to(theirs: Excerpt, world: World, wanted: Set<u16>) -> Delta {
  var delta = Delta()
  compare(theirs, world, listed: excerpt_of(world, wanted), delta: edit delta)
  compare(theirs, world, listed: theirs, delta: edit delta)
  delta
}

// Adds each listed place where the excerpt and the world differ.
fn compare(theirs: Excerpt, world: World, listed: Excerpt, edit delta: Delta) {
  for field, words in listed {
    for id, _ in words {
      place = Place { id, field }
      step = Step { before: world.look_up(place), after: word_of(theirs, place) }
      if step.before != step.after { delta[place] = step }
    }
  }
}
