// The last step of a repair: the host's objects in the disputed subgroups, and how the guest's
// differ from them.

import ../cells { Column }
import ../deltas { Delta, Place, Step }
import ../schema { Schema }
import ./subgroups { subgroup_of }
import ../world { World }

// For each field's code, its stored words that aren't 0, by id. Under the code of its kind, an
// object has 1. A code takes more bytes than most words do, so it's only sent once.
pub type Excerpt = Map<u64, Map<Int, u64>>

pub fn word_of(objects: Excerpt, place: Place) -> u64 {
  words = objects.get(place.field) else return 0
  words.get(place.id) else 0
}

// The objects that a world has in the given subgroups.
pub fn excerpt_of(world: World, wanted: Set<u16>) -> Excerpt {
  claim is_excerpt(result, world, wanted)
  claim every place: Place { is_listed(result, place) == (word_of(result, place) != 0) }

  var rows = Map<u64, Map<Int, Size>>()
  for kind, _ in world.schema.kinds {
    invariant every done, _ in world.schema.kinds {
      _rest.has(done) or (rows.get(done) is some(found) and are_rows(found, world, done, wanted))
    }

    rows[kind] = wanted_rows(world, kind, wanted)
  }

  var objects = Excerpt()
  for field, column in world.schema.columns {
    invariant every place: Place {
      is_taken = wanted.has(subgroup_of(place.id)) and not _rest.has(place.field)
      word_of(objects, place) == if is_taken { world.stored_word(place) } else { 0 }
    }

    invariant every place: Place { is_listed(objects, place) == (word_of(objects, place) != 0) }

    words = words_in(world, column, rows[column.kind])
    prove every id: Int {
      (words.get(id) else 0)
        == if wanted.has(subgroup_of(id)) { world.stored_word(Place { id, field }) } else { 0 }
    }

    if not words.is_empty() { objects[field] = words }
  }

  objects
}

fn wanted_rows(world: World, kind: u64, wanted: Set<u16>) -> Map<Int, Size> {
  proved require world.schema.kinds.has(kind)
  claim are_rows(result, world, kind, wanted)

  world.rows_of(kind).filter((id, _) => wanted.has(subgroup_of(id)))
}

spec fn are_rows(rows: Map<Int, Size>, world: World, kind: u64, wanted: Set<u16>) -> Bool {
  every id: Int {
    rows.get(id) == if wanted.has(subgroup_of(id)) { world.row_of(kind, id) } else { none }
  }
}

// The stored words in one column of some rows, unless they're 0.
fn words_in(world: World, column: Column, rows: Map<Int, Size>) -> Map<Int, u64> {
  proved require world.schema.columns.get(column.code()) == column
  proved require every id, row in rows { world.row_of(column.kind, id) == row }
  claim every id: Int {
    result.get(id) != 0
      and (result.get(id) else 0)
        == if rows.has(id) { world.stored_word(Place { id, field: column.code() }) } else { 0 }
  }

  var words = Map<Int, u64>()
  for id, row in rows {
    word = world.word_at(proof_only(id), row, column)
    if word != 0 { words[id] = word }
  }

  words
}

pub spec fn is_excerpt(objects: Excerpt, world: World, wanted: Set<u16>) -> Bool {
  every place: Place {
    word_of(objects, place)
      == if wanted.has(subgroup_of(place.id)) { world.stored_word(place) } else { 0 }
  }
}

// Whether each word is for one of the schema's fields, on an object that's there and was wanted.
// Otherwise the game could be told to set a field that it doesn't have.
pub fn is_whole(objects: Excerpt, declared: Schema, wanted: Set<u16>) -> Bool {
  claim if result { has_no_strays(objects, declared, wanted) }

  objects.all((field, words) => {
    declared.columns.get(field) is some(column) and words.all((id, _) => {
      wanted.has(subgroup_of(id)) and word_of(objects, Place { id, field: column.kind }) == 1
    })
  })
}

pub spec fn has_no_strays(objects: Excerpt, declared: Schema, wanted: Set<u16>) -> Bool {
  every place: Place {
    if is_listed(objects, place) {
      wanted.has(subgroup_of(place.id))
        and declared.columns.get(place.field) is some(column)
        and word_of(objects, Place { id: place.id, field: column.kind }) == 1
    }
  }
}

spec fn is_listed(objects: Excerpt, place: Place) -> Bool {
  objects.get(place.field) is some(words) and words.has(place.id)
}

// What has to change for a world to have just the excerpt's objects in the wanted subgroups.
pub fn delta_to(theirs: Excerpt, world: World, wanted: Set<u16>) -> Delta {
  proved require has_no_strays(theirs, world.schema, wanted)
  claim is_delta(result, world, theirs, wanted)

  var delta = Delta()
  compare(theirs, world, listed: excerpt_of(world, wanted), delta: edit delta)
  compare(theirs, world, listed: theirs, delta: edit delta)
  delta
}

// Adds each listed place where the excerpt and the world differ.
fn compare(theirs: Excerpt, world: World, listed: Excerpt, edit delta: Delta) {
  claim every place: Place {
    delta.get(place) == step_if(is_listed(listed, place), theirs, world, place, old delta)
  }

  for field, words in listed {
    invariant every place: Place {
      is_done = is_listed(listed, place) and not _rest.has(place.field)
      delta.get(place) == step_if(is_done, theirs, world, place, old delta)
    }

    spec earlier = delta
    for id, _ in words {
      invariant every place: Place {
        is_done = place.field == field and words.has(place.id) and not _rest.has(place.id)
        delta.get(place) == step_if(is_done, theirs, world, place, earlier)
      }

      place = Place { id, field }
      step = Step { before: world.look_up(place), after: word_of(theirs, place) }
      if step.before != step.after { delta[place] = step }
    }
  }
}

spec fn step_if(
  is_compared: Bool,
  theirs: Excerpt,
  world: World,
  place: Place,
  otherwise: Delta,
) -> Step? {
  if is_compared and step_at(theirs, world, place) is some(step) {
    step
  } else {
    otherwise.get(place)
  }
}

pub spec fn is_delta(delta: Delta, world: World, theirs: Excerpt, wanted: Set<u16>) -> Bool {
  every place: Place {
    delta.get(place)
      == if wanted.has(subgroup_of(place.id)) { step_at(theirs, world, place) } else { none }
  }
}

spec fn step_at(theirs: Excerpt, world: World, place: Place) -> Step? {
  step = Step { before: world.stored_word(place), after: word_of(theirs, place) }
  if step.before == step.after { none } else { step }
}
