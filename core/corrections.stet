// What a repair found, for the game to carry out.

import ./deltas { Delta, Place, Step }
import ./schema { Field, Kind, Schema }
import ./timeline { Tick }
import ./values { Readable, Reading }
import ./world { World }

// The list is sorted by kind, id and field, and is meant to be carried out in that order. It leads
// to the world that the host had at the start of the tick.
pub data Corrections { tick: Tick, list: List<Correction> }

pub type Correction {
  pub readonly kind: Kind,
  pub readonly kind_name: Text,
  pub readonly id: Int,
  pub readonly action: Action,
}

// A spawn is followed by the object's fields that aren't at their starting values. A despawn has no
// fields.
pub type Action = spawn | despawn | set(FieldCorrection)

pub type FieldCorrection {
  code: u64,
  pub readonly name: Text,
  pub readonly own: Reading,
  pub readonly host: Reading,
  // The same two values, as they're stored.
  step: ProofOnly<Step>,
}

// The place that it changes. A spawn or a despawn changes the kind's own code.
internal spec fn Correction.place(self) -> Place {
  Place { id: @id, field: if @action is :set(field) { field.code } else { @kind.code } }
}

internal spec fn Correction.object(self) -> Place { Place { id: @id, field: @kind.code } }

internal spec fn Correction.step(self) -> Step {
  match @action {
    :spawn => Step { before: 0, after: 1 }
    :despawn => Step { before: 1, after: 0 }
    :set(field) => field.step
  }
}

// Whether its kind and its field are the schema's, with their names and types.
internal spec fn Correction.fits(self, declared: Schema) -> Bool {
  declared.kinds.get(@kind.code)?.name == @kind_name
    and declared.columns.get(@place().field) is some(column)
    and column.kind == @kind.code
    and if @action is :set(shown) {
      column.holds_field()
        and declared.fields.get(shown.code) is some(field)
        and shown.name == field.name
        and shown.own.stands_for(declared.game_word(shown.code, @step().before), field.format)
        and shown.host.stands_for(declared.game_word(shown.code, @step().after), field.format)
    } else {
      column.holds_tags()
    }
}

pub fn FieldCorrection.is_for<T>(self, field: Field<T>) -> Bool { @code == field.column.code() }

// The value to set the field to. It's none if the correction is for another field, or if the game's
// own type has no such value.
pub fn FieldCorrection.host_value<T: Readable>(self, field: Field<T>) -> T? {
  if @is_for(field) { T.from_word(@host.word()) } else { none }
}

// The same, for the value that the guest had.
pub fn FieldCorrection.own_value<T: Readable>(self, field: Field<T>) -> T? {
  if @is_for(field) { T.from_word(@own.word()) } else { none }
}

pub Corrections is Shown {
  fn text(self) -> Text {
    if @list.is_empty() {
      return "The world is already the host's at the start of tick {@tick}."
    }

    var text = "To reach the host's world at the start of tick {@tick}:"
    for correction in @list { text.add("\n  {correction}") }
    text
  }
}

pub Correction is Shown {
  fn text(self) -> Text {
    match @action {
      :spawn => "{@kind_name} {@id}: spawn"
      :despawn => "{@kind_name} {@id}: despawn"
      :set(field) => "{@kind_name} {@id}, {field.name}: set from {field.own} to {field.host}"
    }
  }
}

// Names a delta's steps, and sorts them. Returns none if a field or a value isn't one that the
// schema allows.
pub fn describe(declared: Schema, delta: Delta) -> List<Correction>? {
  proved require every place, step in delta { is_possible(declared, place, step) }
  claim if result is some(list) { are_steps(list, delta, declared) and spawns_come_first(list) }

  var list = List<Correction>()
  for place, step in delta {
    invariant every each in list {
      is_step(each, delta, declared) and not _rest.has(each.place())
    }

    invariant every done, _ in delta {
      _rest.has(done) or goes_with_despawn(declared, delta, done) or is_corrected(done, list)
    }

    invariant are_distinct(list)

    if not goes_with_despawn(declared, delta, place) {
      list.push(try correction_of(declared, place, step))
    }
  }

  // The action comes before the name, since a field's name can be empty.
  list.sort_by(each => (each.kind_name[..], each.id, each.action is :set(_), each.field_name()))
  list
}

// Whether a game can make the corrections in order. Each is for its own place, and changes the
// value that the world has there. So a spawn is of a new object, and a despawn of one that's there.
pub spec fn are_sound(list: [Correction], own: World) -> Bool {
  are_distinct(list) and every at, each in list {
    each.fits(own.schema)
      and each.step().before == own.stored_word(each.place())
      and each.step().after != own.stored_word(each.place())
      and if each.action is :set(_) { is_there(each.object(), own, list, at) }
  }
}

// Whether an object is one that's kept, or one that's spawned earlier in the list.
spec fn is_there(object: Place, own: World, list: [Correction], at: Int) -> Bool {
  if own.stored_word(object) == 1 { return not is_corrected(object, list) }
  any earlier in 0..min(at, list.size) {
    list[earlier].place() == object and list[earlier].action is :spawn
  }
}

// Whether a place has this stored word once the corrections have been made. A despawn clears its
// fields.
pub spec fn leaves(list: [Correction], own: World, place: Place, word: u64) -> Bool {
  if is_corrected(place, list) {
    return every each in list { each.place() != place or each.step().after == word }
  }

  is_cleared = own.schema.columns.get(place.field) is some(column) and any each in list {
    each.action is :despawn and each.place() == Place { id: place.id, field: column.kind }
  }

  word == if is_cleared { 0 } else { own.stored_word(place) }
}

// An object is either there or not.
pub spec fn is_possible(declared: Schema, place: Place, step: Step) -> Bool {
  declared.columns.get(place.field)?.holds_tags() != true
    or (step.before, step.after) is (0, 1) | (1, 0)
}

// Whether a list has each of a delta's steps once, apart from the fields of despawned objects.
pub spec fn are_steps(list: [Correction], delta: Delta, declared: Schema) -> Bool {
  (every each in list { is_step(each, delta, declared) })
    and are_distinct(list)
    and every place, _ in delta {
      goes_with_despawn(declared, delta, place) or is_corrected(place, list)
    }
}

spec fn is_step(correction: Correction, delta: Delta, declared: Schema) -> Bool {
  correction.fits(declared)
    and delta.get(correction.place()) == correction.step()
    and not goes_with_despawn(declared, delta, correction.place())
}

pub spec fn is_corrected(place: Place, list: [Correction]) -> Bool {
  any each in list { each.place() == place }
}

pub spec fn are_distinct(list: [Correction]) -> Bool {
  every j in 0..list.size {
    every i in 0..j { list[i].place() != list[j].place() }
  }
}

pub spec fn spawns_come_first(list: [Correction]) -> Bool {
  every j in 0..list.size {
    every i in 0..j {
      if list[i].object() == list[j].object() { list[j].action is :set(_) }
    }
  }
}

// Whether a place is a field of an object that the delta despawns.
fn goes_with_despawn(declared: Schema, delta: Delta, place: Place) -> Bool {
  column = declared.columns.get(place.field) else return false
  column.holds_field() and delta.get(Place { id: place.id, field: column.kind })?.after == 0
}

fn correction_of(declared: Schema, place: Place, step: Step) -> Correction? {
  proved require is_possible(declared, place, step)
  claim if result is some(made) {
    made.fits(declared) and made.place() == place and made.step() == step
  }

  column = try declared.columns.get(place.field)
  action: Action = if column.holds_tags() {
    if step.after == 0 { :despawn } else { :spawn }
  } else {
    field = try declared.fields.get(place.field)
    own = try field.format.read(column.decode(step.before))
    host = try field.format.read(column.decode(step.after))
    :set(FieldCorrection { code: place.field, name: field.name, own, host, step: proof_only(step) })
  }

  kind_name = declared.kinds[column.kind].name
  Correction { kind: Kind { code: column.kind }, kind_name, id: place.id, action }
}

fn Correction.field_name(self) -> Str {
  if @action is :set(field) { field.name } else { "" }
}
