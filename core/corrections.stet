// What a repair found, for the game to carry out.

import ./deltas { Delta, Place, Step }
import ./schema { Field, Kind, Schema }
import ./timeline { Tick }
import ./values { Readable, Reading }

// The list is sorted by kind, id and field, and is meant to be carried out in that order. It leads
// to the world that the host had at the start of the tick.
pub data Corrections { tick: Tick, list: List<Correction> }

pub type Correction {
  pub readonly kind: Kind,
  pub readonly kind_name: Text,
  pub readonly id: Int,
  pub readonly action: Action,
}

// A spawn is followed by the object's fields that aren't 0. A despawn has no fields.
pub type Action = spawn | despawn | set(FieldCorrection)

pub type FieldCorrection {
  code: u64,
  pub readonly name: Text,
  pub readonly own: Reading,
  pub readonly host: Reading,
}

pub fn FieldCorrection.is_for<T>(self, field: Field<T>) -> Bool { @code == field.column.code() }

// The value to set the field to. It's none if the correction is for another field, or if the game's
// own type has no such value.
pub fn FieldCorrection.host_value<T: Readable>(self, field: Field<T>) -> T? {
  if @is_for(field) { T.from_word(@host.word()) } else { none }
}

// The same, for the value that the guest had.
pub fn FieldCorrection.own_value<T: Readable>(self, field: Field<T>) -> T? {
  if @is_for(field) { T.from_word(@own.word()) } else { none }
}

pub Corrections is Shown {
  fn text(self) -> Text {
    if @list.is_empty() {
      return "The world is already the host's at the start of tick {@tick}."
    }

    var text = "To reach the host's world at the start of tick {@tick}:"
    for correction in @list { text.add("\n  {correction}") }
    text
  }
}

pub Correction is Shown {
  fn text(self) -> Text {
    match @action {
      :spawn => "{@kind_name} {@id}: spawn"
      :despawn => "{@kind_name} {@id}: despawn"
      :set(field) => "{@kind_name} {@id}, {field.name}: set from {field.own} to {field.host}"
    }
  }
}

// Names a delta's steps, and sorts them. Returns none if a field or a value isn't one that the
// schema allows.
pub fn describe(declared: Schema, delta: Delta) -> List<Correction>? {
  var list = List<Correction>()
  for place, step in delta {
    if not goes_with_despawn(declared, delta, place) {
      list.push(try correction_of(declared, place, step))
    }
  }

  // The action comes before the name, since a field's name can be empty.
  list.sort_by(each => (each.kind_name[..], each.id, each.action is :set(_), each.field_name()))
  list
}

// Whether a place is a field of an object that the delta despawns.
fn goes_with_despawn(declared: Schema, delta: Delta, place: Place) -> Bool {
  column = declared.columns.get(place.field) else return false
  column.offset > 0 and delta.get(Place { id: place.id, field: column.kind })?.after == 0
}

fn correction_of(declared: Schema, place: Place, step: Step) -> Correction? {
  column = try declared.columns.get(place.field)
  action: Action = if column.offset == 0 {
    if step.after == 0 { :despawn } else { :spawn }
  } else {
    field = try declared.fields.get(place.field)
    (own, host) = (try field.format.read(step.before), try field.format.read(step.after))
    :set(FieldCorrection { code: place.field, name: field.name, own, host })
  }

  kind_name = declared.kinds[column.kind].name
  Correction { kind: Kind { code: column.kind }, kind_name, id: place.id, action }
}

fn Correction.field_name(self) -> Str {
  if @action is :set(field) { field.name } else { "" }
}
