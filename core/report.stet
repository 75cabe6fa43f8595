// What a search found, in the game's own names.

import ./schema { Schema }
import ./search/mismatches { Mismatch }
import ./values { Reading }

// Only the first case blames anything.
pub type Report =
  // The worlds were alike before this tick, and these are the differences at its end.
  | diverged(Int, List<Difference>)
  // The worlds split in this tick, but a player's later changes have overwritten some of its own.
  | changes_lost(Int)
  // This is the oldest tick that both players retain. Its sums differ, and did before it too.
  | predates_history(Int)
  // The sums agree from the first of these ticks to the last, which is all that both retain.
  | no_difference(Int, Int)
  | no_shared_ticks

pub data Difference { kind: Text, id: Int, detail: Detail }

pub type Detail = field(FieldDifference) | spawned_only(Side) | despawned_only(Side)

pub data FieldDifference { name: Text, before: Reading, here: Reading, there: Reading }

// "Here" is the player who has the report, and "there" is the peer.
pub type Side = here | there

pub Report is Shown {
  fn text(self) -> Text {
    match self {
      :diverged(tick, differences) => {
        var text = "The worlds split in tick {tick}."
        for difference in differences { text.add("\n  {difference}") }
        text
      }
      :changes_lost(tick) => "The worlds split in tick {tick}, but its changes are no longer in the"
        + " history. No field is blamed."
      :predates_history(tick) => "The split predates the history: the worlds already differed"
        + " before tick {tick}, the earliest that both players retain. No field is blamed."
      :no_difference(first, last) => "The sums agree in ticks {first} to {last}, so any earlier"
        + " split predates the history, and has healed. No field is blamed."
      :no_shared_ticks => "No tick is retained by both players, so any split predates the history"
        + " that they share. No field is blamed."
    }
  }
}

pub Difference is Shown {
  fn text(self) -> Text {
    match @detail {
      :field(field) => "{@kind} {@id}, {field.name}: was {field.before},"
        + " and became {field.here} here but {field.there} there"
      :spawned_only(side) => "{@kind} {@id}: spawned only {side.name}"
      :despawned_only(side) => "{@kind} {@id}: despawned only {side.name}"
    }
  }
}

// Names the mismatches, and sorts them so that both players list them alike. An object that only
// one player has is listed once, without its fields. Returns none if a field or a value isn't one
// that the schema allows.
pub fn describe(schema: Schema, mismatches: [Mismatch]) -> List<Difference>? {
  proved require every found in mismatches { found.ours != found.theirs }
  claim if result is some(listed) { are_among(listed, mismatches, schema) }

  var differences = List<Difference>(), one_sided = Set<(u64, Int)>()
  for found in mismatches {
    kind = schema.kinds.get(found.place.field) else continue
    if max(found.before, max(found.ours, found.theirs)) > 1 { return none }
    side: Side = if found.ours == found.before { :there } else { :here }
    detail: Detail = if found.before == 0 { :spawned_only(side) } else { :despawned_only(side) }
    differences.push(Difference { kind: kind.name, id: found.place.id, detail })
    one_sided.add((found.place.field, found.place.id))
  }

  for found in mismatches {
    invariant are_among(differences, mismatches, schema)

    if schema.kinds.has(found.place.field) { continue }
    field = try schema.fields.get(found.place.field)
    if one_sided.has((field.kind, found.place.id)) { continue }

    kind = try schema.kinds.get(field.kind)
    column = try schema.columns.get(found.place.field)
    detail: Detail = :field(FieldDifference {
      name: field.name,
      before: try field.format.read(column.decode(found.before)),
      here: try field.format.read(column.decode(found.ours)),
      there: try field.format.read(column.decode(found.theirs)),
    })

    differences.push(Difference { kind: kind.name, id: found.place.id, detail })
  }

  differences.sort_by(difference => (difference.kind[..], difference.id, difference.field_name()))
  differences
}

fn Difference.field_name(self) -> Str {
  if @detail is :field(field) { field.name } else { "" }
}

pub spec fn are_among(differences: [Difference], mismatches: [Mismatch], schema: Schema) -> Bool {
  every difference in differences {
    any found in mismatches { difference.says(found, schema) }
  }
}

// Whether a difference has a mismatch's object, field and values, in the schema's names and types.
internal spec fn Difference.says(self, found: Mismatch, schema: Schema) -> Bool {
  if @id != found.place.id { return false }
  (code, words) = (found.place.field, (found.before, found.ours, found.theirs))
  match @detail {
    :field(shown) => schema.fields.get(code) is some(field)
      and schema.kinds.get(field.kind)?.name == @kind
      and shown.name == field.name
      and shown.before.stands_for(schema.game_word(code, found.before), field.format)
      and shown.here.stands_for(schema.game_word(code, found.ours), field.format)
      and shown.there.stands_for(schema.game_word(code, found.theirs), field.format)
    :spawned_only(side) => schema.kinds.get(code)?.name == @kind
      and words == if side == :here { (0, 1, 0) } else { (0, 0, 1) }
    :despawned_only(side) => schema.kinds.get(code)?.name == @kind
      and words == if side == :here { (1, 0, 1) } else { (1, 1, 0) }
  }
}
