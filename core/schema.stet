// The kinds of object in a game's world, and their fields.
//
// Each kind and field is known by a code, which is a hash of its name, and of a field's type and
// starting value. So peers needn't declare them in the same order, or have the same cosmetic
// fields.

import xxh
import ./cells { Column }
import ./values { Format, Value }
import ./zobrist

pub type Kind { internal code: u64 }
pub Kind is Equal

// A cosmetic field has no column of its own, so there's nowhere that its value could be kept. It's
// marked by having that of its kind's tags, which no other field can have, since that takes less
// time to test than an optional does. Only `cosmetic_field` and `is_cosmetic` should rely on this.
pub type Field<T> { internal column: Column }

pub data FieldInfo { kind: u64, name: Text, format: Format }

pub data KindInfo {
  name: Text,
  // The first is for the objects' tags.
  columns: List<Column>,
  // This has the cosmetic fields too.
  field_names: Set<Text>,
} where columns.size >= 1

pub type Schema {
  internal readonly kinds: Map<u64, KindInfo>,
  internal readonly fields: Map<u64, FieldInfo>,
  // The column that has each code, and the kind whose field has each salt. Messages tell columns
  // apart by the one and labels by the other, so a name whose hash would repeat either is refused.
  internal readonly columns: Map<u64, Column>,
  internal readonly salts: Map<u64, u64>,
}
  claim every kind, info in @kinds {
    info.columns[0].salt == 0
      and info.columns[0].start == 0
      and every position, column in info.columns {
        column.kind == kind
          and column.offset == position * cells.run_size
          and @columns.get(column.code()) == column
          and (position == 0 or @salts.get(column.salt) == kind)
      }
  }
  claim every code, column in @columns {
    column.code() == code
      and @kinds.get(column.kind) is some(info)
      and info.columns.get(column.offset / cells.run_size) == column
  }
  claim every method {
    every code, column in old @columns { @columns.get(code) == column }
  }

pub type SchemaError = duplicate_name(Text) | foreign_kind

pub SchemaError is Shown {
  fn text(self) -> Text {
    match self {
      :duplicate_name(name) => "{name} is declared twice"
      :foreign_kind => "the kind comes from another schema"
    }
  }
}

pub fn Schema.new() -> Schema {
  Schema { kinds: Map(), fields: Map(), columns: Map(), salts: Map() }
}

// Declares a kind of object, such as "truck".
pub fn Schema.kind(edit self, name: Str) -> Kind fails SchemaError {
  claim if succeeds { @kinds.get(result.code)?.name == name }

  code = xxh.xxh64(name)
  if @columns.has(code) { fail :duplicate_name(name) }
  tags = Column.of_tags(code)
  @kinds[code] = KindInfo { name, columns: [tags], field_names: Set() }
  @columns[code] = tags
  Kind { code }
}

// Declares a field that all players have to agree on. Each object has `start` there as it's
// spawned, or 0 or false if there's none.
pub fn Schema.field<T: Value>(edit self, kind: Kind, name: Str, start: T? = none) -> Field<T>
    fails SchemaError {
  claim if succeeds { not result.is_cosmetic() and result.column.kind == kind.code }
  claim if succeeds {
    result.column.start == if start is some(given) { given.to_word() } else { 0 }
  }

  claim if succeeds {
    not (old @columns).has(result.column.code())
      and @columns.get(result.column.code()) == result.column
  }

  claim if succeeds {
    @fields.get(result.column.code()) is some(field)
      and field.kind == kind.code
      and field.name == name
      and field.format == T.format
  }

  info = @kinds.get(kind.code) else fail :foreign_kind
  word = start?.to_word() else 0
  suffix = if word == 0 { "" } else { " = {word}" }
  code = xxh.xxh64("{name}: {T.format.name}{suffix}", seed: kind.code)
  column = Column(kind.code, code, info.columns.size, start: word)
  if @columns.has(code) or @salts.has(column.salt) { fail :duplicate_name("{info.name}.{name}") }

  @reserve_name(kind, name)
  @add_column(column)
  @fields[code] = FieldInfo { kind: kind.code, name, format: T.format }
  Field { column }
}

// Declares a field that players may see differently, such as a truck's exhaust smoke.
pub fn Schema.cosmetic_field<T: Value>(edit self, kind: Kind, name: Str) -> Field<T>
    fails SchemaError {
  claim if succeeds { result.is_cosmetic() }

  @reserve_name(kind, name)
  Field { column: Column.of_tags(kind.code) }
}

// The word of the value that the game has in a field, given what's stored for it.
internal spec fn Schema.game_word(self, field: u64, stored_word: u64) -> u64 {
  stored_word ^ (@columns.get(field)?.start else 0)
}

pub fn Field.is_cosmetic(self) -> Bool { @column.holds_tags() }

fn Schema.reserve_name(edit self, kind: Kind, name: Str) fails SchemaError {
  edit info = @kinds.get(kind.code) else fail :foreign_kind
  if info.field_names.has(name) { fail :duplicate_name("{info.name}.{name}") }
  info.field_names.add(name)
}

fn Schema.add_column(edit self, column: Column) {
  proved require not @columns.has(column.code()) and not @salts.has(column.salt)
  proved require @kinds.get(column.kind) is some(info)
    and column.offset == info.columns.size * cells.run_size
  claim @columns.get(column.code()) == column

  @kinds[column.kind].columns.push(column)
  @columns[column.code()] = column
  @salts[column.salt] = column.kind
}

// The checksum of a world with no objects. A field that's at its starting value adds nothing to a
// checksum, so this is what tells players with different starting values apart.
internal fn Schema.empty_checksum(self) -> u64 {
  claim if @columns.all((_, column) => column.start == 0) { result == 0 }

  var sum: u64 = 0
  for code, column in @columns { sum = sum +% zobrist.hash(code, column.start) }
  sum
}

// A hash of the kinds and of the fields that aren't cosmetic. Players can only compare their
// worlds if it's the same for both, so a game can check it as they connect. It covers the seed and
// the empty world's checksum too, since a version of this package with others has other sums for
// the same world.
pub fn Schema.fingerprint(self) -> u64 {
  var sum = zobrist.id_seed +% @empty_checksum()
  for _, info in @kinds {
    for column in info.columns { sum = sum +% column.code() }
  }

  sum
}
