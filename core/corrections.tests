import ./values { Value }

// Each step is an id, a code, and the words before and after.
fn delta_with(steps: [(Int, u64, u64, u64)]) -> Delta {
  Map.of(steps, ((id, field, before, after)) => (Place { id, field }, Step { before, after }))
}

test "corrections are sorted, with fields after a spawn and none after a despawn" {
  var declared = Schema.new()
  (truck, cargo) = (declared.kind("truck"), declared.kind("cargo"))
  speed = declared.field<F64>(truck, "speed").column.code()
  nameless = declared.field<Bool>(truck, "").column.code()
  delta = delta_with([
    (10, speed, 0, F64(-0.0).bits()),
    (10, nameless, 0, 1),
    (10, truck.code, 0, 1),
    (-9, nameless, 1, 0),
    (-9, truck.code, 1, 0),
    (11, cargo.code, 0, 1),
  ])

  list = describe(declared, delta) else panic("the delta fits the schema")
  expect "{Corrections { tick: 4, list }}".lines() == [
    "To reach the host's world at the start of tick 4:",
    "  cargo 11: spawn",
    "  truck -9: despawn",
    "  truck 10: spawn",
    "  truck 10, : set from false to true",
    "  truck 10, speed: set from 0 to -0",
  ]
}

expect "{Corrections { tick: 4, list: [] }}"
  == "The world is already the host's at the start of tick 4."

test "a word that the field can't have isn't described, whichever player has it" {
  var declared = Schema.new()
  truck = declared.kind("truck")
  (field, word) = each(
    (declared.field<Bool>(truck, "brake").column.code(), u64(2)),
    (declared.field<F32>(truck, "speed").column.code(), u64(1) << 32),
    (declared.field<F64>(truck, "x").column.code(), u64(0x7ff0_0000_0000_0001)),
  )

  expect describe(declared, delta_with([(1, field, 0, word)])) is none
  expect describe(declared, delta_with([(1, field, word, 0)])) is none
}

type Gear = neutral | low | high

Gear is Value {
  format = :int
  fn to_word(self) -> u64 { u64(Int(self)) }
}

Gear is Readable {
  fn from_word(word: u64) -> Gear? { try Gear.all.get(Int.wrap(word)) }
}

test "a game tells a correction's kind and field by what it declared, and reads its own type" {
  var declared = Schema.new()
  (truck, van) = (declared.kind("truck"), declared.kind("van"))
  (gear, vans_gear) = (declared.field<Gear>(truck, "gear"), declared.field<Gear>(van, "gear"))
  smoke = declared.cosmetic_field<Int>(truck, "smoke")
  delta = delta_with([(1, gear.column.code(), 1, 2), (2, gear.column.code(), 0, 3)])
  some([first, second]) = describe(declared, delta) else panic("there are two steps")
  expect first.kind == truck and first.kind != van

  :set(change) = first.action else panic("it sets a field")
  expect change.is_for(gear) and not change.is_for(vans_gear) and not change.is_for(smoke)
  expect change.own_value(gear) == :low and change.host_value(gear) == :high
  expect change.own_value(vans_gear) is none and change.host_value(vans_gear) is none
  expect second.action is :set(stray) and stray.is_for(gear) and stray.host_value(gear) is none
}
