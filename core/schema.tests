fn truck_with(names: [Str], cosmetic_names: [Str] = []) -> Schema {
  var schema = Schema.new()
  truck = schema.kind("truck")
  for name in cosmetic_names { _ = schema.cosmetic_field<Int>(truck, name) }
  for name in names { _ = schema.field<Int>(truck, name) }
  schema
}

test "the order of fields and the cosmetic ones don't affect the fingerprint" {
  expect truck_with(["fuel", "gear"]).fingerprint()
    == truck_with(["gear", "fuel"], ["smoke"]).fingerprint()
}

test "the name and type of a field affect the fingerprint" {
  var with_float = truck_with([])
  _ = with_float.field<F64>(Kind { code: xxh.xxh64("truck") }, "fuel")
  others = [with_float, truck_with([]), truck_with(["gear"]), truck_with(["fuel", "gear"])]
  expect others.all(other => other.fingerprint() != truck_with(["fuel"]).fingerprint())
}

test "a name can't be declared twice, but two kinds can share a field's name" {
  var schema = Schema.new()
  truck = schema.kind("truck")
  trailer = schema.kind("trailer")
  _ = schema.field<Int>(truck, "mass")
  expect schema.field<Int>(trailer, "mass") succeeds
  expect schema.kind("truck") fails :duplicate_name("truck")
  expect schema.field<F64>(truck, "mass") fails :duplicate_name("truck.mass")
  expect schema.cosmetic_field<Int>(truck, "mass") fails :duplicate_name("truck.mass")
}

test "a kind from another schema is refused" {
  var ships = Schema.new(), trucks = truck_with([])
  expect trucks.field<Int>(ships.kind("ship"), "draft") fails :foreign_kind
}

// These names were found by running xxh64 backward.
test "a name whose hash collides with another's is refused" {
  var schema = truck_with(["fuel"])
  (truck, trailer) = (Kind { code: xxh.xxh64("truck") }, schema.kind("trailer"))

  // The first two have the code of fuel, the third that of truck, and the last the salt of fuel.
  expect schema.kind("f0006118Aq1zt3UE") fails :duplicate_name(_)
  expect schema.field<Int>(truck, "f0183248JMqna4bc") fails :duplicate_name(_)
  expect schema.field<Int>(trailer, "f0033292GleXCmXY") fails :duplicate_name(_)
  expect schema.field<Int>(trailer, "f0052347gNaH9xpI") fails :duplicate_name(_)
}
