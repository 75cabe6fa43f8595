import ./deltas { Place }
import ./values { Value }

fn mismatch(id: Int, field: u64, before: u64, ours: u64, theirs: u64) -> Mismatch {
  Mismatch { place: Place { id, field }, before, ours, theirs }
}

fn code_of<T: Value>(edit declared: Schema, kind: schema.Kind, name: Str) -> u64 {
  declared.field<T>(kind, name).column.code()
}

fn lines(declared: Schema, mismatches: [Mismatch]) -> List<Text>? {
  (try describe(declared, mismatches)).map(difference => "{difference}")
}

test "values are printed in their own types, sorted by id and name" {
  var declared = Schema.new()
  truck = declared.kind("truck")
  gear = code_of<Int>(edit declared, truck, "gear")
  brake = code_of<Bool>(edit declared, truck, "brake")
  speed = code_of<F32>(edit declared, truck, "speed")
  x = code_of<F64>(edit declared, truck, "x")
  plate = code_of<u64>(edit declared, truck, "plate")
  expect lines(declared, [
    mismatch(10, x, 0, F64(0.3).bits(), F64(0.3).bits() + 1),
    mismatch(10, speed, F32(0.1).bits(), 0, F32(-0.0).bits()),
    mismatch(9, gear, 0, u64.max_value(), 1),
    mismatch(9, plate, 0, 0xbeef, 0),
    mismatch(9, brake, 0, 0, 1),
  ])
    == [
      "truck 9, brake: was false, and became false here but true there",
      "truck 9, gear: was 0, and became -1 here but 1 there",
      "truck 9, plate: was 0x0000000000000000, and became 0x000000000000beef here but"
        + " 0x0000000000000000 there",
      "truck 10, speed: was 0.1, and became 0 here but -0 there",
      "truck 10, x: was 0, and became 0.3 here but 0.30000000000000004 there",
    ]
}

test "an object that only one player has is listed without its fields" {
  var declared = Schema.new()
  cargo = declared.kind("cargo")
  mass = code_of<Int>(edit declared, cargo, "mass")
  expect lines(declared, [
    mismatch(1, mass, 0, 5, 0),
    mismatch(1, cargo.code, 0, 1, 0),
    mismatch(2, cargo.code, 1, 1, 0),
    mismatch(2, mass, 5, 5, 0),
  ]) == ["cargo 1: spawned only here", "cargo 2: despawned only there"]
}

test "a field or a value that the schema doesn't allow is refused" {
  var declared = Schema.new()
  truck = declared.kind("truck")
  brake = code_of<Bool>(edit declared, truck, "brake")
  speed = code_of<F32>(edit declared, truck, "speed")
  expect describe(declared, [mismatch(1, each(brake, speed, truck.code, 7), 0, 0, 1 << 40)]) is none
}

test "the reports that blame no field say so" {
  report: Report = each(
    Report.changes_lost(4),
    Report.predates_history(4),
    Report.no_difference(4, 9),
    Report.no_shared_ticks,
  )

  expect "{report}".ends_with("No field is blamed.")
  expect "{report}".contains("predates the history") == (report is not :changes_lost(_))
}
