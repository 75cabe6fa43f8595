fn trucks() -> (Tracker, Kind, Field<u64>) {
  var declared = Schema.new()
  truck = declared.kind("truck")
  plate = declared.field<u64>(truck, "plate")
  (Tracker(declared, Limits { changes: 10 }), truck, plate)
}

test "an object whose tag is the mark of a vacant row is given another row" {
  var (tracker, truck, plate) = trucks()
  object =
    tracker.spawn(truck, cells.id_of(truck.code, vacancy_mark(cells.label_size + each(0, 1))))
  expect tracker.checksum() == tracker.checksum_from_scratch()
  tracker.despawn(object)
  expect tracker.set(object, plate, 1) fails :not_spawned(_)
}

test "a value that looks like an object's tag isn't taken for one" {
  var (tracker, truck, plate) = trucks()
  for id in 0..cells.run_size { _ = tracker.spawn(truck, id) }
  host = tracker.find(truck, 0) else panic("it was spawned")
  stranger = Object { id: -1, tag: tag_of(truck.code, -1), row: host.row + plate.column.offset }
  tracker.set(host, plate, stranger.tag)
  expect tracker.set(stranger, plate, 1) fails :not_spawned(-1)
}

test "a field from another schema isn't taken for one whose salt and offset add up to the same" {
  var declared = Schema.new()
  (sign, truck) = (declared.kind("sign"), declared.kind("truck"))
  plate = declared.field<u64>(truck, "plate")
  var tracker = Tracker(declared, Limits { changes: 10 })
  (post, _) = (tracker.spawn(sign, 1), tracker.spawn(truck, 1))

  // Two runs after the signs' tags come the trucks' plates.
  salt = plate.column.salt -% u64(cells.run_size)
  height = Field<u64> { column: Column { kind: sign.code, salt, offset: 2 * cells.run_size } }
  expect tracker.set(post, height, 3) fails :not_in_schema
  expect tracker.checksum() == tracker.checksum_from_scratch()
}

test "the search that the proofs are about ends in a report" {
  var (one, truck, plate) = trucks()
  var other = copy one
  one.set(one.spawn(truck, 7), plate, 1)
  other.set(other.spawn(truck, 7), plate, 2)
  expect one.end_tick() != other.end_tick()
  expect search.investigate(one.search(), other.search()) is :diverged(0, [_])
}

test "the repair that the proofs are about ends in corrections" {
  var (host, truck, plate) = trucks()
  guest = copy host
  host.set(host.spawn(truck, 7), plate, 1)
  _ = host.end_tick()
  expect repair.reconcile(host.offer(), guest.repair()).list.size == 2
}
