import ../deltas { Change, delta_of, effect_on_sum }

type Index = Int where 0 <= it < 3
type Writes = List<(Index, Index)>

// Makes the writes to a world of three fields, and returns what they did.
fn play(edit world: [u64; 3], writes: Writes) -> Delta {
  delta_of(writes.map(((id, value)) => {
    Change { id, field: 7, before: replace(edit world[id], u64(value)), after: u64(value) }
  }))
}

test "the mismatches are the fields that differ in the whole worlds" (a: Writes, b: Writes) {
  start: [u64; 3] = [0, 1, 2]
  var ours = copy start, theirs = copy start
  (our_delta, their_delta) = (play(edit ours, a), play(edit theirs, b))

  var expected = List<Mismatch>()
  for id in 0..3 {
    if ours[id] == theirs[id] { continue }
    place = Place { id, field: 7 }
    expected.push(Mismatch { place, before: start[id], ours: ours[id], theirs: theirs[id] })
  }

  expect find_mismatches(our_delta, their_delta).sorted_by(found => found.place.id) == expected
  expect start_alike(our_delta, their_delta)
  expect (effect_on_sum(our_delta) == effect_on_sum(their_delta)) == (ours == theirs)
}

test "deltas that give a field different first values didn't start alike" {
  var ours: [u64; 3] = [0, 1, 2], theirs: [u64; 3] = [0, 0, 2]
  expect not start_alike(play(edit ours, [(1, 2)]), play(edit theirs, [(1, 2)]))
}
