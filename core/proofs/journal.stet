part of journal

pub proof fn one_more_entry(entries: [Entry], entry: Entry) {
  require are_coherent(entries), entry.follows(entries)
  claim are_coherent(entries + [entry])
}

pub proof fn entry_follows(entries: [Entry], number: Int) {
  require are_coherent(entries), 0 <= number < entries.size
  claim entries[number].follows(entries[..number])
}

pub proof fn untouched_cell_is_blank(entries: [Entry], at: Int, blank: u64) {
  require every entry in entries { entry.flip.at != at }
  claim word_in(entries, at, blank) == blank
}

pub proof fn changes_have_steps(past: Past, tick: Int, changes: [Change]) {
  require past.is_valid(), past.retains(tick), past.has_changes(tick, changes)
  claim every place: Place { past.has_step(tick, place, step_of(changes, place)) } by {
    step_spans_changes(past.entries, past.start_of(tick), changes, place)
  }
}

proof fn step_spans_changes(entries: [Entry], from: Int, changes: [Change], place: Place) {
  require are_coherent(entries), 0 <= from, from + changes.size <= entries.size
  require every at, change in changes { change == entries[from + at].change }

  spec before = stored_word_in(entries[..from], place)
  spec after = stored_word_in(entries[..from + changes.size], place)
  claim if step_of(changes, place) is some(step) {
    step.before == before and step.after == after
  } else {
    before == after
  }

  if changes.size > 0 {
    step_spans_changes(entries, from, changes[..changes.size - 1], place)
  }
}

// The sum depends only on the words that some entries lead to, and not on the route.
pub proof fn sum_is_of_stored_words(a: [Entry], b: [Entry]) {
  require are_coherent(a), are_coherent(b)
  require every place: Place { stored_word_in(a, place) == stored_word_in(b, place) }
  claim sum_of(a) == sum_of(b)

  places = places_in(a + b)
  sum_is_over_places(a, a.size, places)
  sum_is_over_places(b, b.size, places)
  sum_same(places, place => hash_in(a, place), place => hash_in(b, place))
}

spec fn hash_in(entries: [Entry], place: Place) -> Int {
  zobrist.hash(key_of(place), stored_word_in(entries, place))
}

spec fn places_in(entries: [Entry]) -> [Place] {
  claim are_distinct(result) and every entry in entries { result.has(entry.place()) }

  last = entries.last() else return []
  earlier = places_in(entries[..entries.size - 1])
  if earlier.has(last.place()) { earlier } else { earlier + [last.place()] }
}

spec fn are_distinct(places: [Place]) -> Bool {
  every j in 0..places.size {
    every i in 0..j { places[i] != places[j] }
  }
}

proof fn sum_is_over_places(entries: [Entry], count: Int, places: [Place]) {
  require are_coherent(entries), 0 <= count <= entries.size, are_distinct(places)
  require every entry in entries { places.has(entry.place()) }
  decreases count
  claim sum_of(entries[..count])
    == places.sum(place => hash_in(entries[..count], place)).floor_mod(1 << 64)

  if count == 0 { return }

  sum_is_over_places(entries, count - 1, places)
  at = places.find(entries[count - 1].place()) else 0
  sum_differs_at(
    places,
    at,
    place => hash_in(entries[..count], place),
    place => hash_in(entries[..count - 1], place),
  )
}
