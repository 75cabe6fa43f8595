part of journal

pub proof fn one_more_entry(entries: [Entry], entry: Entry) {
  require are_coherent(entries), entry.follows(entries)
  claim are_coherent(entries + [entry])

  unfold are_coherent(entries)
  prove every number in 0..=entries.size { (entries + [entry])[..number] == entries[..number] }
}

pub proof fn entry_follows(entries: [Entry], number: Int) {
  require are_coherent(entries), 0 <= number < entries.size
  claim entries[number].follows(entries[..number])
}

pub proof fn untouched_cell_is_blank(entries: [Entry], at: Int, blank: u64) {
  require every entry in entries { entry.flip.at != at }
  claim word_in(entries, at, blank) == blank
}

pub proof fn changes_have_steps(past: Past, tick: Int, changes: [Change]) {
  require past.is_valid(), past.retains(tick), past.has_changes(tick, changes)
  claim every place: Place { past.has_step(tick, place, step_of(changes, place)) } by {
    step_spans_changes(past.entries, past.start_of(tick), changes, place)
  }
}

proof fn step_spans_changes(entries: [Entry], from: Int, changes: [Change], place: Place) {
  require are_coherent(entries), 0 <= from, from + changes.size <= entries.size
  require every at, change in changes { change == entries[from + at].change }

  spec before = value_in(entries[..from], place)
  spec after = value_in(entries[..from + changes.size], place)
  claim if step_of(changes, place) is some(step) {
    step.before == before and step.after == after
  } else {
    before == after
  }

  if changes.size > 0 {
    step_spans_changes(entries, from, changes[..changes.size - 1], place)
    entry_follows(entries, from + changes.size - 1)
  }
}
