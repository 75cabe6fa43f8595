part of journal

pub proof fn one_more_entry(entries: [Entry], entry: Entry) {
  require are_coherent(entries), entry.follows(entries)
  claim are_coherent(entries + [entry])

  unfold are_coherent(entries)
  prove every number in 0..=entries.size { (entries + [entry])[..number] == entries[..number] }
}

pub proof fn entry_follows(entries: [Entry], number: Int) {
  require are_coherent(entries), 0 <= number < entries.size
  claim entries[number].follows(entries[..number])
}

pub proof fn untouched_cell_is_blank(entries: [Entry], at: Int, blank: u64) {
  require every entry in entries { entry.flip.at != at }
  claim word_in(entries, at, blank) == blank
}
