part of archive

spec fn covers(world: Snapshot, flips: Flips) -> Bool {
  every number in flips.oldest..flips.end { world.covers(flips.all()[number].at) }
}

// Whether the cells that were copied are as some entries leave them.
spec fn shows(world: Snapshot, entries: [Entry]) -> Bool {
  every at: Size { shows_cell(world, entries, at) }
}

spec fn shows_cell(world: Snapshot, entries: [Entry], at: Size) -> Bool {
  word = world.get(at) else return true
  column = world.columns.get(at / run_size) else return true
  at % run_size < cells.label_size or word == word_in(entries, at, blank_of(at, column))
}

spec fn remembers(despawned: u64, last: Entry) -> Bool {
  not last.is_despawning() or despawned == last.tag()
}

proof fn flipping_again_undoes(entries: [Entry], from: Int, at: Int, blank: u64) {
  require 0 <= from <= entries.size
  claim word_in(entries, at, blank) ^ word_in(entries[from..], at, 0)
    == word_in(entries[..from], at, blank)

  if from < entries.size {
    flipping_again_undoes(entries[..entries.size - 1], from, at, blank)
  }
}

proof fn flips_join(word: u64, bits: u64, more: u64) {
  claim (word ^ bits) ^ more == word ^ (bits ^ more)
}
