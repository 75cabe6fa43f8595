// All that a player has done, as the proofs remember it. None of this is built.
//
// An entry has a change in both of its forms: the flipped bits that the history keeps, and the
// object, the field and its stored words. A list of entries stands for the world that they lead to.

part proofs/journal

import ./batch { Flip }
import ./cells { Column, tag_of }
import ./deltas { Change, Place, Step, step_of }
import ./zobrist

pub spec data Entry {
  change: Change,
  flip: Flip,
  column: Column,
  // Whether a despawn is setting this field to 0, after its row was vacated.
  is_clearing: Bool,
}

pub spec fn Entry.place(self) -> Place { Place { id: @change.id, field: @change.field } }

pub spec fn Entry.tag(self) -> u64 { tag_of(@column.kind, @change.id) }

pub spec fn Entry.is_despawning(self) -> Bool {
  @is_clearing or (@column.holds_tags() and @change.after == 0)
}

// A field has the last word that was stored for it.
pub spec fn stored_word_in(entries: [Entry], place: Place) -> u64 {
  last = entries.last() else return 0
  if last.place() == place {
    last.change.after
  } else {
    stored_word_in(entries[..entries.size - 1], place)
  }
}

// What a field's word is hashed with.
pub spec fn key_of(place: Place) -> u64 { zobrist.key_of(zobrist.hash_id(place.id), place.field) }

pub spec fn Entry.effect(self) -> u64 {
  zobrist.hash(key_of(@place()), @change.after) -% zobrist.hash(key_of(@place()), @change.before)
}

// What some changes add to the empty world's checksum, found one at a time.
pub spec fn sum_of(entries: [Entry]) -> u64 {
  last = entries.last() else return 0
  sum_of(entries[..entries.size - 1]) +% last.effect()
}

// What a cell holds after some changes, if it began by holding `blank`.
pub spec fn word_in(entries: [Entry], at: Int, blank: u64) -> u64 {
  last = entries.last() else return blank
  before = word_in(entries[..entries.size - 1], at, blank)
  if last.flip.at == at { before ^ last.flip.bits } else { before }
}

// A row begins with its vacancy mark, and a field with 0.
pub spec fn blank_of(at: Int, column: Column) -> u64 {
  if column.holds_tags() { u64.wrap(at) } else { 0 }
}

// Whether an entry's two forms say the same, after the earlier entries.
pub spec fn Entry.follows(self, earlier: [Entry]) -> Bool {
  if @flip.at < @column.offset or @change.field != @column.code() { return false }
  if @change.before != stored_word_in(earlier, @place()) { return false }

  row = @flip.at - @column.offset
  occupant = word_in(earlier, row, u64(row))
  if @column.holds_tags() {
    return not @is_clearing
      and @column.salt == 0
      and @tag() != row
      and @flip.bits == @tag() ^ u64(row)
      and ((occupant == row and @change.before == 0 and @change.after == 1)
        or (occupant == @tag() and @change.before == 1 and @change.after == 0))
  }

  @change.before == word_in(earlier, @flip.at, 0)
    and @flip.bits == @change.before ^ @change.after
    and if @is_clearing {
      occupant == row
        and earlier.last() is some(last)
        and last.is_despawning()
        and last.tag() == @tag()
    } else {
      occupant == @tag() and occupant != row
    }
}

pub spec fn are_coherent(entries: [Entry]) -> Bool {
  opaque

  every number, entry in entries { entry.follows(entries[..number]) }
}

// The entries, and where the retained ticks are among them.
pub spec data Past {
  entries: List<Entry>,
  first_tick: Int,
  // The number of each retained tick's first entry, and then that of the tick in progress.
  starts: List<Int>,
  max_changes: Int,
}

pub spec fn Past.is_valid(self) -> Bool {
  are_coherent(@entries) and every j, start in @starts {
    0 <= start <= @entries.size
      and (every i in 0..j { @starts[i] <= start })
      and (start == @entries.size or not @entries[start].is_clearing)
  }
}

pub spec fn Past.retains(self, tick: Int) -> Bool { 0 <= tick - @first_tick < @starts.size - 1 }

// The number of entries before a tick.
pub spec fn Past.start_of(self, tick: Int) -> Int {
  (@starts.get(tick - @first_tick) else 0).clamp(0, @entries.size)
}

// The world as a retained tick began, or as the one in progress did.
pub spec fn Past.before(self, tick: Int) -> [Entry] { @entries[..@start_of(tick)] }

// Whether a tick has changes, and the limit has been passed since it began.
pub spec fn Past.has_lost(self, tick: Int) -> Bool {
  @start_of(tick) < @start_of(tick + 1) and @entries.size - @start_of(tick) > @max_changes
}

// Whether a step is what a tick did to a field. No step means that the field stayed the same.
pub spec fn Past.has_step(self, tick: Int, place: Place, step: Step?) -> Bool {
  (before, after) = (stored_word_in(@before(tick), place), stored_word_in(@before(tick + 1), place))
  if step is some(taken) {
    taken.before == before and taken.after == after
  } else {
    before == after
  }
}

// Whether these are all the changes that were made in a tick.
pub spec fn Past.has_changes(self, tick: Int, changes: [Change]) -> Bool {
  changes.size == @start_of(tick + 1) - @start_of(tick)
    and every at, change in changes { change == @entries[@start_of(tick) + at].change }
}
