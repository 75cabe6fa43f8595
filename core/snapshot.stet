// A copy of the world, for a search to wind back and forth.

import ./batch { Flip }
import ./cells { Cells, Column, run_size }

type Words = whole(List<u64>) | part(Map<Int, u64>)

pub type Snapshot { words: Words, pub readonly columns: List<Column> }

// The word in a cell, if it was copied.
pub spec fn Snapshot.get(self, at: Int) -> u64? {
  match @words {
    :whole(words) => words.get(at)
    :part(words) => words.get(at)
  }
}

// Whether it has a cell, and the tag of that cell's object.
pub spec fn Snapshot.covers(self, at: Int) -> Bool {
  @columns.get(at / run_size) is some(column)
    and @get(at) is not none
    and column.offset <= at
    and @get(at - column.offset) is not none
}

pub spec fn Snapshot.is_from(self, world: Cells) -> Bool {
  @columns == world.columns
    and every at: Int { @get(at) is none or @get(at) == world.words.get(at) }
}

pub fn Snapshot.whole(world: Cells) -> Snapshot {
  claim result.is_from(world) and every at in 0..world.words.size { result.covers(at) }

  Snapshot { words: :whole(world.words), columns: world.columns }
}

// Copies only the cells that are given, and their objects' tags.
pub fn Snapshot.part(world: Cells, positions: [Size]) -> Snapshot {
  claim result.is_from(world) and every at in positions { result.covers(at) }

  var words = Map<Int, u64>()
  for at in positions {
    row = at - world.columns[at / run_size].offset
    words[at] = world.words[at]
    words[row] = world.words[row]
  }

  Snapshot { words: :part(words), columns: world.columns }
}

pub fn Snapshot.column_at(self, at: Size) -> Column { @columns[at / run_size] }

pub inline fn Snapshot.word_at(self, at: Int) -> u64 {
  proved require @get(at) is not none
  claim never panics
  claim result == @get(at)

  match @words {
    :whole(words) => words[at]
    :part(words) => words[at]
  }
}

// Makes a change, or undoes it.
pub inline fn Snapshot.flip(edit self, flip: Flip) {
  proved require @get(flip.at) is not none
  claim never panics
  claim @columns == old @columns and every at: Int {
    @get(at)
      == if at == flip.at and (old self).get(at) is some(word) {
        word ^ flip.bits
      } else {
        (old self).get(at)
      }
  }

  match edit @words {
    :whole(words) => words[flip.at] ^= flip.bits
    :part(words) => words[flip.at] ^= flip.bits
  }
}
