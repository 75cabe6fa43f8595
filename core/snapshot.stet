// A copy of the world, for a search to wind back and forth.

import ./batch { Flip }
import ./cells { Cells, Column, run_size }

type Words = whole(List<u64>) | part(Map<Int, u64>)

pub type Snapshot { words: Words, columns: List<Column> }

pub fn Snapshot.whole(world: Cells) -> Snapshot {
  Snapshot { words: :whole(world.words), columns: world.columns }
}

// Copies only the cells that are given, and their objects' tags.
pub fn Snapshot.part(world: Cells, positions: [Size]) -> Snapshot {
  var words = Map<Int, u64>()
  for at in positions {
    row = at - world.columns[at / run_size].offset
    words[at] = world.words[at]
    words[row] = world.words[row]
  }

  Snapshot { words: :part(words), columns: world.columns }
}

pub fn Snapshot.column_at(self, at: Size) -> Column { @columns[at / run_size] }

pub inline fn Snapshot.word_at(self, at: Int) -> edit u64 {
  match edit @words {
    :whole(words) => words[at]
    :part(words) => words[at]
  }
}

// Makes a change, or undoes it.
pub inline fn Snapshot.flip(edit self, flip: Flip) { @word_at(flip.at) ^= flip.bits }
