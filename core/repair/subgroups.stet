// The first steps of a repair: narrowing two whole worlds to a few objects, so that the host
// needn't send them all. Objects are dealt by id into 256 groups, and each group into 256
// subgroups.

import ../world { World }
import ../zobrist

// How much each group, or each subgroup, adds to the checksum. Those that have no objects are left
// out, so a small world has few sums.
pub type Sums = Map<u16, u64>

pub fn subgroup_of(id: Int) -> u16 { u16(zobrist.hash_id(id) >> 48) }

// The group that a subgroup is in.
pub fn parent_of(subgroup: u16) -> u16 { subgroup >> 8 }

// The sum of each subgroup.
pub fn sums_of(world: World) -> Sums {
  var sums = Sums()
  for kind, info in world.schema.kinds {
    for id, row in world.rows_of(kind) {
      edit sum = sums.get_or_insert(subgroup_of(id), 0)
      for column in info.columns {
        word = world.word_at(proof_only(id), row, column)
        sum = sum +% zobrist.effect(id, column.code(), before: 0, after: word)
      }
    }
  }

  sums
}

// Adds up the subgroups of each group.
pub fn by_group(subgroups: Sums) -> Sums {
  var groups = Sums()
  for subgroup, part in subgroups {
    edit sum = groups.get_or_insert(parent_of(subgroup), 0)
    sum = sum +% part
  }

  groups
}

// Keeps the subgroups of the given groups.
pub fn within(subgroups: Sums, groups: Set<u16>) -> Sums {
  claim is_within(result, subgroups, groups)

  subgroups.filter((subgroup, _) => groups.has(parent_of(subgroup)))
}

pub spec fn is_within(kept: Sums, subgroups: Sums, groups: Set<u16>) -> Bool {
  every subgroup: u16 {
    kept.get(subgroup)
      == if groups.has(parent_of(subgroup)) { subgroups.get(subgroup) } else { none }
  }
}

pub fn total_sum(sums: Sums) -> u64 {
  var sum: u64 = 0
  for _, part in sums { sum = sum +% part }
  sum
}

// The groups or subgroups that the players disagree on.
pub fn disputed_numbers(ours: Sums, theirs: Sums) -> Set<u16> {
  claim every number: u16 {
    result.has(number) == (ours.get(number) != theirs.get(number))
  }

  var found = Set<u16>()
  for number, sum in ours {
    invariant every each: u16 {
      found.has(each)
        == (ours.has(each) and not _rest.has(each) and ours.get(each) != theirs.get(each))
    }

    if theirs.get(number) != sum { found.add(number) }
  }

  for number, _ in theirs {
    invariant every each: u16 {
      found.has(each)
        == ((ours.has(each) or not _rest.has(each)) and ours.get(each) != theirs.get(each))
    }

    if not ours.has(number) { found.add(number) }
  }

  found
}
