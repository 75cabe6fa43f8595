// The running checksum, and the latest few changes.
//
// Each change takes its old word's hash out of the sum, and adds its new one's. That's several
// times faster for eight changes at once, so they wait here until there's a batch of them. The
// batch has a fixed size, so a change and a look at the sum both still take constant time.

part proofs/batch

import splitmix
import ./zobrist

pub const batch_size = 256

// A change, as the history keeps it: which bits of which cell were flipped.
pub data Flip { at: Size, bits: u64 }

type Count = Int where 0 <= it <= batch_size

pub type Batch {
  // For each change, the cell, its flipped bits, and its key XOR its old word.
  pub readonly cells: [u64; batch_size] = [0; batch_size],
  pub readonly bits: [u64; batch_size] = [0; batch_size],
  inputs: [u64; batch_size] = [0; batch_size],
  pub readonly count: Count = 0,
  // The sum covers this many of the changes, and those of all earlier batches.
  hashed: Count = 0,
  hashed_sum: u64 = 0,
  pub readonly flips: ProofOnly<List<Flip>> = proof_only([]),
}
  claim @hashed <= @count
  claim @flips.size == @count
    and every slot, flip in @flips { @cells[slot] == flip.at and @bits[slot] == flip.bits }

// The sum after all the changes, whether or not they've been hashed yet.
pub spec fn Batch.total(self) -> u64 {
  opaque

  @hashed_sum +% plain_effect(@inputs[@hashed..@count], @bits[@hashed..@count])
}

// Starts with no changes, from the given sum.
pub fn Batch.new(sum: u64) -> Batch {
  claim result.count == 0 and result.total() == sum

  Batch { hashed_sum: sum }
}

pub fn Batch.is_full(self) -> Bool { @count == batch_size }

// Adds a change, unless the value stayed the same. That's hard to predict, so it takes no branch.
pub inline fn Batch.push(edit self, at: Size, key: u64, before: u64, after: u64) {
  require not @is_full()
  claim @total() == (old self).total() -% zobrist.hash(key, before) +% zobrist.hash(key, after)
  claim @flips
    == old @flips + if before == after { [] } else { [Flip { at, bits: before ^ after }] }

  spec was = self
  (slot, bits) = (@count, before ^ after)
  @cells[slot] = u64(at)
  @bits[slot] = bits
  @inputs[slot] = key ^ before
  @count = slot + Int(bits != 0)
  @flips = proof_only(if bits == 0 { @flips } else { @flips + [Flip { at, bits }] })
  prove @inputs[@hashed..slot] == was.inputs[@hashed..slot]
  prove @bits[@hashed..slot] == was.bits[@hashed..slot]
  proof effect_of_change(key, before, after)
}

// Adds a change whose effect on the sum doesn't follow from its bits.
pub fn Batch.push_with_effect(edit self, flip: Flip, effect: u64) {
  require not @is_full()
  claim @total() == (old self).total() +% effect
  claim if flip.bits != 0 { @flips == old @flips + [flip] }

  @push(flip.at, key: 0, before: 0, after: flip.bits)
  @hashed_sum = @hashed_sum +% effect -% zobrist.hash(0, flip.bits)
}

pub fn Batch.flip(self, slot: Size) -> Flip {
  claim if slot < @count { result == @flips[slot] }

  Flip { at: Int(@cells[slot]), bits: @bits[slot] }
}

pub fn Batch.sum(self) -> u64 {
  claim result == @total()

  @hashed_sum +% effect_of(@inputs[@hashed..@count], @bits[@hashed..@count])
}

// Returns the sum, and keeps it so that these changes needn't be hashed again.
pub fn Batch.settle(edit self) -> u64 {
  claim result == @total() and @total() == (old self).total()

  @hashed_sum = @sum()
  @hashed = @count
  @hashed_sum
}

// Forgets the changes, and keeps their sum.
pub fn Batch.clear(edit self) {
  claim @count == 0 and @total() == (old self).total()

  @hashed_sum = @sum()
  (@hashed, @count, @flips) = (0, 0, proof_only([]))
}

simd fn effect_of(inputs: [u64], bits: [u64]) -> u64 {
  require inputs.size == bits.size
  claim result == plain_effect(inputs, bits)

  var sums = [u64(0); 8], at: Size = 0
  while at + 8 <= inputs.size {
    invariant at <= inputs.size and wrapped_sum(sums) == plain_effect(inputs[..at], bits[..at])

    for k in 0..8 {
      invariant wrapped_sum(sums) == plain_effect(inputs[..at + k], bits[..at + k])

      sums[k] = sums[k] +% effect_of_one(inputs[at + k], bits[at + k])
    }

    at += 8
  }

  var sum: u64 = 0
  for k in 0..8 {
    invariant sum == wrapped_sum(sums[..k])

    sum = sum +% sums[k]
  }

  for k in at..inputs.size {
    invariant sum == plain_effect(inputs[..k], bits[..k])

    sum = sum +% effect_of_one(inputs[k], bits[k])
  }

  sum
}

// This is the new hash less the old one, without the term that they share.
inline fn effect_of_one(input: u64, bits: u64) -> u64 {
  splitmix.mix(input ^ bits) -% splitmix.mix(input)
}
