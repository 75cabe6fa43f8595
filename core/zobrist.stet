// The hashes that a checksum is made of.
//
// Each field of each object has a key, under which its stored word is hashed. The checksum is the
// sum of those hashes and the empty world's checksum, which covers the schema's starting values. So
// it doesn't depend on the fields' order. Adding is used and not XOR, under which a mistake that's
// made twice would cancel out.

part proofs/zobrist

import splitmix

// A value is XORed with the hash of its object's id, so one that's the same hash of another id
// could trade places with it unnoticed. This number is random, so that no game hashes ids in the
// same way.
pub const id_seed: u64 = 0x1e63_4831_9721_520d

pub fn hash_id(id: Int) -> u64 {
  claim unhash_id(result) == id

  proof mix_is_undone(u64.wrap(id) ^ id_seed)
  splitmix.mix(u64.wrap(id) ^ id_seed)
}

// The inverse of hash_id. It undoes each step of SplitMix64, whose multipliers have these inverses.
pub fn unhash_id(id_hash: u64) -> Int {
  var word = (id_hash ^ (id_hash >> 31) ^ (id_hash >> 62)) *% 0x3196_42b2_d24d_8ec3
  word = (word ^ (word >> 27) ^ (word >> 54)) *% 0x96de_1b17_3f11_9089
  Int.wrap(word ^ (word >> 30) ^ (word >> 60) ^ id_seed)
}

// A field's code is a hash too, and covers the kind of object.
pub fn key_of(id_hash: u64, field: u64) -> u64 { id_hash ^ field }

// A stored 0 hashes to 0 under every key, so a field at its starting value counts for nothing.
pub fn hash(key: u64, word: u64) -> u64 {
  claim if word == 0 { result == 0 }

  splitmix.mix(key ^ word) -% splitmix.mix(key)
}

// How much a change to one field adds to the checksum.
pub fn effect(id: Int, field: u64, before: u64, after: u64) -> u64 {
  key = key_of(hash_id(id), field)
  hash(key, after) -% hash(key, before)
}
