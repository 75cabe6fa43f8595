// A game for the other tests to play, with many objects, ids of any size, and any value of every
// type. Each player also keeps the world whole, for the model of differences and corrections.

import convoy { Field, Kind, Limits, Reading, Schema, Tracker }
import random
import splitmix
import ./models/differences_and_corrections { Key, StartBits, World, kind_names }

pub data Fields {
  kind: Kind,
  brake: Field<Bool>,
  fuel: Field<Int>,
  plate: Field<u64>,
  speed: Field<F32>,
  x: Field<F64>,
}

pub data WidePlayer {
  kinds: List<Fields>,
  starts: StartBits,
  tracker: Tracker,
  world: World = Map(),
}

pub fn WidePlayer.new(starts: StartBits = [[0; 5]; 2]) -> WidePlayer {
  var schema = Schema.new()
  kinds = List.filled_by(2, at => {
    (kind, start) = (schema.kind(kind_names[at]), starts[at])
    Fields {
      kind,
      x: schema.field<F64>(kind, "x", F64.from_bits(start[4])),
      fuel: schema.field<Int>(kind, "fuel", Int.wrap(start[1])),
      brake: schema.field<Bool>(kind, "brake", start[0] == 1),
      speed: schema.field<F32>(kind, "speed", F32.from_bits(u32.wrap(start[3]))),
      plate: schema.field<u64>(kind, "plate", start[2]),
    }
  })

  WidePlayer { kinds, starts, tracker: Tracker(schema, Limits { changes: 50_000 }) }
}

// Makes a field's value from any 64 bits.
fn reading_of(field: Size, bits: u64) -> Reading {
  match field {
    0 => :bool(bits % 2 == 1)
    1 => :int(Int.wrap(bits))
    2 => :u64(bits)
    3 => :f32(F32.from_bits(u32.wrap(bits)))
    else => :f64(F64.from_bits(bits))
  }
}

// A value's field and bits. Unlike a float, these are only equal to themselves.
pub fn bits_of(reading: Reading) -> (Size, u64) {
  match reading {
    :bool(flag) => (0, u64(Int(flag)))
    :int(n) => (1, u64.wrap(n))
    :u64(bits) => (2, bits)
    :f32(x) => (3, u64(x.bits()))
    :f64(x) => (4, x.bits())
  }
}

pub fn WidePlayer.toggle(edit self, key: Key) {
  kind = copy @kinds[key.0].kind
  if @world.swap_remove(key) is not none {
    @tracker.despawn(@tracker.find(kind, key.1) else panic("it was spawned"))
  } else {
    _ = @tracker.spawn(kind, key.1)
    @world[key] = @starts[key.0]
  }
}

pub fn WidePlayer.set(edit self, key: Key, field: Size, bits: u64) {
  if not @world.has(key) { @toggle(key) }
  fields = copy @kinds[key.0]
  object = @tracker.find(fields.kind, key.1) else panic("it was spawned")
  reading = reading_of(field, bits)
  match reading {
    :bool(flag) => @tracker.set(object, fields.brake, flag)
    :int(n) => @tracker.set(object, fields.fuel, n)
    :u64(word) => @tracker.set(object, fields.plate, word)
    :f32(x) => @tracker.set(object, fields.speed, x)
    :f64(x) => @tracker.set(object, fields.x, x)
  }

  @world[key][field] = bits_of(reading).1
}

// These include -0, an infinity and a NaN of each width, and the ends of an Int.
const odd_bits: [u64; 10] = [
  0,
  1,
  1 << 31,
  0x7f80_0000,
  0xffc0_0001,
  1 << 32,
  0x7ff0_0000_0000_0000,
  0x7fff_ffff_ffff_ffff,
  0x8000_0000_0000_0000,
  0xffff_ffff_ffff_ffff,
]

pub fn any_bits(edit rng: random.Rng) -> u64 {
  if rng.below(3) == 0 { return odd_bits[rng.below(odd_bits.size)] }
  splitmix.mix(u64(rng.below(1 << 50))) >> rng.below(8).pow(2)
}

// About half of the fields have a starting value.
pub fn random_starts(edit rng: random.Rng) -> StartBits {
  var starts: StartBits = [[0; 5]; 2]
  for edit row in starts {
    for field, edit start in row {
      if rng.below(2) == 0 { start = bits_of(reading_of(field, any_bits(edit rng))).1 }
    }
  }

  starts
}

// Two players of one game.
pub fn random_players(edit rng: random.Rng) -> [WidePlayer; 2] {
  starts = random_starts(edit rng)
  [WidePlayer(starts), WidePlayer(starts)]
}

// Players who are given the same generator make the same moves.
pub fn WidePlayer.move_at_random(edit self, ids: [Int], take rng: random.Rng, count: Size) {
  for _ in 0..count {
    key: Key = (rng.below(2), ids[rng.below(ids.size)])
    if rng.below(5) == 0 { @toggle(key) } else { @set(key, rng.below(5), any_bits(edit rng)) }
  }
}
