// Hosts who don't run this package, and make their sums fit whatever they send.

import ./schema { Schema }
import ./zobrist

// A value as an excerpt has it: a code, an id and a word.
type Forged = (u64, Int, u64)

data Codes { declared: Schema, truck: u64, brake: u64, speed: u64, van: u64 }

fn Codes.new() -> Codes {
  var declared = Schema.new()
  truck = declared.kind("truck")
  brake = declared.field<Bool>(truck, "brake").column.code()
  speed = declared.field<F32>(truck, "speed").column.code()
  van = declared.kind("van").code
  Codes { declared, truck: truck.code, brake, speed, van }
}

// Offers a world to an empty guest, and then sends some objects. Returns the corrections.
fn Codes.forge(self, offered: [Forged], sent: [Forged]) -> List<Text> {
  var sums = Sums(), objects = Excerpt()
  for (field, id, word) in offered {
    edit sum = sums.get_or_insert(subgroups.subgroup_of(id), 0)
    sum = sum +% zobrist.effect(id, field, 0, word)
  }

  for (field, id, word) in sent { objects.get_or_insert(field, Map())[id] = word }

  subject = Subject {
    fingerprint: @declared.fingerprint(),
    tick: 0,
    checksum: subgroups.total_sum(sums),
  }

  var guest = start_repair(World(@declared), checksum: 0)
  for body in [Body.group_sums(subgroups.by_group(sums)), Body.subgroup_sums(sums)] {
    expect guest.receive(bytes.encode(Message { subject, body })) is :send(_)
  }

  last = guest.receive(bytes.encode(Message { subject, body: :objects(objects) }))
  :done(found) = last else panic("that was the last message")
  found.list.map(correction => "{correction}")
}

test "a world that no game could have is refused, even if the sums fit" {
  codes = Codes.new()
  sound: List<Forged> = [(codes.truck, 1, 1), (codes.brake, 1, 1)]
  expect codes.forge(sound, sound) == ["truck 1: spawn", "truck 1, brake: set from false to true"]

  unsound: List<List<Forged>> = [
    [(codes.truck, 1, 2)],
    [(codes.brake, 1, 1)],
    [(codes.van, 1, 1), (codes.brake, 1, 1)],
    [(codes.truck, 1, 1), (codes.brake, 1, 2)],
    [(codes.truck, 1, 1), (codes.speed, 1, 1 << 32)],
    [(codes.truck, 1, 1), (codes.speed, 1, 0x7f80_0001)],
    [(codes.truck, 1, 1), (7, 1, 1)],
  ]

  for world in unsound { expect codes.forge(world, world) fails :inconsistent }
}

test "objects that wouldn't give the offered checksum are refused" {
  codes = Codes.new()
  offered: List<Forged> = [(codes.truck, 1, 1), (codes.brake, 1, 1)]
  others: List<List<Forged>> = [[], [offered[0]], [offered[0], offered[1], (codes.speed, 1, 1)]]
  for sent in others { expect codes.forge(offered, sent) fails :inconsistent }
}

data WideSubject { fingerprint: u64, tick: Int, checksum: u64 }
data WideMessage is Bytes { subject: WideSubject, body: Body }

test "an offer is refused unless a game can start from its tick" {
  declared = Schema.new()
  tick = each(Int.min_value(), -1, 0, 1 << 56, (1 << 56) + 1, 1 << 57, Int.max_value())
  subject = WideSubject { fingerprint: declared.fingerprint(), tick, checksum: 0 }
  opening = bytes.encode(WideMessage { subject, body: :group_sums(Sums()) })
  var guest = start_repair(World(declared), checksum: 0)
  if 0 <= tick <= 1 << 56 {
    expect guest.receive(opening) succeeds
  } else {
    expect guest.receive(opening) fails :malformed
  }
}
