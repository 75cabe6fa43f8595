import convoy { Correction, Limits, Object, Offer, Repair, Tracker }
import ./game { Game, end_ticks, exchange, investigate, new_game, other_build }

data Player { game: Game, tracker: Tracker }

fn Player.new(take game: Game = new_game(), changes: Size = 1000) -> Player {
  tracker = Tracker(game.schema, Limits { changes })
  Player { game, tracker }
}

fn Player.add_truck(edit self, id: Int, fuel: Int = 0, speed: F64 = 0.0, smoke: Int = 0) {
  object = @tracker.spawn(@game.truck, id)
  @tracker.set(object, @game.fuel, fuel)
  @tracker.set(object, @game.speed, speed)
  @tracker.set(object, @game.smoke, smoke)
}

fn Player.rig(self, id: Int) -> Object {
  @tracker.find(@game.truck, id) else panic("it was spawned")
}

fn Player.correct(edit self, corrections: [Correction]) {
  for correction in corrections {
    if correction.action is :spawn {
      _ = @tracker.spawn(correction.kind, correction.id)
      continue
    }

    object = @tracker.find(correction.kind, correction.id) else panic("it isn't there")
    if correction.action is :set(change) {
      if change.host_value(@game.fuel) is some(amount) { @tracker.set(object, @game.fuel, amount) }
      if change.host_value(@game.speed) is some(speed) { @tracker.set(object, @game.speed, speed) }
      if change.host_value(@game.is_hitched) is some(flag) {
        @tracker.set(object, @game.is_hitched, flag)
      }
    } else {
      @tracker.despawn(object)
    }
  }
}

// Runs a whole repair, and returns its corrections.
fn Player.repair_from(edit self, host: Player) -> List<Correction> {
  var repair = @tracker.repair()
  list = exchange(host.tracker.offer(), edit repair).corrections.list
  @correct(list)
  @tracker.finish_repair(edit repair)
  list
}

fn host_and_guest() -> (Player, Player) {
  var host = Player.new(), guest = Player.new()
  host.add_truck(1, fuel: 900, speed: 2.5, smoke: 1)
  host.add_truck(3, fuel: 40)
  _ = host.tracker.spawn(host.game.trailer, 1)
  end_ticks(edit host.tracker, 10)
  guest.add_truck(1, fuel: 899, speed: 2.5, smoke: 7)
  guest.add_truck(2, fuel: 5)
  end_ticks(edit guest.tracker, 12)
  (host, guest)
}

const five_corrections = """
  To reach the host's world at the start of tick 10:
    trailer 1: spawn
    truck 1, fuel: set from 899 to 900
    truck 2: despawn
    truck 3: spawn
    truck 3, fuel: set from 0 to 40
  """

test "the guest gets the host's tick, and what to spawn, set and despawn" {
  (host, guest) = host_and_guest()
  var repair = guest.tracker.repair()
  found = exchange(host.tracker.offer(), edit repair).corrections
  expect found.tick == 10 and "{found}" == five_corrections
  expect found.list[1].action is :set(change)
    and change.own_value(guest.game.fuel) == 899
    and change.host_value(guest.game.fuel) == 900
}

test "the host can't start in a tick that has a change" {
  var (host, _) = host_and_guest()
  rig = host.rig(1)
  match each(0..4) {
    0 => host.tracker.set(rig, host.game.fuel, 800)
    1 => host.tracker.despawn(rig)
    2 => host.add_truck(4)
    else => for amount in [800, 900] { host.tracker.set(rig, host.game.fuel, amount) }
  }

  expect host.tracker.offer() fails :mid_tick
  if each(true, false) { end_ticks(edit host.tracker, 1) } else { host.tracker.restart(3) }
  expect host.tracker.offer() succeeds
}

test "smoke, or a value that a field already has, doesn't stop the host from starting" {
  var (host, _) = host_and_guest()
  host.tracker.set(host.rig(1), host.game.smoke, 2)
  host.tracker.set(host.rig(1), host.game.fuel, 900)
  expect host.tracker.offer() succeeds
}

test "the host plays on, and the guest can finish once, when it has made every correction" {
  var (host, guest) = host_and_guest()
  offer = host.tracker.offer()
  host.tracker.set(host.rig(1), host.game.fuel, 800)
  host.tracker.despawn(host.rig(3))
  end_ticks(edit host.tracker, 700)

  var repair = guest.tracker.repair()
  word = guest.tracker.checksum()
  expect guest.tracker.finish_repair(edit repair) fails :no_corrections_yet
  found = exchange(offer, edit repair).corrections
  expect "{found}" == five_corrections

  guest.correct(found.list[..4])
  expect guest.tracker.finish_repair(edit repair) fails :not_corrected
  expect guest.tracker.tick() == 12 and guest.tracker.check(9, word) == :agrees

  guest.correct(found.list[4..])
  guest.tracker.finish_repair(edit repair)
  expect guest.tracker.tick() == 10 and guest.tracker.check(9, word) == :not_retained
  end_ticks(edit guest.tracker, 1)
  expect guest.tracker.finish_repair(edit repair) fails :already_finished
  expect guest.tracker.tick() == 11
}

test "a split after a repair is traced, through an object that the guest had before it" {
  var (host, guest) = host_and_guest()
  kept = guest.rig(1)
  _ = guest.repair_from(host)
  host.tracker.set(host.rig(1), host.game.fuel, 880)
  guest.tracker.set(kept, guest.game.fuel, 881)
  expect host.tracker.end_tick() != guest.tracker.end_tick()

  (hosts, guests) = investigate(host.tracker, guest.tracker)
  heading = "The worlds split in tick 10.\n  truck 1, fuel: was 900, and became"
  expect "{hosts}" == "{heading} 880 here but 881 there"
  expect "{guests}" == "{heading} 881 here but 880 there"
}

test "values are compared as checksums compare them, whatever order they were declared in" {
  var host = Player.new(), guest = Player(other_build())
  host.add_truck(1, speed: F64.from_bits(0x7ff8_0000_0000_0001), smoke: 1)
  guest.add_truck(1, speed: F64.from_bits(0xfff8_0000_0000_0002), smoke: 2)
  host.add_truck(2, speed: -0.0, smoke: 3)
  guest.add_truck(2, speed: 0.0, smoke: 4)
  end_ticks(edit host.tracker, 1)
  expect guest.repair_from(host).map(one => "{one}") == ["truck 2, speed: set from 0 to -0"]
  expect guest.repair_from(host).is_empty()
}

test "a player who joins late gets the whole world, with a history of only ten changes" {
  set_time_limit(120s)
  var host = Player.new(), guest = Player(changes: 10)
  for id in 0..10_000 { host.add_truck(id, fuel: id) }
  end_ticks(edit host.tracker, 5000)

  list = guest.repair_from(host)
  expect list.count(one => one.action is :spawn) == 10_000 and list.size == 19_999
  expect list.count(one => one.action is :set(_)) == 9999 and guest.tracker.tick() == 5000
  expect host.tracker.end_tick() == guest.tracker.end_tick()

  // The corrections have overflowed the history, which still traces a later split.
  guest.tracker.set(guest.rig(7), guest.game.fuel, 8)
  expect host.tracker.end_tick() != guest.tracker.end_tick()
  expect investigate(host.tracker, guest.tracker).1 is :diverged(5001, [_])
}

test "a host can have several repairs and a search open, each on its own moment" {
  var (host, guest) = host_and_guest()
  early = host.tracker.offer()
  var search = host.tracker.search(), late_joiner = Player.new()
  host.tracker.despawn(host.rig(1))
  end_ticks(edit host.tracker, 1)
  late = host.tracker.offer()
  host.add_truck(9)

  var first = guest.tracker.repair(), second = late_joiner.tracker.repair()
  expect exchange(late, edit second).corrections.list.map(one => "{one}")
    == ["trailer 1: spawn", "truck 3: spawn", "truck 3, fuel: set from 0 to 40"]
  expect search.receive(guest.tracker.search().opening()) is :send(_)
  expect "{exchange(early, edit first).corrections}" == five_corrections
}

test "the corrections are for the world that the guest started from, even in the middle of a tick" {
  var (host, guest) = host_and_guest()
  guest.tracker.set(guest.rig(2), guest.game.fuel, 6)
  var repair = guest.tracker.repair()
  guest.tracker.set(guest.rig(1), guest.game.speed, 3.0)
  found = exchange(host.tracker.offer(), edit repair).corrections
  expect "{found}" == five_corrections

  guest.correct(found.list)
  expect guest.tracker.finish_repair(edit repair) fails :not_corrected
  guest.tracker.set(guest.rig(1), guest.game.speed, 2.5)
  expect guest.tracker.finish_repair(edit repair) succeeds
}

test "a guest can play on from the largest Tick, but can't offer a later one" {
  var (host, guest) = host_and_guest()
  host.tracker.restart(1 << 56)
  _ = guest.repair_from(host)
  end_ticks(edit guest.tracker, 700)
  expect guest.tracker.tick() == (1 << 56) + 700
  expect guest.tracker.offer() fails :tick_too_large
}

// The five messages of a repair. The first, third and fifth are the host's.
fn messages_between(host: Player, guest: Player) -> List<List<u8>> {
  var repair = guest.tracker.repair()
  exchange(host.tracker.offer(), edit repair).messages
}

data Sides { offer: Offer, repair: Repair }

fn Sides.new(host: Player, guest: Player) -> Sides {
  Sides { offer: host.tracker.offer(), repair: guest.tracker.repair() }
}

// Gives a message to the side whose turn it is, and returns its reply or its printed corrections.
fn Sides.deliver(edit self, turn: Int, message: [u8]) -> List<u8> {
  if turn % 2 == 1 {
    return match @offer.receive(message) {
      :send(reply) | :send_last(reply) => reply
    }
  }

  match @repair.receive(message) {
    :send(reply) => reply
    :done(found) => "{found}".into_bytes()
  }
}

test "a message that's unreadable, a search's or out of turn is refused, and the repair goes on" {
  (host, guest) = host_and_guest()
  messages = messages_between(host, guest)
  var sides = Sides(host, guest)
  for turn, message in messages {
    expect sides.deliver(turn, [1, 2, 3]) fails :malformed
    expect sides.deliver(turn, host.tracker.search().opening()) fails :malformed
    for size in 0..message.size { expect sides.deliver(turn, message[..size]) fails :malformed }
    for at, wrong in messages {
      if at != turn { expect sides.deliver(turn, wrong) fails :out_of_turn }
    }

    expect sides.deliver(turn, message) == (messages.get(turn + 1) else five_corrections.bytes)
  }

  for message in messages {
    for turn in 0..2 { expect sides.deliver(turn, message) fails :out_of_turn }
  }
}

test "a search refuses a repair's messages" {
  (host, guest) = host_and_guest()
  var search = guest.tracker.search()
  for message in messages_between(host, guest) { expect search.receive(message) fails :malformed }
  expect search.receive(host.tracker.search().opening()) is :send(_)
}

test "every message from a schema with another field is refused" {
  (host, guest) = host_and_guest()

  // So far, only its cosmetic fields differ.
  var build = other_build(), repair = build.tracker().repair()
  expect exchange(host.tracker.offer(), edit repair).corrections.list.size == 6

  _ = build.schema.field<Int>(build.truck, "gear")
  newer = Player(build)
  strays = messages_between(newer, newer)
  var sides = Sides(host, guest)
  for turn, message in messages_between(host, guest) {
    expect sides.deliver(turn, strays[turn]) fails :different_schema
    expect sides.deliver(turn, message) succeeds
  }
}

test "the messages of an earlier repair are refused" {
  var (host, guest) = host_and_guest()
  strays = messages_between(host, guest)
  end_ticks(edit host.tracker, 1)
  var sides = Sides(host, guest)
  for turn, message in messages_between(host, guest) {
    if turn > 0 { expect sides.deliver(turn, strays[turn]) fails :out_of_turn }
    expect sides.deliver(turn, message) succeeds
  }
}

test "sums and objects that were meant for another guest are refused" {
  (host, guest) = host_and_guest()
  var third = copy host
  third.tracker.despawn(third.rig(3))
  strays = messages_between(host, third)
  var sides = Sides(host, guest)
  for turn, message in messages_between(host, guest) {
    if turn is 2 | 4 { expect sides.deliver(turn, strays[turn]) fails :inconsistent }
    expect sides.deliver(turn, message) succeeds
  }
}

test "a flipped bit in any message never leads to wrong corrections" {
  set_time_limit(120s)
  (host, guest) = host_and_guest()
  messages = messages_between(host, guest)
  damaged_turn = each(0..5)
  for bit in 0..8 * messages[damaged_turn].size {
    var sides = Sides(host, guest), message = copy messages[0]
    {
      for turn in 0..5 {
        if turn == damaged_turn { message[bit / 8] ^= u8(1) << (bit % 8) }
        message = sides.deliver(turn, message)
      }
    } catch _ {
      continue
    }

    expect message == five_corrections.bytes
  }
}
