import convoy { Schema, Tracker }
import random
import system { FakeStdout }
import ./game { Truck, declare }

// Each name has its own amount of smoke.
fn new_player(name: Text, draw_distance: F64 = 500.0, is_host: Bool = false) -> Player {
  Player(name, Game(draw_distance, smoke_per_tick: name.size), is_host)
}

test "a message that can't be read doesn't end the game" {
  var stdout = FakeStdout.new(), ada = new_player("Ada")
  with Console = edit stdout { expect ada.receive(:search([1, 2, 3]), now: 0) succeeds }
  expect stdout.out.utf8_lossy() == "Ada, in tick 0: the peer's message can't be read.\n"
}

type Latency = Int where 0 <= it <= 8

// Ada moves first in each tick, and then Bruno. The packets on their way to each player come with
// the tick that they arrive in.
data Session {
  players: [Player; 2],
  latencies: [Latency; 2],
  links: [List<(Int, Packet)>; 2] = [List(), List()],
  now: Int = 0,
}

// Ada is the host, if there is one. Neither has the rounding bug while they draw equally far.
fn Session.new(
  latencies: [Latency; 2],
  brunos_distance: F64 = 500.0,
  has_host: Bool = true,
) -> Session {
  players = [new_player("Ada", is_host: has_host), new_player("Bruno", brunos_distance)]
  Session { players, latencies }
}

fn Session.play(edit self, ticks: Size) { @play_over(ticks, (_, packet) => [(0, packet)]) }

// The link is given each packet and its receiver, and returns what arrives and how many ticks late.
fn Session.play_over(edit self, ticks: Size, link: fn(Int, Packet) -> List<(Int, Packet)>) {
  for _ in 0..ticks {
    for at in 0..2 {
      for (arrival, packet) in @links[at] {
        if arrival <= @now { @players[at].receive(packet, @now) }
      }

      @links[at].retain(((arrival, _)) => arrival > @now)
      @players[at].take_turn(@now)
      for packet in @players[at].outbox.take() {
        for (delay, arriving) in link(1 - at, packet) {
          @links[1 - at].push((@now + @latencies[at] + delay, arriving))
        }
      }
    }

    @now += 1
  }
}

fn Session.is_in_step(self) -> Bool {
  [ada, bruno] = @players
  ada.game.tracker.tick() == @now
    and bruno.game.tracker.tick() == @now
    and ada.game.tracker.checksum() == bruno.game.tracker.checksum()
}

fn Player.load_cargo(edit self, kilograms: Int) {
  cargo = @game.tracker.find(@game.fields.cargo, 1) else panic("it was spawned")
  @game.tracker.set(cargo, @game.fields.kilograms, kilograms)
}

// Nobody offers a repair, and each packet is delivered in the other player's next turn.
fn session_without_host() -> Session { Session([0, 1], has_host: false) }

// One player goes astray for some ticks, and then both start again from the same world.
fn Session.split_and_mend(edit self, culprit: Int, ticks: Size) {
  @players[culprit].load_cargo(8001)
  @play(ticks)
  @players[culprit].load_cargo(8000)
  for edit player in @players { player.game.tracker.restart(@now) }
}

// The ticks that a player's reports name.
fn splits_found_by(name: Str, output: [u8]) -> List<Int> {
  text = output.utf8_lossy()
  text.lines().filter(line => line.starts_with(name)).filter_map(line => {
    try (try line.cut_text("The worlds split in tick ").1).trim_suffix(".").to_int()
  })
}

test "a second desync is traced too" {
  var stdout = FakeStdout.new(), session = session_without_host()
  with Console = edit stdout {
    for _ in 0..2 {
      session.play(10)
      session.split_and_mend(culprit: 1, ticks: 10)
    }
  }

  for name in ["Ada", "Bruno"] { expect splits_found_by(name, stdout.out) == [10, 30] }
}

// It takes two ticks for both players to start a search, and a few more for it to end.
type Calm = Int where 4 <= it <= 8
type Astray = Int where 2 <= it <= 12

test "each player reports every desync, and just once" (spells: List<(Calm, Bool, Astray)>) {
  var stdout = FakeStdout.new(), session = session_without_host(), splits = List<Int>()
  with Console = edit stdout {
    for (calm, is_bruno, ticks) in spells {
      session.play(calm)
      splits.push(session.now)
      session.split_and_mend(culprit: Int(is_bruno), ticks)
    }

    session.play(4)
  }

  for name in ["Ada", "Bruno"] { expect splits_found_by(name, stdout.out) == splits }
  expect not stdout.out.contains("No field is blamed") and not stdout.out.contains("the peer's")
}

type Mishap = heavy_cargo | unhitched | extra_truck | lost_truck

fn Player.suffer(edit self, mishap: Mishap, now: Int) {
  id = 100 + now
  match mishap {
    :heavy_cargo => @load_cargo(id)
    :unhitched => {
      trailer = @game.tracker.find(@game.fields.trailer, 1) else panic("it was spawned")
      @game.tracker.set(trailer, @game.fields.hitched_to, id)
    }
    :extra_truck => @game.trucks[id] = Truck { object: @game.tracker.spawn(@game.fields.truck, id) }
    :lost_truck => {
      lost = @game.trucks.swap_remove(@game.trucks.key_at(0)) else panic("it was just found")
      @game.tracker.despawn(lost.object)
    }
  }
}

type Mishaps = List<(Bool, Mishap)> where it.size <= 3

test "each desync gets one report and one repair, and no old word raises another alarm" (
  latencies: [Latency; 2],
  mishaps: Mishaps,
) {
  set_time_limit(120s)
  var stdout = FakeStdout.new(), session = Session(latencies), splits = List<Int>()
  with Console = edit stdout {
    session.play(2)
    for (is_bruno, mishap) in mishaps {
      splits.push(session.now)
      session.players[Int(is_bruno)].suffer(mishap, session.now)
      session.play(100)
      expect session.is_in_step()
    }
  }

  text = stdout.out.utf8_lossy()
  for name in ["Ada", "Bruno"] {
    expect splits_found_by(name, stdout.out) == splits
    alarms = text.lines().count(line => line.starts_with(name) and line.contains("doesn't match"))
    expect alarms <= splits.size
  }

  expect text.count("To reach the host's world") == splits.size
  expect not text.contains("No field is blamed") and not text.contains("the peer's")
  expect not text.contains("too late")
}

// A rounding error can heal and come back, so a second search may be starting as the repair does.
test "a bug that stays is traced again after each repair, in a tick that has been replayed" {
  set_time_limit(120s)
  var stdout = FakeStdout.new()
  var session = Session([each(1, 3, 6, 8), each(1, 4, 6)], brunos_distance: 100.0)
  with Console = edit stdout { session.play(600) }

  offered = stdout.out.utf8_lossy().lines().filter_map(line => {
    try (try line.cut_text("at the start of tick ").1).trim_suffix(":").to_int()
  })

  splits = splits_found_by("Ada", stdout.out)
  expect splits.size >= 3 and offered.size >= splits.size - 1
  for at in 1..splits.size { expect splits[at] >= offered[at - 1] }
  expect not stdout.out.contains("No field is blamed") and not stdout.out.contains("too late")
}

test "a repair's message that's refused doesn't stop either player" {
  var stdout = FakeStdout.new(), session = Session([1, 1])
  with Console = edit stdout {
    for edit player in session.players {
      for packet in [Packet.to_guest([1, 2, 3]), Packet.to_host([1, 2, 3])] {
        player.receive(packet, now: 0)
      }
    }

    session.play(10)
  }

  expect session.is_in_step() and stdout.out.utf8_lossy().count("the peer's message") == 4
}

// Takes the guest through a whole offer of another tracker's world, at once.
fn Player.take_offer(edit self, host: Tracker, now: Int) {
  var offer = host.offer()
  @receive(:to_guest(offer.opening()), now)
  while @outbox.pop() is some(:to_host(request)) {
    match offer.receive(request) {
      :send(reply) | :send_last(reply) => @receive(:to_guest(reply), now)
    }
  }
}

test "the guest plays on, whatever world and tick the host offers" (
  trucks: Map<Int, (F64, F64)>,
  word_tick: Int,
) {
  var schema = Schema.new(), stdout = FakeStdout.new(), bruno = new_player("Bruno", 100.0)
  fields = declare(edit schema)
  var host = Tracker(schema, convoy.Limits { changes: 10 })
  for id, (position, speed) in trucks {
    object = host.spawn(fields.truck, id)
    host.set(object, fields.position, position)
    host.set(object, fields.speed, speed)
  }

  tick = each(0, 5, 1 << 56)
  host.restart(tick)
  with Console = edit stdout {
    bruno.take_offer(host, now: tick)
    expect bruno.game.tracker.tick() == tick and bruno.game.tracker.checksum() == host.checksum()
    bruno.receive(:word(word_tick, 0), now: tick)
    bruno.take_turn(tick + 2)
  }

  expect bruno.game.tracker.tick() == tick + 3 and bruno.game.trucks.size == trucks.size
}

// The clock is at tick 10, and the link takes six ticks each way.
fn session_at_tick_10() -> Session {
  var session = Session([6, 6])
  session.play(10)
  session
}

fn lines_with(words: Str, output: [u8]) -> List<Text> {
  output.utf8_lossy().lines().filter(line => line.contains(words)).map(line => copy line)
}

test "a desync is still traced and repaired after an unreadable search message, or a lost offer" {
  set_time_limit(120s)
  var stdout = FakeStdout.new(), session = session_at_tick_10(), is_spoiled = false
  spoiled = each("search", "offer")
  session.players[1].load_cargo(8001)
  with Console = edit stdout {
    session.play_over(990, (receiver, packet) => {
      is_target = if spoiled == "search" {
        receiver == 0 and packet is :search(_)
      } else {
        packet is :to_guest(_)
      }

      if is_spoiled or not is_target { return [(0, packet)] }
      is_spoiled = true
      if spoiled == "search" { [(0, Packet.search([1, 2, 3]))] } else { [] }
    })
  }

  expect session.is_in_step()
  (_, later) = stdout.out.cut_bytes("the {spoiled} was given up")
  some(output) = later else panic("nothing was given up")
  for name in ["Ada", "Bruno"] { expect splits_found_by(name, output) == [10] }
  expect lines_with("cargo 1, kilograms: was 8000, and became", output).size == 2
}

test "a guest who hears no more of an offer holds still for 300 ticks, and then catches up" {
  set_time_limit(120s)
  var stdout = FakeStdout.new(), session = session_at_tick_10()
  session.links[1].push((10, :to_guest(session.players[0].game.tracker.offer().opening())))
  with Console = edit stdout { session.play(300) }
  expect session.players[1].game.tracker.tick() == 10 and not stdout.out.contains("given up")

  with Console = edit stdout { session.play(1) }
  expect session.is_in_step()
  expect lines_with("given up", stdout.out)
    == ["Bruno, in tick 10: the repair was given up, with no progress from tick 10 to tick 310."]

  with Console = edit stdout { session.play(689) }
  expect session.is_in_step() and not stdout.out.contains("doesn't match")
}

// Bruno accepts an offer's opening in tick 10, and gets the host's second message in the given
// tick.
fn second_message_in(tick: Int) -> Session {
  var session = session_at_tick_10(), offer = session.players[0].game.tracker.offer()
  edit guest = session.players[1]
  guest.receive(:to_guest(offer.opening()), now: 10)
  [:to_host(request)] = guest.outbox.take() else panic("an opening is always answered")
  :send(second) = offer.receive(request) else panic("the host has three messages")
  for now in 10..tick { guest.take_turn(now) }
  guest.receive(:to_guest(second), now: tick)
  guest.take_turn(tick)
  session
}

test "the host's next message is in time after 299 ticks, and too late after 300" {
  var stdout = FakeStdout.new()
  in_time = with Console = edit stdout { second_message_in(309) }
  expect in_time.players[1].outbox is [:to_host(_)] and stdout.out.is_empty()
  expect in_time.players[1].game.tracker.tick() == 10

  late = with Console = edit stdout { second_message_in(310) }
  expect late.players[1].game.tracker.tick() == 311
  expect stdout.out.utf8_lossy().lines() == [
    "Bruno, in tick 10: the repair was given up, with no progress from tick 10 to tick 310.",
    "Bruno, in tick 10: the peer's message isn't the one that comes next in this repair.",
  ]
}

fn flip_a_bit(take message: List<u8>, edit rng: random.Rng) -> List<u8> {
  at = rng.below(message.size)
  message[at] ^= u8(1) << rng.below(8)
  message
}

fn damage(packet: Packet, edit rng: random.Rng) -> Packet {
  match packet {
    :word(tick, word) => if rng.below(2) == 0 {
      :word(tick, ~word)
    } else {
      :word(tick ^ (1 << rng.below(63)), word)
    }
    :search(message) => :search(flip_a_bit(message, edit rng))
    :to_guest(message) => :to_guest(flip_a_bit(message, edit rng))
    :to_host(message) => :to_host(flip_a_bit(message, edit rng))
  }
}

// One packet in `odds` is lost, damaged, late or repeated.
fn mishandle(packet: Packet, odds: Int, edit rng: random.Rng) -> List<(Int, Packet)> {
  if rng.below(odds) > 0 { return [(0, packet)] }
  delay = if rng.below(2) == 0 { 285 + rng.below(30) } else { rng.below(700) }
  match rng.below(4) {
    0 => []
    1 => [(0, damage(packet, edit rng))]
    2 => [(delay, packet)]
    else => [(0, packet), (delay, packet)]
  }
}

fn Player.is_idle(self) -> Bool { @watch.search is none and @offer is none and @repair is none }

test "once the link behaves again, the players end in step, whatever it did before" (
  latencies: [Latency; 2],
  mishaps: Mishaps,
  seed: u64,
) {
  set_time_limit(120s)
  var stdout = FakeStdout.new(), session = Session(latencies), rng = random.new(seed)

  // Words far outnumber the other packets, so they have their own odds.
  (word_odds, message_odds) = (1 << rng.below(12), 1 + rng.below(8))
  with Console = edit stdout {
    for (is_bruno, mishap) in mishaps + [(true, Mishap.heavy_cargo)] {
      session.players[Int(is_bruno)].suffer(mishap, session.now)
      session.play_over(1 + rng.below(400), (_, packet) => {
        mishandle(packet, if packet is :word(_, _) { word_odds } else { message_odds }, edit rng)
      })
    }

    // That's time for the latest packet to come, and for a repair, an offer and a search to be
    // given up in turn.
    session.play(700 + 3 * 300 + 200)
  }

  expect session.is_in_step() and session.players.all(player => player.is_idle())
}

// A player's new opening may then come just before the peer gives up the old search, and be lost.
test "they also do if the link then keeps its order, but not its pace" (seed: u64) {
  set_time_limit(120s)
  var stdout = FakeStdout.new(), session = session_at_tick_10(), rng = random.new(seed)
  var delays = [0, 0]
  session.players[1].load_cargo(8001)
  with Console = edit stdout {
    session.play_over(100, (_, packet) => mishandle(packet, 2, edit rng))
    for _ in 0..6000 {
      for edit delay in delays {
        delay = max(delay - 1, if rng.below(8) == 0 { rng.below(8) } else { 0 })
      }

      session.play_over(1, (receiver, packet) => [(delays[receiver], packet)])
    }
  }

  expect session.is_in_step() and session.players.all(player => player.is_idle())
}

test "only a message that's accepted gives a search, an offer or a repair more time" {
  var stdout = FakeStdout.new(), players = Session([1, 1]).players
  for edit player in players { player.take_turn(0) }
  players[1].load_cargo(8001)
  for edit player in players { player.take_turn(1) }

  // One player waits, and is sent the other's first message in tick 100, and again in tick 200.
  (what, waiter) = each(("search", 0), ("offer", 0), ("repair", 1))
  for edit player in players { player.outbox.clear() }
  if what == "search" {
    for edit player in players { player.start_search(2) }
  } else {
    players[0].start_offer(2)
    players[1].receive(players[0].outbox.remove(0), now: 2)
    if what == "repair" { players[0].receive(players[1].outbox.remove(0), now: 2) }
  }

  packet = players[1 - waiter].outbox.remove(0)
  with Console = edit stdout {
    for now in [100, 200] { players[waiter].receive(packet, now) }
    players[waiter].take_turn(399)
    expect not players[waiter].is_idle()
    players[waiter].take_turn(400)
  }

  expect players[waiter].is_idle() and players[waiter].game.tracker.tick() == 401
  expect lines_with("given up", stdout.out).size == 1
  expect stdout.out.contains("the {what} was given up, with no progress from tick 100 to tick 400.")
}

// Offers the guest the host's world, but with cargo 1 at 5 kilograms, and for any tick.
fn Session.forge_offer(edit self, tick: convoy.Tick) {
  var forger = new_player("Mallory")
  forger.take_turn(@now - 1)
  forger.load_cargo(5)
  forger.game.tracker.restart(tick)
  @players[1].take_offer(forger.game.tracker, @now)
}

test "an offer for a tick that's more than 300 ahead is turned down" {
  var stdout = FakeStdout.new(), session = session_at_tick_10()
  tick = each(1_000_000, 311)
  with Console = edit stdout { session.forge_offer(tick) }
  expect session.is_in_step()

  with Console = edit stdout { session.play(90) }
  expect session.is_in_step()
    and stdout.out.utf8_lossy().lines() == [
      "Bruno, in tick 10: the offer for tick {tick} was turned down, with the clock at tick 10.",
    ]
}

test "an offer for a tick that's just 300 ahead is carried out" {
  var stdout = FakeStdout.new(), session = session_at_tick_10()
  with Console = edit stdout { session.forge_offer(310) }
  expect session.players[1].game.tracker.tick() == 310
    and stdout.out.utf8_lossy().lines() == [
      "Bruno, in tick 10: To reach the host's world at the start of tick 310:",
      "  cargo 1, kilograms: set from 8000 to 5",
    ]

  with Console = edit stdout { session.play(400) }
  expect session.is_in_step()
}

test "a word for a far-off tick is turned down, and later words are checked as usual" {
  var stdout = FakeStdout.new(), session = session_at_tick_10()
  session.links[0].push((10, :word(1_000_000, 0)))
  with Console = edit stdout {
    session.play(10)
    session.players[1].load_cargo(8001)
    session.play(180)
  }

  expect session.is_in_step()
  for name in ["Ada", "Bruno"] { expect splits_found_by(name, stdout.out) == [20] }
  expect lines_with("turned down", stdout.out)
    == ["Ada, in tick 10: the word for tick 1000000 was turned down, with the clock at tick 10."]
}

test "a word for a tick that has left the history is only said to be late" {
  var stdout = FakeStdout.new(), session = Session([6, 6])
  session.links[0].push((700, :word(100, 0)))
  with Console = edit stdout { session.play(901) }
  expect session.is_in_step()
    and stdout.out.utf8_lossy().lines() == ["Ada: the word for tick 100 came too late."]
}

type Lead = Int where -10 <= it <= 600

test "no word's tick keeps a player from checking the others" (lead: Lead, any_tick: Int) {
  var stdout = FakeStdout.new(), session = session_at_tick_10()
  (at, tick) = (each(0, 1), each(any_tick, 10 + lead, 310, 311))
  session.links[at].push((10, :word(tick, 0)))
  with Console = edit stdout {
    for _ in 0..50 {
      session.play(1)

      // It's the only word that can be early, unless it has led to a repair and the guest is
      // behind.
      player = session.players[at]
      if player.repair is none {
        expect player.watch.words.size == Int(session.now <= tick <= 310)
      }
    }
  }

  expect lines_with("turned down", stdout.out).size == Int(tick > 310)
}

test "no offer's tick stops the guest for good" (lead: Lead, any_tick: convoy.Tick) {
  set_time_limit(120s)
  var stdout = FakeStdout.new(), session = session_at_tick_10()
  tick = each(any_tick, 10 + lead)
  with Console = edit stdout { session.forge_offer(tick) }
  expect lines_with("turned down", stdout.out).size == Int(tick > 310)
  expect session.players[1].game.tracker.tick() == if tick > 310 { 10 } else { tick }

  with Console = edit stdout { session.play(400) }
  expect session.is_in_step()
}
