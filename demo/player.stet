// How a player keeps in step with a peer: it checks their words, searches when one differs, and
// then offers or takes a repair.
//
// This is the part for a real game to keep. All that it needs of a Game is its `tracker`, and the
// methods `play_tick` and `correct`.

import convoy { Offer, Repair, RepairError, Search }
import ./game { Game }
import ./timed { Timed, drop_if_stalled }

// The package doesn't know the game's clock. A peer's tick may be this far ahead of that, and no
// more.
const max_lead_in_ticks = 300

// What goes over the game's own link, which should be reliable and keep its order. A word comes
// with its tick, since a repair takes the guest to another one.
pub type Packet = word(Int, u64) | search(List<u8>) | to_guest(List<u8>) | to_host(List<u8>)

// The lookout for a desync. It's all about one world, so a repair starts a new one.
type Watch {
  // The peer's words that haven't been checked yet, each with its tick.
  words: List<(Int, u64)> = [],
  search: Timed<Search>? = none,
  // Words go on differing after a split, so a search disarms the alarm.
  is_armed: Bool = true,
}

fn Watch.raises_alarm(self) -> Bool { @is_armed and @search is none }

fn Watch.start_search(edit self, take search: Search, now: Int) {
  @search = Timed(search, now)
  @is_armed = false
}

// The words agree again, or whatever would have mended the split has been given up.
fn Watch.rearm(edit self) { @is_armed = true }

pub type Player {
  name: Text,
  pub game: Game,
  watch: Watch = Watch {},

  // After a report, it's the host's world that both go on with.
  is_host: Bool,
  is_offer_due: Bool = false,
  offer: Timed<Offer>? = none,
  repair: Timed<Repair>? = none,

  // The game sends these after each turn.
  pub outbox: List<Packet> = [],
}

pub fn Player.new(name: Text, take game: Game, is_host: Bool = false) -> Player {
  Player { name, game, is_host }
}

pub fn Player.is_being_repaired(self) -> Bool { @repair is not none }

// Plays up to the game's clock. That's one tick, unless a repair has left us behind.
pub fn Player.take_turn(edit self, now: Int) {
  @give_up_if_stalled(now)

  // The guest holds still, since its corrections will be for the world that it started from.
  if @is_being_repaired() { return }

  while @game.tracker.tick() <= now {
    tick = @game.tracker.tick()
    @game.play_tick()
    @outbox.push(:word(tick, @game.tracker.end_tick()))
  }

  if @is_offer_due { @start_offer(now) }
  @check_words(now)
}

fn Player.give_up_if_stalled(edit self, now: Int) {
  if drop_if_stalled(edit @watch.search, now) is some(since) { @give_up("search", since, now) }
  if drop_if_stalled(edit @offer, now) is some(since) { @give_up("offer", since, now) }
  if drop_if_stalled(edit @repair, now) is some(since) { @give_up("repair", since, now) }
}

// If the worlds are still apart, the next word starts a new search.
fn Player.give_up(edit self, what: Str, since: Int, now: Int) {
  @say("the {what} was given up, with no progress from tick {since} to tick {now}.")
  @watch.rearm()
}

// A word can come before our own tick has ended, so it waits until then. It mustn't hold up the
// others, since its tick may be wrong.
fn Player.check_words(edit self, now: Int) {
  for (tick, word) in @watch.words.take() {
    match @game.tracker.check(tick, word) {
      :not_ended_yet => @watch.words.push((tick, word))
      :agrees => @watch.rearm()
      :not_retained => Console.print("{@name}: the word for tick {tick} came too late.")
      :differs => if @watch.raises_alarm() {
        @say("a word doesn't match.")
        @start_search(now)
      }
    }
  }
}

fn Player.start_search(edit self, now: Int) {
  search = @game.tracker.search()
  @outbox.push(:search(search.opening()))
  @watch.start_search(search, now)
}

// This has to be between ticks.
fn Player.start_offer(edit self, now: Int) {
  @is_offer_due = false
  offer = @game.tracker.offer() catch problem { return @say("{problem}.") }
  @outbox.push(:to_guest(offer.opening()))
  @offer = Timed(offer, now)
  @forget_old_world()
}

pub fn Player.receive(edit self, packet: Packet, now: Int) {
  // Nothing that a peer sends ends the game.
  claim succeeds

  // A peer who has given up sends a new opening, which tends to come in the very tick that our own
  // time runs out. The old search would refuse it, and each would go on missing the other's.
  @give_up_if_stalled(now)

  if packet is :word(tick, _) and is_far_off(tick, now) { return @turn_down("word", tick, now) }

  // From its first answer until it has finished, the guest sends only the repair's messages. So
  // whatever else comes while the offer is open was already on its way, and would be a false alarm.
  if @offer is not none and packet is :word(_, _) | :search(_) { return }

  // A message that's refused leaves its search or its repair as it was.
  match packet {
    :word(tick, word) => @watch.words.push((tick, word))
    :search(message) => @receive_search(message, now) catch problem { @say("{problem}.") }
    :to_host(message) => @receive_as_host(message, now) catch problem { @say("{problem}.") }
    :to_guest(message) => @receive_as_guest(message, now) catch problem { @say("{problem}.") }
  }
}

fn is_far_off(tick: Int, now: Int) -> Bool { tick > now + max_lead_in_ticks }

fn Player.turn_down(self, what: Str, tick: Int, now: Int) {
  @say("the {what} for tick {tick} was turned down, with the clock at tick {now}.")
}

fn Player.receive_search(edit self, message: [u8], now: Int) {
  // The peer may have noticed first.
  if @watch.search is none { @start_search(now) }
  edit search = @watch.search else panic("it has just been started")
  match search.advance(now, (edit side) => side.receive(message)) {
    :send(reply) => @outbox.push(:search(reply))
    :done(report) => {
      @say("{report}")

      // The search is dropped, since another desync needs a new one.
      @watch.search = none
      @is_offer_due = @is_host
    }
  }
}

fn Player.receive_as_host(edit self, message: [u8], now: Int) {
  edit offer = @offer else fail RepairError.out_of_turn
  match offer.advance(now, (edit side) => side.receive(message)) {
    :send(reply) => @outbox.push(:to_guest(reply))
    :send_last(reply) => {
      @outbox.push(:to_guest(reply))
      @offer = none
    }
  }
}

fn Player.receive_as_guest(edit self, message: [u8], now: Int) {
  if @is_host { fail RepairError.out_of_turn }
  edit repair = @repair else return @start_repair(message, now)
  match repair.advance(now, (edit side) => side.receive(message)) {
    :send(reply) => @outbox.push(:to_host(reply))
    :done(corrections) => {
      var ending = (@repair.take() else panic("it has just been used")).into_side()

      // The guest would have to wait for the clock to reach the offer's tick.
      if is_far_off(corrections.tick, now) { return @turn_down("offer", corrections.tick, now) }

      @say("{corrections}")
      for correction in corrections.list { @game.correct(correction) }
      @game.tracker.finish_repair(edit ending)
    }
  }
}

// The guest only stops playing for an offer that it accepts.
fn Player.start_repair(edit self, opening: [u8], now: Int) {
  var repair = @game.tracker.repair()
  :send(reply) = repair.receive(opening) else panic("an opening is always answered")
  @outbox.push(:to_host(reply))
  @repair = Timed(repair, now)
  @forget_old_world()
}

// As a repair begins, the waiting words and any open search are about the world that it replaces.
// The host's later words are kept, and are checked as the guest replays their ticks.
fn Player.forget_old_world(edit self) { @watch = Watch {} }

pub fn Player.say(self, news: Str) {
  Console.print("{@name}, in tick {@game.tracker.tick()}: {news}")
}
