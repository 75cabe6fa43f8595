// The time limit on a search, an offer or a repair. A real game keeps this, with player.stet.

// The package has no time limit, so the game decides how long to wait for a peer's next message.
const patience_in_ticks = 300

// Our side of an exchange, and the clock's tick when it began or last accepted a message.
pub type Timed<Side: Owned> { side: Side, moved_at: Int }

pub fn Timed.new(take side: Side, now: Int) -> Timed<Side> { Timed { side, moved_at: now } }

// Has our side receive a message. Only one that it accepts gives it more time.
pub fn Timed.advance<Side: Owned, Progress: Owned, Refusal>(
  edit self,
  now: Int,
  receive: fn(edit Side) -> Progress fails Refusal,
) -> Progress fails Refusal {
  progress = receive(edit @side)
  @moved_at = now
  progress
}

pub fn Timed.into_side(take self) -> Side { take @side }

// Drops an exchange whose time has run out, and returns the tick that it last moved in.
pub fn drop_if_stalled<Side: Owned>(edit exchange: Timed<Side>?, now: Int) -> Int? {
  moved_at = try exchange?.moved_at
  if now - moved_at < patience_in_ticks { return none }
  exchange = none
  moved_at
}
