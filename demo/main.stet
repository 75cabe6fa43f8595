// Two players drive the same convoy over a slow link. The game has a bug: a truck's drag depends on
// how far away it's drawn, which differs between players. They notice, trace it, and repair
// one player's world from the other's.
//
// A real game keeps player.stet, and has its own game.stet, and its own link in place of this one.

import ./game { Game }
import ./player { Packet, Player }

const latency_in_ticks = 6

fn main() {
  var players = [
    Player("Ada", Game(draw_distance: 500.0, smoke_per_tick: 3), is_host: true),
    Player("Bruno", Game(draw_distance: 100.0, smoke_per_tick: 5)),
  ]

  // The packets on their way to each player, with the tick that they arrive in.
  var links = [Deque<(Int, Packet)>(), Deque<(Int, Packet)>()]
  for now in 0..600 {
    for at, edit player in players {
      while links[at].first() is some((arrival, packet)) and arrival <= now {
        player.receive(packet, now)
        links[at].pop_front()
      }

      // A repair doesn't mend the bug, so the guest works around it by drawing as far as the host.
      if player.is_being_repaired() { player.game.draw_distance = 500.0 }

      player.take_turn(now)
      for packet in player.outbox { links[1 - at].push_back((now + latency_in_ticks, packet)) }
      player.outbox.clear()
    }
  }

  for player in players {
    player.say("the checksum is {player.game.tracker.checksum().hex(16)}.")
  }
}
