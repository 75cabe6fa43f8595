import system { FakeLog, FakeStdout }

test "both players trace the rounding bug to the first truck that's out of Bruno's sight" {
  var stdout = FakeStdout.new()
  code = with Console = edit stdout, Log = FakeLog.new() { main() }
  expect code == 0

  field = "  truck 4, speed: was 24.44049730438899, and became"
  expect stdout.out.utf8_lossy().lines() == [
    "Ada, in tick 305: a word doesn't match.",
    "Bruno, in tick 305: a word doesn't match.",
    "Ada, in tick 322: The worlds split in tick 298.",
    "{field} 24.441687358301213 here but 24.44168735830121 there",
    "Bruno, in tick 322: The worlds split in tick 298.",
    "{field} 24.44168735830121 here but 24.441687358301213 there",
  ]
}

test "a message that can't be read doesn't end the game" {
  var stdout = FakeStdout.new(), ada = Player("Ada", draw_distance: 500.0)
  with Console = edit stdout { expect ada.receive(:search([1, 2, 3])) succeeds }
  expect stdout.out.utf8_lossy() == "Ada, in tick 0: the peer's message can't be read.\n"
}

// Neither has the rounding bug, since they draw as far as each other.
fn equal_players() -> [Player; 2] { [Player("Ada", 500.0), Player("Bruno", 500.0)] }

// Plays over a link that delivers each packet in the other player's next turn.
fn play(edit players: [Player; 2], ticks: Size) {
  for _ in 0..ticks {
    for at in 0..2 {
      for packet in players[1 - at].outbox.take() { players[at].receive(packet) }
      players[at].drive()
      players[at].check_words()
    }
  }
}

fn Player.load_cargo(edit self, kilograms: Int) {
  cargo = @tracker.find(@fields.cargo, 1) else panic("it was spawned")
  @tracker.set(cargo, @fields.kilograms, kilograms)
}

// One player goes astray for some ticks, and then both start again from the same world.
fn split_and_mend(edit players: [Player; 2], culprit: Int, ticks: Size) {
  players[culprit].load_cargo(8001)
  play(edit players, ticks)
  players[culprit].load_cargo(8000)
  for edit player in players { player.tracker.restart(player.tracker.tick()) }
}

// The ticks that a player's reports name.
fn splits_found_by(name: Str, output: [u8]) -> List<Int> {
  text = output.utf8_lossy()
  text.lines().filter(line => line.starts_with(name)).filter_map(line => {
    try (try line.cut_text("The worlds split in tick ").1).trim_suffix(".").to_int()
  })
}

test "a second desync is traced too" {
  var stdout = FakeStdout.new(), players = equal_players()
  with Console = edit stdout {
    for _ in 0..2 {
      play(edit players, 10)
      split_and_mend(edit players, culprit: 1, ticks: 10)
    }
  }

  for name in ["Ada", "Bruno"] { expect splits_found_by(name, stdout.out) == [10, 30] }
}

// It takes two ticks for both players to start a search, and a few more for it to end.
type Calm = Int where 4 <= it <= 8
type Astray = Int where 2 <= it <= 12

test "each player reports every desync, and just once" (spells: List<(Calm, Bool, Astray)>) {
  var stdout = FakeStdout.new(), players = equal_players(), splits = List<Int>()
  with Console = edit stdout {
    for (calm, is_bruno, ticks) in spells {
      play(edit players, calm)
      splits.push(players[0].tracker.tick())
      split_and_mend(edit players, culprit: Int(is_bruno), ticks)
    }

    play(edit players, 4)
  }

  for name in ["Ada", "Bruno"] { expect splits_found_by(name, stdout.out) == splits }
  expect not stdout.out.contains("No field is blamed") and not stdout.out.contains("the peer's")
}
