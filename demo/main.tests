import system { FakeLog, FakeStdout }

test "both players trace the rounding bug to the first truck that's out of Bruno's sight" {
  var stdout = FakeStdout.new()
  code = with Console = edit stdout, Log = FakeLog.new() { main() }
  expect code == 0

  field = "  truck 4, speed: was 24.44049730438899, and became"
  expect stdout.out.utf8_lossy().lines() == [
    "Ada, in tick 305: a word doesn't match.",
    "Bruno, in tick 305: a word doesn't match.",
    "Ada, in tick 322: The worlds split in tick 298.",
    "{field} 24.441687358301213 here but 24.44168735830121 there",
    "Bruno, in tick 322: The worlds split in tick 298.",
    "{field} 24.44168735830121 here but 24.441687358301213 there",
  ]
}

test "a message that can't be read doesn't end the game" {
  var stdout = FakeStdout.new(), ada = Player("Ada", draw_distance: 500.0)
  with Console = edit stdout { expect ada.receive(:search([1, 2, 3])) succeeds }
  expect stdout.out.utf8_lossy() == "Ada, in tick 0: the peer's message can't be read.\n"
}
