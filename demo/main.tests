import system { FakeLog, FakeStdout }

test "both players trace the rounding bug to the first truck that's out of Bruno's sight" {
  var stdout = FakeStdout.new()
  code = with Console = edit stdout, Log = FakeLog.new() { main() }
  expect code == 0

  field = "  truck 4, speed: was 24.44049730438899, and became"
  expect stdout.out.utf8_lossy().lines() == [
    "Ada, in tick 305: a word doesn't match.",
    "Bruno, in tick 305: a word doesn't match.",
    "Ada, in tick 322: The worlds split in tick 298.",
    "{field} 24.441687358301213 here but 24.44168735830121 there",
    "Bruno, in tick 322: The worlds split in tick 298.",
    "{field} 24.44168735830121 here but 24.441687358301213 there",
    // Bruno is then repaired. He had played five ticks past the offer, so every truck is wound
    // back.
    "Bruno, in tick 328: To reach the host's world at the start of tick 323:",
    "  truck 1, position: set from 70.96482176427962 to 69.69057696777504",
    "  truck 1, speed: set from 15.292213882864509 to 15.290057638669994",
    "  truck 2, position: set from 85.15778611713547 to 83.62869236133",
    "  truck 2, speed: set from 18.35065665943741 to 18.34806916640399",
    "  truck 3, position: set from 99.35075046999141 to 97.566807754885",
    "  truck 3, speed: set from 21.4090994360103 to 21.40608069413798",
    "  truck 4, position: set from 113.54371482284733 to 111.50492314844001",
    "  truck 4, speed: set from 24.46754221258319 to 24.464092221871983",
    "Ada, in tick 600: the checksum is c522203ba5d011fe.",
    "Bruno, in tick 600: the checksum is c522203ba5d011fe.",
  ]
}
