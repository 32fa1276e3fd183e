import system { FakeLog, FakeStdout }

test "the hen gets the wheat, but not the barley that replaces it" {
  var stdout = FakeStdout.new()
  code = with Console = edit stdout, Log = FakeLog.new() { main() }
  expect code == 0
  expect stdout.out.utf8_lossy().lines() == [
    "day 1, 00:00  No barley yet: the timing wheel is at its capacity.",
    "day 1, 07:00  The hen is hungry, and eats the wheat. Barley is sown instead.",
    "day 1, 14:00  The hen is hungry, and finds no wheat.",
    "day 3, 07:00  The barley is ripe.",
    "day 366, 00:00  The orchard has fruit.",
  ]
}
