import system { FakeLog, FakeStdout }

test "the demo finds how much the loop can write" {
  var console = FakeStdout.new()
  status = with Console = edit console, Log = FakeLog.new() { main() }
  expect status == 0
  expect console.out.utf8_lossy().lines() == [
    "widened to: 2*taken - written >= 0, taken - written <= 0",
    "always true: 2*taken - written >= 0, taken - written <= 0, taken <= 100",
    "corners: [(0, 0), (100, 100), (100, 200)]",
    "output alone: written >= 0, written <= 200",
    "200 bytes are enough",
    "150 bytes are too few for (100, 200)",
  ]
}
