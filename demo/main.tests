import system { FakeLog, FakeStdout }

test "the demo abandons the wrong overload, and takes the motor off again" {
  var stdout = FakeStdout.new()
  code = with Console = edit stdout, Log = FakeLog.new() { main() }
  expect code == 0
  expect stdout.out.utf8_lossy().lines() == [
    "repeat(int, text) doesn't fit: int isn't text",
    "  x is unknown",
    "repeat(text, int) fits",
    "  x is text",
    "wired: the supply's net has 3 pins, and draws 25 mA",
    "with the motor: the supply's net has 4 pins, and draws 825 mA",
    "after undo: the supply's net has 3 pins, and draws 25 mA",
  ]
}
