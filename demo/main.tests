import system { FakeLog, FakeStdout }

test "the demo finds the remote's code, and reads around the damage" {
  var stdout = FakeStdout.new()
  code = with Console = edit stdout, Log = FakeLog.new() { main() }
  expect code == 0
  expect stdout.out.utf8_lossy().lines() == [
    "To send 1011: [9000, 4500, 560, 1690, 560, 560, 560, 1690, 560, 1690, 560, 18000]",
    "NEC: 33 pulses matched, 2 frames read",
    "Sony: 17 pulses matched, 0 frames read",
    "RC-5: 9 pulses matched, 0 frames read",
    "Got 1011 at clock 1.08",
    "Lost a frame: duration 19 is out of tolerance, after 1 bit: a low of 1150, "
      + "expected 451 to 751 or 1361 to 2267",
    "Got 1011 at clock 1.08",
  ]
}
