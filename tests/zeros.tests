// A 0 inside a capture, which is no time at all.

import pulses { Code }
import ./samples { bits, sony }

test "a 0 doesn't make a bit of a duration that's out of tolerance" {
  high: List<u32> = each([700, 0, 100], [100, 0, 700])
  [:fault(fault)] =
    Code(sony()).decode([2400, 600] + high + [600, 1200]) else panic("expected a fault")
  expect "{fault}"
    == "duration 2 is out of tolerance, after 0 bits: a high of 800, "
      + "expected 450 to 750 or 900 to 1500"
}

test "a frame with a 0 inside it keeps its place in the capture" {
  expect Code(sony()).decode([2400, 600, 1100, 0, 100, 600, 600]) is [:frame(frame)]
    and (frame.bits, frame.start, frame.end) == (bits("10"), 0, 7)
}
