// Frames whose every duration is within tolerance of the code's own widths, however much they
// jitter.

import pulses { Code }
import ./samples { bits, nec, receive, sony }

test "a frame that's within tolerance is read at a clock of 1, if no other clock reads it" {
  expect Code(sony()).decode([2550, 450, 750, 450, 1350]) is [:frame(frame)]
    and (frame.bits, frame.clock) == (bits("01"), 1.0)

  expect Code(nec()).decode([10_800, 5400, 450, 1350, 450, 450, 450]) is [:frame(frame)]
    and (frame.bits, frame.clock) == (bits("10"), 1.0)
}

test "a frame that's within tolerance is ambiguous, if another clock reads it as other bits" {
  // This is a zero at the code's widths, and a one at a clock of 0.8.
  expect receive(sony(), [1940, 460, 730]) == "ambiguous at 0"
}

test "a fault is located at the code's own widths, if they read the most" {
  [:fault(fault)] = Code(sony()).decode([2550, 450, 750, 450, 820]) else panic("expected a fault")
  expect "{fault}"
    == "duration 4 is out of tolerance, after 1 bit: a high of 820, "
      + "expected 450 to 750 or 900 to 1500"
}

test "a lead-in that's within tolerance is found with no gap before it" {
  expect receive(sony(), [2400, 600, 600, 600, 2950, 460, 1200]) == "misfit at 4, 1"
}
