// A frame's first pulse, which can set the clock that it's then judged by.

import pulses { Code, Description, PulseWidths }
import ./samples { nec, rc5, receive_both_ways, send, sony }

fn plain() -> Description {
  widths = PulseWidths { zero: 500, one: 1500, after_zero: 500, after_one: 500 }
  Description { name: "plain", scheme: :pulse_width(widths) }
}

test "a first pulse that was clipped isn't read as a bit" {
  description = Description { ..plain(), bit_counts: [4] }
  capture: List<u32> = [740, 500, 500, 500, 1500, 500, 1500, 16_000]
  expect receive_both_ways(description, capture) == "misfit at 0"
  expect Code(description).decode(capture) is [:fault(fault)]
    and "{fault}"
      == "duration 0 is out of tolerance, after 0 bits: a high of 740, "
        + "expected 375 to 625 or 1125 to 1875"
}

test "a bad first pulse isn't blamed on a later one" {
  capture: List<u32> = [2300] + send(rc5(), "1111111111110")[1..]
  expect receive_both_ways(rc5(), capture) == "misfit at 0"
}

test "a first pulse that's far from the clock of the rest isn't a lead-in" {
  expect receive_both_ways(sony(), [1440, 600, 600, 600, 1200, 14_400]) == "no lead-in at 0"
  expect receive_both_ways(nec(), [11_880, 4500, 560, 1690, 560, 560, 560]) == "no lead-in at 0"
}

test "a first pulse that's near the clock of the rest is read, however far from the code's" {
  expect receive_both_ways(nec(), [11_880, 5400, 672, 2028, 672, 672, 672]) == "10"
  expect receive_both_ways(sony(), [1728, 480, 960, 480, 480, 11_520]) == "10"
}
