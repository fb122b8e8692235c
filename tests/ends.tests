// How a capture begins and ends.

import pulses { Description, PulseWidths }
import ./samples { nec, receive, send, sony }

test "a glitch in the quiet that ends a capture doesn't cost the frame" {
  expect receive(nec(), [9000, 4500, 560, 1690, 560, 560, 560, 3000, 40]) == "10"
}

test "a capture that ends on a low is cut off, however brief the low" {
  expect receive(nec(), [9000, 4500, 560, 1690, 560, each(1, 100)]) == "cut off at 5"
}

test "a brief low at either end isn't added to a high that's out of tolerance" {
  description = Description { ..sony(), lead_in: [], drift: 0 }
  expect receive(description, [600, 600, 800, 100]) == "misfit at 2"
  expect receive(description, [0, 100, 800, 600, 600]) == "misfit at 2"
}

test "clean pulses are read from a capture that begins just before them" {
  widths = PulseWidths { zero: 500, one: 600, after_zero: 500, after_one: 500 }
  description = Description { name: "close", scheme: :pulse_width(widths), tolerance: 5 }
  expect receive(description, [0, 100] + send(description, "0110")) == "0110"
}
