import pulses { Code, Description }
import ./samples { fob, sony }

test "a pulse-width lead-in can't run into the first bit" {
  expect Code(Description { ..sony(), lead_in: [2400] }) fails :lead_in_ends_high
}

test "a frame has to have a pulse" {
  expect Code(Description { ..fob(), bit_counts: [8, 0] }) fails :empty_frame
  expect Code(Description { ..sony(), bit_counts: [8, 0] }) succeeds
}
