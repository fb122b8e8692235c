import pulses { BadCode, Code, Description, GapWidths }
import ./samples { fob, nec, rc5, sony, tag }

test "a pulse-width lead-in can't run into the first bit" {
  expect Code(Description { ..sony(), lead_in: [2400] }) fails :lead_in_ends_high
}

test "a frame has to have a pulse" {
  expect Code(Description { ..fob(), bit_counts: [8, 0] }) fails :empty_frame
  expect Code(Description { ..sony(), bit_counts: [8, 0] }) succeeds
}

test "widths whose tolerances overlap are refused" {
  expect Code(Description { ..sony(), tolerance: 33 }) succeeds
  expect Code(Description { ..sony(), tolerance: 34 }) fails :ambiguous(600, 1200)
  expect Code(Description { ..rc5(), tolerance: 34 }) fails :ambiguous(1778, 889)
}

test "tolerances that only touch are refused too" {
  // 750 is a quarter over 600, and a quarter under 1000.
  touching = GapWidths { pulse: 500, zero: 600, one: 1000 }
  expect Code(Description { ..nec(), scheme: :gap_width(touching) }) fails :ambiguous(600, 1000)
  expect Code(Description {
    ..nec(),
    scheme: :gap_width(GapWidths { ..touching, one: 1001 }),
  }) succeeds
}

test "a lead-in can't hide the first half bit" {
  expect Code(Description { ..tag(), lead_in: [2400, 800] }) fails :ambiguous(1200, 800)
  expect Code(Description { ..tag(), lead_in: [2400, 800], tolerance: 15 }) succeeds
}

test "the fastest gap has to be longer than the slowest low" {
  expect Code(Description { ..sony(), gap: 1500 }) fails :gap_too_short(600)
  expect Code(Description { ..sony(), gap: 1501 }) succeeds
  expect Code(Description { ..sony(), gap: 0 }) fails :gap_too_short(600)
}

test "the default gap allows for a wide drift" {
  expect Code(Description { ..nec(), drift: each(50, 90, 99) }) succeeds
}

test "a low in the lead-in can't pass for a gap" {
  expect Code(Description {
    ..sony(),
    lead_in: [600, 20_000, 600, 600],
    gap: 15_000,
  }) fails :gap_too_short(20_000)
}

test "a refusal says what's wrong" {
  expect "{BadCode.ambiguous(6, 7)}" == "widths of 6 and 7 can't be told apart at this tolerance"
}

test "the default gap allows for a long low in the lead-in" {
  expect Code(Description { ..fob(), lead_in: [350, 10_850] }).encode([true])
    == [350, 10_850, 1050, 30_627]
}
