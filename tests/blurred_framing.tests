// Where frames end and begin, when glitches have blurred a gap or a lead-in.

import pulses { Code, Description, GapWidths, Transitions }
import random { Rng }
import ./generated { draw_bit_like_lead_in, draw_description, draw_message }
import ./model
import ./noise { lull, with_bounces, with_glitch_at }
import ./readings { decoded, decoded_both_ways, is_message, is_message_or_ambiguous }
import ./samples { nec, send, sony }
import ./senders { at_clock }

test "decoding picks up after a gap that a glitch seems to shorten" {
  description = Description { ..sony(), lead_in: [], tolerance: 0, drift: 0 }
  broken = with_glitch_at([5000, 14_400], 1, 50, 100)
  expect decoded(description, broken + send(description, "01")) == "misfit at 0, 01"
}

test "a low that a glitch could make either a gap or a bit's is a fault" {
  description = Description { ..sony(), gap: 1501 }
  expect decoded(description, [2400, 600, 600, 700, 110, 110, 500]) == "ambiguous at 3"

  // That holds for a capture's last low too, so a whole gap is never said to be cut off.
  expect decoded_both_ways(description, [2400, 600, 600, 110, 110, 700]) == "ambiguous at 3"
}

test "a glitch doesn't make a gap of a low in the lead-in" {
  description = Description {
    ..sony(),
    lead_in: [2400, 3000],
    bit_counts: [0, 2],
    tolerance: 5,
    drift: 0,
    gap: 3400,
  }

  capture = with_glitch_at(send(description, "01"), 2, 120, 120)
  expect decoded(description, capture) == "ambiguous at 1"
}

// Sends a frame with bouncing edges to a code that has its shortest gap. There has to be one
// reading, which is the message or else is refused as ambiguous.
fn try_shortest_gap(description: Description, edit rng: Rng) {
  code = Code(Description { ..description, gap: model.shortest_gap(description) })
  message = draw_message(edit rng)

  // The slowest sender's lows come nearest to the gap. The quiet after its frame is long.
  capture = at_clock(Code(description).encode(message), 100 + description.drift)
  if not is_message(code.decode(capture), message) { return }

  bouncing = with_bounces(capture, model.glitch_limit(description), edit rng)
  expect is_message_or_ambiguous(code.decode(lull + bouncing), message)
}

test "under any code with its shortest gap, glitches never end a frame early" (seed: u64) {
  var rng = random.new(seed)
  for _ in 0..200 { try_shortest_gap(draw_description(edit rng), edit rng) }
}

test "a lead-in with no gap before it is found through a glitch on either edge" {
  description = Description { ..nec(), tolerance: 1 }
  slow = at_clock(send(description, "010"), 110)
  index = each(0, 1)
  room = Int(slow[index]) - 140
  offset = each(1, room / 100, room * 99 / 100, room - 1)
  capture = send(description, "111")[..6] + with_glitch_at(slow, index, offset, 140)
  expect Code(description).decode(capture) is [:fault(_), :frame(frame)]
    and frame.bits == [false, true, false]
}

test "a glitch on a fast sender's lead-in can hide a frame that cuts in" {
  (broken, rest): (List<u32>, List<u32>) = ([1920, 480, 960, 480], [480, 960, 480, 480, 11_520])
  expect decoded(sony(), broken + [1920] + rest) == "misfit at 4, 10"
  expect decoded(sony(), broken + [110, 20, 1790] + rest) == "misfit at 4"
}

test "a glitch doesn't make a second lead-in of the first one's end" {
  description = Description {
    name: "overlapping",
    lead_in: [600, 1400, 600],
    scheme: :gap_width(GapWidths { pulse: 800, zero: 1400, one: 1800 }),
    tolerance: 10,
    drift: 0,
  }

  capture = with_glitch_at(send(description, "011"), 4, 600, 100)
  expect decoded(Description { ..description, bit_counts: [2] }, capture) == "wrong count at 9"
}

test "a lead-in that a glitch makes ambiguous isn't found again, two pulses late" {
  description = Description {
    name: "overlapping",
    lead_in: [600, 1400, 600],
    scheme: :gap_width(GapWidths { pulse: 630, zero: 1400, one: 1000 }),
    tolerance: 2,
    drift: 0,
    gap: 1460,
  }

  capture = with_glitch_at(with_glitch_at(send(description, "011"), 4, 530, 50), 2, 20, 20)
  expect decoded(description, capture) == "ambiguous at 1"
}

test "a glitch doesn't hide a lead-in whose sender started over" {
  description = Description { ..sony(), lead_in: [2400, 600, 2400, 600] }
  capture: List<u32> = [2400, 600] + send(description, "01")
  expect decoded(description, capture) == "misfit at 4, 01"
  expect decoded(description, with_glitch_at(capture, 4, 5, 5)) == "misfit at 4, 01"
}

test "under any code, glitches cost a frame no more when it cuts in than when it's alone" (
  seed: u64,
) {
  var rng = random.new(seed)
  for _ in 0..50 {
    // Each of the lead-in's highs stands out, however it's blurred.
    drawn = Description { ..draw_description(edit rng), lead_in: [] }
    low = model.waveform(drawn, [true, true])[1]
    size = 2 + rng.below(5)
    lead_in = List.filled_by(size, at => pulses.Width(if at % 2 == 0 { 20_000 } else { low }))
    code = Code(Description { ..drawn, lead_in }) catch _ { continue }
    message = draw_message(edit rng)
    next = with_bounces(code.encode(message), model.glitch_limit(drawn), edit rng)
    if code.decode(lull + next) is not [:frame(_)] { continue }

    first = code.encode(draw_message(edit rng))
    for cut in 2..first.size by 2 {
      expect code.decode(first[..cut] + next).last() is some(:frame(frame))
        and frame.bits == message
    }
  }
}

test "an ambiguous frame isn't reported twice" {
  scheme = pulses.Scheme.mid_bit(Transitions { half_bit: 1000, one: :falling })
  description = Description {
    name: "overlapping",
    lead_in: [1600, 1000, 1400],
    scheme,
    tolerance: 26,
    drift: 0,
  }

  capture = with_glitch_at(send(description, "010"), 5, 1509, 246)
  expect decoded(description, capture) == "ambiguous at 6"
}

test "the rest of an ambiguous frame isn't read as another message" {
  description = Description {
    name: "overlapping",
    lead_in: [1052, 1400, 1052],
    scheme: :gap_width(GapWidths { pulse: 1000, zero: 1400, one: 700 }),
    tolerance: 5,
    drift: 0,
    gap: 1600,
  }

  capture = with_glitch_at(send(description, "011"), 0, 852, 100)
  expect decoded(description, capture) == "ambiguous at 1"
}

test "under a code whose lead-in is nearly its bits, glitches never make a second reading" (
  seed: u64,
) {
  var rng = random.new(seed)
  for _ in 0..200 { try_shortest_gap(draw_bit_like_lead_in(edit rng), edit rng) }
}
