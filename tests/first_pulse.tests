// A frame's first pulse, which can set the clock that it's then judged by.

import pulses { Code, Description, PulseWidths }
import random
import ./generated { Message, draw_confusable, draw_description, draw_message }
import ./model
import ./readings { decoded_both_ways }
import ./samples { nec, rc5, samples, send, sony }
import ./senders { draw_clock, jittered, one_percent }

fn plain() -> Description {
  widths = PulseWidths { zero: 500, one: 1500, after_zero: 500, after_one: 500 }
  Description { name: "plain", scheme: :pulse_width(widths) }
}

test "a first pulse that was clipped isn't read as a bit" {
  description = Description { ..plain(), bit_counts: [4] }
  capture: List<u32> = [740, 500, 500, 500, 1500, 500, 1500, 16_000]
  expect decoded_both_ways(description, capture) == "misfit at 0"
  expect Code(description).decode(capture) is [:fault(fault)]
    and "{fault}"
      == "duration 0 is out of tolerance, after 0 bits: a high of 740, "
        + "expected 375 to 625 or 1125 to 1875"
}

test "a bad first pulse isn't blamed on a later one" {
  capture: List<u32> = [2300] + send(rc5(), "1111111111110")[1..]
  expect decoded_both_ways(rc5(), capture) == "misfit at 0"
}

test "a first pulse that's far from the clock of the rest isn't a lead-in" {
  expect decoded_both_ways(sony(), [1440, 600, 600, 600, 1200, 14_400]) == "no lead-in at 0"
  expect decoded_both_ways(nec(), [11_880, 4500, 560, 1690, 560, 560, 560]) == "no lead-in at 0"
}

test "a first pulse that's near the clock of the rest is read, however far from the code's" {
  expect decoded_both_ways(nec(), [11_880, 5400, 672, 2028, 672, 672, 672]) == "10"
  expect decoded_both_ways(sony(), [1728, 480, 960, 480, 480, 11_520]) == "10"
}

test "under any code, a frame's first pulse is within tolerance at a clock that it didn't set" (
  seed: u64,
) {
  var rng = random.new(seed)
  for _ in 0..30 {
    for description in samples() + [draw_description(edit rng), draw_confusable(edit rng)] {
      code = Code(description)
      clock = draw_clock(edit rng, description)
      jitter = rng.below(description.tolerance + 1) * one_percent
      clean = code.encode(draw_message(edit rng))
      var frame = jittered(clean, clock, jitter, :half_at_limits, edit rng)
      frame[0] = u32(Int(frame[0]) * (45 + rng.below(130)) / 100)

      // The frame may also cut in on a broken one, with no gap before it.
      broken: List<u32> = [1_000_000, code.encode([true, true])[1]]
      for capture in [frame, broken + frame] {
        for reading in Code(Description { ..description, glitch: 0 }).decode(capture) {
          if reading is :frame(found) {
            expect model.begins_in_tolerance(description, capture[found.start..], found.bits)
          }
        }
      }
    }
  }
}

test "if only a frame's first pulse is out of tolerance, the fault is there" (rest: Message) {
  for sample in samples() + [plain()] {
    for tolerance in [10, 25] {
      description = Description { ..sample, tolerance }
      code = Code(description)
      widths = [false, true].map(bit => model.waveform(description, [bit])[0])
      var frame = code.encode([rest[0]] + rest)
      for percent in 50..=160 {
        frame[0] = u32(widths[percent % 2] * percent / 100)
        on_clock = Description { ..description, drift: 0 }
        if widths.any(width => model.is_near(on_clock, width, frame[0])) { continue }

        expect code.decode(frame) is [:fault(fault)]
          and fault.reason is :no_lead_in(_) | :out_of_tolerance(_)
          and (fault.index, fault.bits_so_far.size) == (0, 0)

        // Nor does decoding pick up at it.
        expect code.decode([1_000_000, 600] + frame) is [:fault(_)]
      }
    }
  }
}

test "the clock that judges a first pulse is that of the next four together" {
  // The lows are at a clock of 1, and the highs at 1.2.
  expect decoded_both_ways(plain(), [687, 500, 600, 500, 600, 500, 500]) == "0000"
  expect decoded_both_ways(plain(), [688, 500, 600, 500, 600, 700, 700]) == "misfit at 0"
}

test "a frame of one pulse has no others to judge it" {
  expect decoded_both_ways(plain(), each([740], [740, 16_000])) == "0"
}

test "if the first two pulses disagree, the second is blamed only if no frame has such a low" {
  description = Description { ..plain(), tolerance: 10 }
  expect decoded_both_ways(description, [600, each(359, 661), 600, 600, 600]) == "misfit at 1"
  expect decoded_both_ways(description, [600, each(360, 500), 600, 600, 600]) == "misfit at 0"
}

test "a blurred pulse has any length that its glitches allow, in judging the first" {
  expect decoded_both_ways(plain(), [625, 50, 60, 450, 500, 500, 500]) == "000"
  expect decoded_both_ways(plain(), [700, 10, 10, 490, 500, 500, 500]) == "misfit at 0"
}
