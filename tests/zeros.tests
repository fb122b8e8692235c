// A 0 inside a capture, which is no time at all.

import pulses { Code, Description }
import random { Rng }
import ./generated { draw_description, draw_message }
import ./model
import ./readings { decoded, moved }
import ./samples { bits, sony }

test "a 0 doesn't make a bit of a duration that's out of tolerance" {
  high: List<u32> = each([700, 0, 100], [100, 0, 700])
  [:fault(fault)] =
    Code(sony()).decode([2400, 600] + high + [600, 1200]) else panic("expected a fault")
  expect "{fault}"
    == "duration 2 is out of tolerance, after 0 bits: a high of 800, "
      + "expected 450 to 750 or 900 to 1500"
}

test "a frame with a 0 inside it keeps its place in the capture" {
  expect Code(sony()).decode([2400, 600, 1100, 0, 100, 600, 600]) is [:frame(frame)]
    and (frame.bits, frame.start, frame.end) == (bits("10"), 0, 7)
}

test "a brief duration that only a 0 parts from a pulse is part of that pulse" {
  description = Description { ..sony(), tolerance: 10 }
  expect decoded(description, [2400, 600, 600, 0, 60, 540, 1200]) == "01"
  expect decoded(description, [2400, 600, 600, 0, 61, 539, 1200]) == "misfit at 2"
  expect decoded(description, [2400, 600, 539, 61, 0, 600, 1200]) == "misfit at 2"
}

// Draws a stretch of two frames. Some durations are too long, and some have glitches or zeros
// first.
fn draw_capture(edit rng: Rng, description: Description) -> List<u32> {
  code = Code(description)
  limit = model.glitch_limit(description)
  first = code.encode(draw_message(edit rng))
  var capture = List<u32>()
  for width in first + code.encode(draw_message(edit rng)) {
    if rng.below(4) == 0 {
      for _ in 0..2 { capture.push(u32(rng.below(3) * rng.below(limit))) }
    }

    capture.push(if rng.below(8) == 0 { width + u32(rng.below(width)) } else { width })
  }

  capture.truncate(1 + rng.below(capture.size))
  capture
}

test "under any code, splitting any duration with a 0 changes nothing but positions" (seed: u64) {
  var rng = random.new(seed)
  for _ in 0..10 {
    description = draw_description(edit rng)
    code = Code(description)
    capture = draw_capture(edit rng, description)
    readings = code.decode(capture)
    fits = pulses.rank([code], capture)
    for index, whole in capture {
      brief = min(whole, u32(1 + rng.below(model.glitch_limit(description))))
      for before in [0, brief, whole / 2, whole - brief, whole] {
        split = capture[..index] + [before, 0, whole - before] + capture[index + 1..]

        // A duration is located at its first piece that isn't 0.
        first_moved = if before == 0 { index } else { index + 1 }
        expect code.decode(split) == readings.map(reading => moved(reading, first_moved))
        expect pulses.rank([code], split) == fits
      }
    }
  }
}
