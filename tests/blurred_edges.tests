// Which bit a pulse is, when glitches have blurred its edges.

import pulses { Code, Description, GapWidths, PulseWidths, Transitions, Window }
import random
import ./generated { draw_description, draw_message }
import ./model
import ./noise { draw_sliver, lull, with_bounces, with_glitch, with_glitch_at }
import ./readings { decoded, is_message_or_ambiguous }
import ./samples { samples, send, sony }
import ./senders { shaken }

test "a glitch near an edge doesn't turn a one into a zero" {
  widths = GapWidths { pulse: 600, zero: 600, one: 800 }
  description = Description { name: "close", scheme: :gap_width(widths), tolerance: 10 }
  capture: List<u32> = [600, 91, 144, 565, 600, 600, 600, 600, 600, 800, 600, 800, 600, 800, 600]
  expect decoded(description, capture) == "100111"
}

test "a glitch near the first pulse's edge doesn't cost the frame" {
  scheme = pulses.Scheme.mid_bit(Transitions { half_bit: 600, one: :falling })
  capture: List<u32> = [441, 120, 39, 600, 1200, 600, 600, 600, 600, 1200, 600, 600, 600]
  expect decoded(Description { name: "mid-bit", scheme }, capture) == "011100"
}

test "a glitch that could belong to either of two bits is a fault" {
  widths = PulseWidths { zero: 600, one: 800, after_zero: 800, after_one: 600 }
  description = Description { name: "close", scheme: :pulse_width(widths), tolerance: 10, drift: 0 }
  capture = with_glitch(send(description, "000"), 3, 15, 100)
  expect decoded(description, capture + send(description, "1")) == "ambiguous at 2, 1"
}

test "a blurred pulse that fits nowhere is a misfit" {
  expect Code(sony()).decode([2400, 600, 800, 20, 30, 600, 600]) is [:fault(fault)]
    and fault.index == 2
    and fault.reason is :out_of_tolerance(misfit)
    and misfit.duration == 830
}

test "the time in a glitch isn't given to both of its neighbors" {
  description = Description { ..sony(), drift: 0 }
  expect decoded(description, [2400, 600, 350, 100, 100, 350, 600]) == "00"
  expect decoded(description, [2400, 600, 350, 100, 100, 349, 600]) == "misfit at 3"
}

// Returns true if other bits, whose pulses first differ at `index`, explain the two pulses beside
// an edge. The edge ends the pulse `at`, and may be moved by any of `shifts`.
fn has_rival(
  description: Description,
  clean: [u32],
  at: Size,
  shifts: Window,
  index: Size,
) -> Bool {
  for rival in model.messages_up_to(7) {
    widths = model.waveform(description, rival)
    if widths.size <= index or widths[index] == clean[index] { continue }
    if widths[..index] != clean[..index].map(width => Int(width)) { continue }
    for shift in shifts.shortest..=shifts.longest {
      next_fits = at + 2 == clean.size
        or (at + 1 < widths.size
          and model.is_near(description, widths[at + 1], clean[at + 1] - shift))

      if next_fits and model.is_near(description, widths[at], clean[at] + shift) { return true }
    }
  }

  false
}

test "under any code at a fixed clock, one glitch is merged unless other bits explain it" (
  seed: u64,
) {
  var rng = random.new(seed)
  for _ in 0..10 {
    description = Description { ..draw_description(edit rng), drift: 0 }
    message = draw_message(edit rng)
    clean = Code(description).encode(message)
    limit = model.glitch_limit(description)

    // The glitch is as long as may be, and so near an edge that the sliver between is one too.
    for at in 0..clean.size - 1 {
      for sliver in [1, draw_sliver(edit rng, limit), limit - 1] {
        burst = limit + sliver
        early = with_glitch_at(clean, at, clean[at] - burst, limit)
        late = with_glitch_at(clean, at + 1, sliver, limit)
        for (capture, shortest, longest) in [(early, -burst, 0), (late, 0, burst)] {
          readings = Code(description).decode(capture)
          expect is_message_or_ambiguous(readings, message)
          if readings is [:fault(fault)] {
            expect at <= fault.index <= at + 3
            index = min(fault.index, at + 1)
            expect has_rival(description, clean, at, Window { shortest, longest }, index)
          }
        }
      }
    }
  }
}

test "under any code, glitches never change a bit of a frame that's within tolerance" (seed: u64) {
  var rng = random.new(seed)
  for _ in 0..30 {
    for description in samples() + [draw_description(edit rng)] {
      message = draw_message(edit rng)
      sent = shaken(description, message, edit rng)
      capture = lull + with_bounces(sent, model.glitch_limit(description), edit rng)
      expect is_message_or_ambiguous(Code(description).decode(capture), message)
    }
  }
}
