// Finding and following a sender's clock through glitches.

import pulses { Code, Description, PulseWidths }
import random
import ./generated { draw_confusable, draw_description, draw_message }
import ./model
import ./noise { draw_sliver, lull, with_bounces, with_glitch_at, with_wide_blurs }
import ./readings {
  decoded, decoded_both_ways, is_clean_frame, is_message, is_message_or_ambiguous,
}
import ./samples { rc5, samples, send, sony }
import ./senders {
  at_changing_clock, at_clock, draw_clock, draw_ends_and_clock, jittered, light_jitter,
}

test "a blurred pulse isn't taken as clean, if another clock gives it another bit" {
  widths = PulseWidths { zero: 1400, one: 1600, after_zero: 1400, after_one: 1200 }
  description = Description { name: "close", scheme: :pulse_width(widths), tolerance: 0, drift: 4 }

  // This is a one at a clock of 0.97, but it spans an exact zero.
  expect decoded(description, [335, 60, 1157, 21_728]) == "ambiguous at 0"
}

test "an edge that's ambiguous at the sender's clock isn't settled by another clock" {
  widths = PulseWidths { zero: 800, one: 600, after_zero: 1600, after_one: 1200 }
  description = Description {
    name: "close",
    scheme: :pulse_width(widths),
    tolerance: 11,
    drift: 27,
  }

  // These are ones, which would all be zeros at a clock of 0.76.
  expect decoded(description, [600, 1224, 600, 1212, 618, 109, 4, 19_276]) == "ambiguous at 4"
}

test "if a frame's first pulse is blurred, a later one sets the clock" {
  description = Description { ..sony(), tolerance: 0 }

  // The first pulse is 2640, and has a glitch on each side of its end.
  expect decoded(description, [2570, 30, 40, 10, 50, 600, 660, 660, 1320]) == "01"
}

test "glitches in every pulse don't change a fast sender's bits, or lose its frame" {
  description = Description { ..rc5(), tolerance: 15 }
  expect decoded_both_ways(description, [712, 712, 1423, 11_380]) == "10"

  capture: List<u32> = each(
    [532, 20, 160, 150, 200, 362, 200, 200, 1023, 11_380],
    [332, 190, 190, 110, 40, 342, 30, 190, 1423, 11_380],
  )

  read = decoded_both_ways(description, capture)
  expect read == "10" or (read.starts_with("ambiguous") and not read.contains(","))
}

test "the widest bounce on every edge doesn't cost a frame that's on the code's clock" {
  capture = lull + send(rc5(), "1111").flat_map(width => [178, 178, width - 356])
  expect decoded_both_ways(rc5(), capture) == "1111"
}

test "with no tolerance, a frame with no sharp pulse is ambiguous, unless its clock is fixed" {
  description = Description { ..sony(), tolerance: 0 }
  capture: List<u32> = [2400, 10, 10, 580, 10, 10, 1180, 14_400]
  expect decoded_both_ways(description, capture) == "ambiguous at 0"
  expect decoded_both_ways(Description { ..description, drift: 0 }, capture) == "1"
  expect decoded_both_ways(Description { ..description, tolerance: 1 }, capture) == "1"
}

test "a frame's clock isn't taken from the next one's, past a gap that's blurred" {
  description = Description { ..sony(), lead_in: [], tolerance: 5, gap: 1000 }

  // The first frame is at a clock of 1.2, and the second is at 0.8.
  capture: List<u32> = [1340, 50, 50, 20, 20, 700, 480, 480, 480]
  expect decoded_both_ways(description, capture) == "ambiguous at 1"
}

test "a sliding clock is followed through a bounce on every edge" (seed: u64, slows: Bool) {
  var rng = random.new(seed)
  text = pulses.format_bits(List.filled_by(100, _ => rng.below(2) == 1))
  for sample in samples() {
    description = Description { ..sample, tolerance: 15, drift: 30 }
    clean = send(description, text)
    slide = if slows { 30.0 } else { -30.0 }
    slid = at_changing_clock(clean, index => 100.0 + slide * F64(index) / F64(clean.size))
    capture = slid.flat_map(duration => {
      with_glitch_at([duration], 0, draw_sliver(edit rng, 40), 1 + rng.below(40))
    })

    [:frame(frame)] = Code(description).decode(capture) else panic("expected a frame")
    expect pulses.format_bits(frame.bits) == text
    expect (frame.clock - if slows { 1.3 } else { 0.7 }).abs() < 0.06
  }
}

// Puts one glitch at a time into frames of drawn codes at steady clocks. Each frame has to be read
// as it was sent, or be refused for a reason. Returns the share that was refused.
fn try_single_glitches(seed: u64, codes: Int) -> F64 {
  var rng = random.new(seed), total = 0, refused = 0
  for _ in 0..codes {
    description = draw_description(edit rng)
    code = Code(description)
    message = draw_message(edit rng)
    steady = at_clock(code.encode(message), draw_clock(edit rng, description))

    // tests/clock.tests covers the frames that are ambiguous even with no glitch.
    if not is_message(code.decode(steady), message) { continue }

    limit = model.glitch_limit(description)
    for index, width in steady {
      glitch = if rng.below(2) == 0 { limit } else { 1 + draw_sliver(edit rng, limit) }
      room = width - glitch
      for offset in [
        draw_sliver(edit rng, limit),
        1 + rng.below(room - 1),
        room - draw_sliver(edit rng, limit),
      ] {
        total += 1
        readings = code.decode(lull + with_glitch_at(steady, index, offset, glitch))
        is_all_noise = max(offset, room - offset) <= limit
        if is_all_noise {
          expect readings is [:fault(fault)] and fault.index == lull.size + index
        } else {
          expect is_message_or_ambiguous(readings, message)
        }

        if readings is [:fault(_)] { refused += 1 }
      }
    }
  }

  F64(refused) / F64(total)
}

test "under any code at any steady clock, one glitch never changes a bit" (seed: u64) {
  expect try_single_glitches(seed, 30) < 1.0
}

test "one glitch costs fewer than one frame in 200" { expect try_single_glitches(1, 3000) < 0.005 }

test "under any code, jitter, drift and many glitches together never change a bit" (seed: u64) {
  var rng = random.new(seed)
  for _ in 0..200 {
    description = draw_description(edit rng)
    code = Code(description)
    message = draw_message(edit rng)
    clock = draw_clock(edit rng, description)
    capture =
      jittered(code.encode(message), clock, light_jitter(description), :half_at_limits, edit rng)
    if not is_message(code.decode(capture), message) { continue }

    bouncing = with_bounces(capture, model.glitch_limit(description), edit rng)
    expect is_message_or_ambiguous(code.decode(lull + bouncing), message)
  }
}

test "under any code at any allowed clock, no promised jitter and glitches give other bits" (
  seed: u64,
) {
  var rng = random.new(seed)
  for _ in 0..100 {
    var description = match rng.below(3) {
      0 => Description { ..samples()[rng.below(5)], tolerance: 1 + rng.below(25) }
      1 => draw_confusable(edit rng)
      else => draw_description(edit rng)
    }

    if rng.below(4) == 0 { description.gap = model.shortest_gap(description) }
    message = draw_message(edit rng)
    clock = draw_ends_and_clock(edit rng, description)[rng.below(3)]
    clean = Code(description).encode(message)
    frame = jittered(clean, clock, light_jitter(description), :at_limits_or_none, edit rng)
    capture = with_wide_blurs(description, frame, edit rng)
    readings = Code(description).decode(capture)
    expect is_message_or_ambiguous(readings, message)
      or is_clean_frame(readings, description, capture[lull.size..])
  }
}
