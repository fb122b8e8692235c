// Durations that jitter and drift.

import pulses { Code, Description, GapWidths, PulseWidths }
import random
import ./generated { Message, Recipe, draw_confusable, draw_description, draw_message }
import ./model
import ./readings { decoded, decoded_both_ways, is_clean_frame, is_message_or_ambiguous }
import ./samples { fob, nec, rc5, samples, send, sony, tag }
import ./senders {
  at_changing_clock, at_clock, draw_ends_and_clock, jittered, light_jitter, one_percent,
}

type Clock = Int where 80 <= it <= 120

test "jitter of 10% doesn't change the bits" (message: Message, seed: u64) {
  var rng = random.new(seed)
  text = pulses.format_bits(message)
  for description in samples() {
    capture = jittered(send(description, text), 100, 10 * one_percent, :evenly, edit rng)
    expect decoded(description, capture) == text
  }
}

test "a lead-in sets the clock, anywhere in the allowed drift" (
  message: Message,
  clock: Clock,
  seed: u64,
) {
  var rng = random.new(seed)
  text = pulses.format_bits(message)
  for description in [nec(), sony(), tag()] {
    capture = jittered(send(description, text), clock, 10 * one_percent, :evenly, edit rng)
    expect decoded(description, capture) == text
  }
}

test "with no lead-in, the clock is found from the bits" (
  message: Message,
  clock: Clock,
  seed: u64,
) {
  var rng = random.new(seed)
  text = pulses.format_bits(message)
  for description in [fob(), rc5()] {
    capture = jittered(send(description, text), clock, 6 * one_percent, :evenly, edit rng)
    expect decoded(description, capture) == text
  }
}

test "a clock that slides across the whole drift is followed" (seed: u64, slows: Bool) {
  var rng = random.new(seed)
  text = pulses.format_bits(List.filled_by(200, _ => rng.below(2) == 1))
  for sample in samples() {
    description = Description { ..sample, drift: 40 }
    clean = send(description, text)
    (from, to) = if slows { (85.0, 140.0) } else { (115.0, 65.0) }
    capture = at_changing_clock(clean, index => from + (to - from) * F64(index) / F64(clean.size))
    expect decoded(description, jittered(capture, 100, 8 * one_percent, :evenly, edit rng)) == text

    // A clock that stood still would lose the frame.
    expect decoded(Description { ..sample, drift: 0 }, capture).starts_with("misfit")
  }
}

test "a slide can be lost in a run of bits that are much shorter than the code's longest" {
  capture = List.filled_by(401, at => u32(600 - at / 2))
  widths = GapWidths { pulse: 500, zero: 500, one: 1500 }
  description = Description { name: "uneven", scheme: :gap_width(widths), tolerance: 10 }
  expect decoded(description, capture) == "0".repeat(200)

  longer = Description { ..description, scheme: :gap_width(GapWidths { ..widths, one: 6000 }) }
  expect Code(longer).decode(capture) is [:fault(fault)]
    and fault.reason is :out_of_tolerance(_)
    and (fault.index, fault.bits_so_far.size) == (314, 157)
}

test "a receiver that lengthens highs at the cost of lows is read" (message: Message) {
  text = pulses.format_bits(message)
  for description in [nec(), sony(), rc5()] {
    var capture = send(description, text)
    for index, edit duration in capture {
      duration = if index % 2 == 0 { duration + 100 } else { duration - 100 }
    }

    expect decoded(description, capture) == text
  }
}

test "a frame reports its sender's clock" {
  capture = at_clock(send(nec(), "10110010"), 110) + send(nec(), "1")
  [:frame(slow), :frame(exact)] = Code(nec()).decode(capture) else panic("expected two frames")
  expect 1.09 < slow.clock <= 1.1
  expect exact.clock == 1.0
}

test "the clock isn't followed past the allowed drift" {
  clean = send(sony(), "0".repeat(600))
  capture = at_changing_clock(clean, index => 100.0 + F64(index) / 10.0)

  // A fifth for the drift, and then a quarter for the tolerance, is half as long again.
  expect decoded(sony(), capture) == "misfit at 501"
}

test "a sudden change of clock is a fault, unless it stays within tolerance of the widths" {
  for (after, expected) in [(115.0, "0000"), (125.0, "0000"), (126.0, "misfit at 6")] {
    capture = at_changing_clock(send(sony(), "0000"), index => if index < 6 { 85.0 } else { after })
    expect decoded(sony(), capture) == expected
  }
}

test "a lead-in can set a clock that's further off than the tolerance" {
  description = Description { ..nec(), drift: 50 }
  clock = each(60, 150)
  expect decoded(description, at_clock(send(description, "0110"), clock)) == "0110"
}

test "a first pulse that two clocks could explain isn't guessed at" {
  // This is either a half bit that's 35% too long, or two that are 33% too short.
  expect decoded(rc5(), [1200, 1000, 1000]) == "misfit at 0"
}

test "a steady clock that's further off than the tolerance is found from a short first pulse" {
  widths = PulseWidths { zero: 200, one: 1200, after_zero: 400, after_one: 600 }
  description = Description { name: "short", scheme: :pulse_width(widths), tolerance: 10 }
  expect decoded(description, [240, 480, 240, 480, 240, 480, 240, 480, 240, 480, 240]) == "000000"
}

test "with no tolerance, a gap that's rounded below the fastest clock is too short" {
  description = Description { ..sony(), tolerance: 0, drift: 25, gap: 3335 }
  expect decoded(description, [1800, 450, 450, 2501]) == "cut off at 3"
  expect decoded(description, [1800, 450, 450, 2502]) == "0"
}

// A zero's high at a clock of 1.2 is the same as a one's.
fn overlapping(after_one: pulses.Width) -> Description {
  widths = PulseWidths { zero: 500, one: 600, after_zero: 500, after_one }
  Description { name: "overlapping", scheme: :pulse_width(widths), tolerance: 5 }
}

test "the rest of a frame settles which of two clocks its first pulse had" {
  expect decoded(overlapping(500), [600, 600, 720]) == "01"
  expect decoded(overlapping(500), [600, 501, 500]) == "10"
}

test "a fault is located at the clock that reads the most" {
  expect decoded(overlapping(500), [600, 600, 720, 600, 2000]) == "misfit at 4"
}

test "pulses that spell two messages at two clocks are a fault, unless they're clean" {
  expect decoded(overlapping(600), [600, 600, 600]) == "11"
  expect decoded(overlapping(600), [600, 600, 601]) == "ambiguous at 0"
  expect Code(overlapping(600)).decode([550, 550, 550]) is [:fault(fault)]
    and "{fault}" == "duration 0 could be read in two ways, after 0 bits"
}

test "with a wide drift, slow half bits can be fast whole ones" {
  description = Description { ..rc5(), tolerance: 19, drift: 30 }
  expect decoded(description, List.filled(13, u32(1200))) == "ambiguous at 0"
  expect decoded(description, List.filled(13, u32(1150))) == "111111"
}

test "a slow sender's bits aren't changed by a first pulse that jitters toward the code's clock" {
  widths = PulseWidths { zero: 1000, one: 1300, after_zero: 1000, after_one: 1300 }
  close = Description {
    name: "close",
    lead_in: [200, 200],
    scheme: :pulse_width(widths),
    tolerance: 12,
  }

  // This is 0000 at a clock of 1.15, with 3% of jitter. At the code's own clock it's 1111.
  expect decoded(close, [224, 224, 1184, 1150, 1150, 1150, 1150, 1150, 1150]) == "ambiguous at 0"

  // This is 11 at a clock of 1.25, with a first pulse that's 8% too long.
  wide = Description { ..rc5(), tolerance: 33, drift: 25 }
  expect decoded(wide, [1195, 1111, 1111, 1111, 1111]) == "ambiguous at 0"
}

test "jitter just under a quarter of the tolerance doesn't change a slow sender's bits" {
  widths = PulseWidths { zero: 500, one: 700, after_zero: 500, after_one: 700 }
  description = Description { name: "close", scheme: :pulse_width(widths), tolerance: 15 }

  // This is 0000 at a clock of 1.2, and 1111 at about 0.86.
  expect decoded_both_ways(description, [620, 600, 600, 600, 600, 600, 600, 13_440])
    == "ambiguous at 0"
}

test "jitter just under a quarter of the tolerance doesn't lose a slow sender's frame" {
  expect decoded_both_ways(rc5(), [1132, 1067, 1067, 1067, 1067, 17_069]) == "11"
}

test "with no tolerance, a clock that's no round number is read like any other" {
  expect decoded_both_ways(Description { ..sony(), tolerance: 0 }, [2800, 700, 1400]) == "1"

  // It's still reported to the nearest millionth.
  expect Code(Description { ..sony(), tolerance: 0 }).decode([2800, 700, 1400]) is [:frame(frame)]
    and frame.clock == 1.166_667

  // This is 00 at a clock of 16/15, and 11 at 0.8.
  widths = PulseWidths { zero: 600, one: 800, after_zero: 600, after_one: 800 }
  description = Description { name: "close", scheme: :pulse_width(widths), tolerance: 0 }
  expect decoded_both_ways(description, [640, 640, 640]) == "ambiguous at 0"
}

// Returns true if a capture's first pulse sets an allowed clock under which the rest could be these
// bits. Each pulse is within tolerance of a clock that the pulses before it had.
fn could_spell(description: Description, capture: [u32], bits: [Bool]) -> Bool {
  widths = model.waveform(description, bits)
  if widths.size != capture.size - 1 or not model.is_promised(description, widths[0], capture[0]) {
    return false
  }

  tolerance = F64(description.tolerance) / 100.0 + 0.000_01
  first = F64(capture[0]) / F64(widths[0])
  var fastest = min(first, 1.0), slowest = max(first, 1.0)
  for at, width in widths {
    clock = F64(capture[at]) / F64(width)
    if not (fastest * (1.0 - tolerance) <= clock <= slowest * (1.0 + tolerance)) { return false }
    fastest = min(fastest, clock)
    slowest = max(slowest, clock)
  }

  true
}

test "under any code, any steady clock inside the drift is read, with light jitter or none" (
  seed: u64,
) {
  var rng = random.new(seed)

  // Six bits can have 13 pulses, and in a mid-bit code each of those can be a bit.
  rivals = model.messages_up_to(13)
  for _ in 0..100 {
    description = draw_description(edit rng)
    message = draw_message(edit rng)
    clean = Code(description).encode(message)
    for clock in draw_ends_and_clock(edit rng, description) {
      shaky = jittered(clean, clock, light_jitter(description), :at_limits, edit rng)
      for capture in [at_clock(clean, clock), shaky] {
        readings = Code(description).decode(capture)
        expect is_message_or_ambiguous(readings, message)
          or is_clean_frame(readings, description, capture)

        if readings is [:fault(_)] {
          expect rivals.any(rival => rival != message and could_spell(description, capture, rival))
        }
      }
    }
  }
}

test "under a code whose widths pass for each other, no clock with light jitter changes a bit" (
  seed: u64,
) {
  var rng = random.new(seed)
  for _ in 0..20 {
    description = draw_confusable(edit rng)
    code = Code(description)
    for clock in 100 - description.drift..=100 + description.drift {
      message = draw_message(edit rng)
      capture =
        jittered(code.encode(message), clock, light_jitter(description), :at_limits, edit rng)
      readings = code.decode(capture)
      expect is_message_or_ambiguous(readings, message)
        or is_clean_frame(readings, description, capture)
    }
  }
}

test "under any code with no tolerance, any fraction that's an allowed clock is read" (
  recipe: Recipe,
  message: Message,
) {
  description = Description { ..recipe.description(), tolerance: 0 }
  code = Code(description) catch _ { return }
  widths = model.waveform(description, message)
  var unit = 0
  for width in widths { unit = unit.gcd(width) }

  fastest = (unit * (100 - description.drift)).ceil_div(100)
  for sent in fastest..=unit * (100 + description.drift) / 100 by 7 {
    capture = widths.map(width => u32(width / unit * sent)) + [u32.max_value()]
    readings = code.decode(capture)
    expect is_message_or_ambiguous(readings, message)
      or is_clean_frame(readings, description, capture)
  }
}
