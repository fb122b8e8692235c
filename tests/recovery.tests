// What happens after a fault.

import pulses { Code, Description, Transitions }
import random
import ./generated { Message, Recipe, draw_description, draw_message }
import ./model
import ./readings { decoded }
import ./samples { fob, nec, rc5, samples, send, sony, tag }

test "a frame that's interrupted by the next one's lead-in doesn't cost that frame" {
  expect decoded(nec(), send(nec(), "111")[..6] + send(nec(), "010")) == "misfit at 6, 010"
  expect decoded(sony(), send(sony(), "111")[..6] + send(sony(), "010")) == "misfit at 6, 010"
  expect decoded(tag(), send(tag(), "111")[..4] + send(tag(), "010")) == "misfit at 4, 010"
}

// Sends 20-bit Sony frames that lose each low in turn, between each pair of bits. Returns the share
// that give a shorter message, which has to be one that README.md says how to spot.
fn try_lost_lows(bit_counts: [Size]) -> F64 {
  code = Code(Description { ..sony(), bit_counts })
  var shortened = 0
  for before in 0..19 {
    rest = 18 - before
    for pair in ["00", "01", "10", "11"] {
      clean = send(sony(), "0".repeat(before) + pair + "0".repeat(rest))
      at = 2 + 2 * before
      capture = clean[..at] + [u32(clean[at..at + 3].sum())] + clean[at + 3..]
      match code.decode(capture) {
        [:fault(_)] => expect pair == "00" or rest == 0
        [:fault(_), :fault(second)] =>
          expect second.reason == :wrong_bit_count and not code.allows_bit_count(rest)
        [:fault(_), :frame(frame)] => {
          expect frame.bits.size == rest and capture[frame.start - 1] < 8640
          shortened += 1
        }
        else => panic("expected a fault first")
      }
    }
  }

  F64(shortened) / (19.0 * 4.0)
}

test "a lost low can make a lead-in, and so a shorter message with no gap before it" {
  expect try_lost_lows([12, 15, 20]).to_fixed(2) == "0.08"
  expect try_lost_lows([]).to_fixed(2) == "0.71"
}

test "a lead-in is found after noise, with no gap before it" {
  expect decoded(nec(), [700, 300, 9000, 900, 200, 400] + send(nec(), "10"))
    == "no lead-in at 0, 10"
}

test "a lead-in is found even if its first pulse was taken for a bit" {
  description = Description { ..sony(), lead_in: [600, 3000, 600, 600] }
  capture = send(description, "111")[..6] + send(description, "01")
  expect decoded(description, capture) == "misfit at 7, 01"
}

test "a lead-in that bits could spell counts only after a gap" {
  description = Description { ..sony(), lead_in: [1200, 600] }
  var broken = send(description, "0110")
  broken[2] = 5000
  expect decoded(description, broken + send(description, "01")) == "misfit at 2, 01"
}

test "bits that jitter or drift still don't pass for a lead-in" {
  description = Description { ..sony(), lead_in: [1200, 600] }
  expect decoded(description, [1200, 600, 5000, 600, each(1000, 1201, 1400), 600, 600])
    == "misfit at 2"
}

test "a lead-in stands out once it's longer than the slowest bit" {
  description = Description { ..sony(), lead_in: [1800, 600] }
  expect decoded(description, [5000, 600, 1800, 600, 600]) == "no lead-in at 0"
  expect decoded(description, [5000, 600, 1801, 600, 600]) == "no lead-in at 0, 0"
}

test "a lead-in is found however many of its pulses were taken for bits" {
  lead_in: List<pulses.Width> = List.filled(2 * each(1..=6), pulses.Width(600)) + [600, 3000]
  description = Description { ..sony(), lead_in }
  broken = send(description, "111")[..lead_in.size + 4]
  expect decoded(description, broken + send(description, "01"))
    == "misfit at {broken.size + lead_in.size - 1}, 01"
}

test "a lead-in can be picked up at, at a clock that its frame then isn't tried at" {
  // The exact first pulse sets a clock that follows the second far enough to accept the third.
  description = Description { ..sony(), lead_in: [100, 3000, 5000, 600], drift: 30 }
  expect decoded(description, [9000, 600, 100, 3600, 7350, 720, 720])
    == "no lead-in at 0, no lead-in at 4"
}

test "a lead-in that ends the capture is found" {
  repeat = Description { ..nec(), lead_in: [9000, 2250, 560], bit_counts: [0] }
  capture: List<u32> = [700, 700, 9000, 2250, 560]
  expect Code(repeat).decode(capture) is [:fault(_), :frame(frame)]
    and (frame.start, frame.end, frame.bits.size) == (2, 5, 0)

  expect decoded(Description { ..repeat, bit_counts: [8] }, capture)
    == "no lead-in at 0, wrong count at 5"

  expect decoded(repeat, capture[..each(3, 4)]) == "no lead-in at 0"
}

test "a lead-in is found even if it began inside the broken frame's own" {
  // The second frame's 1600 passes for the first one's 1400, and its 1400 for a bit.
  description = Description { ..sony(), lead_in: [1600, 600, 1400, 600], bit_counts: [4], drift: 0 }
  capture: List<u32> = [1600, 600] + send(description, "0110")
  expect decoded(description, capture) == "wrong count at 12, 0110"
}

// Two frames' pulses may together spell a valid frame that begins before the second one does.
fn ends_with_sooner_frame(description: Description, capture: [u32], second: Size) -> Bool {
  some(:frame(frame)) = Code(description).decode(capture).last() else return false
  rest = capture[frame.start..]
  for at, width in model.waveform(description, frame.bits) {
    if not model.is_near(description, width, rest[at]) { return false }
  }

  frame.start < second and model.lead_in_stands_out(description, rest)
}

test "of two valid lead-ins that overlap, the first is taken" {
  description = Description {
    name: "overlapping",
    lead_in: [600, 1000, 600],
    scheme: :mid_bit(Transitions { half_bit: 1000, one: :rising }),
    tolerance: 20,
    drift: 8,
  }

  capture: List<u32> = [600, 1000, 600, 1000] + send(description, "000101")
  expect decoded(description, capture) == "misfit at 4, 1000101"
  expect ends_with_sooner_frame(description, capture, 4)
  expect decoded(Description { ..description, bit_counts: [6] }, capture)
    == "misfit at 4, wrong count at 13, 000101"
}

test "under any code, a frame that cuts in is read just if its lead-in stands out" (seed: u64) {
  var rng = random.new(seed)
  for _ in 0..50 {
    description = draw_description(edit rng)
    code = Code(description)
    message = draw_message(edit rng)
    next = code.encode(message)

    // The first frame is cut short among its bits, or else is broken by a stray pulse.
    first = code.encode(draw_message(edit rng))
    stray: List<u32> = [100_000, code.encode([true, true])[1]]
    stands_out = model.lead_in_stands_out(description, next)
    for cut in 0..first.size by 2 {
      var befores: List<List<u32>> = [first[..cut] + stray]
      if stands_out and cut > description.lead_in.size { befores.push(first[..cut]) }
      for before in befores {
        readings = code.decode(before + next)
        expect readings[0] is :fault(_)
        is_read = readings.any(reading => {
          reading is :frame(frame) and frame.start == before.size and frame.bits == message
        })

        expect is_read == stands_out
          or ends_with_sooner_frame(description, before + next, before.size)
      }
    }
  }
}

test "a code with no lead-in picks up after the next gap" {
  for description in [fob(), rc5()] {
    var broken = send(description, "110101")
    broken[2] = 5000
    expect decoded(description, broken + send(description, "01")) == "misfit at 2, 01"
  }
}

test "a stray pulse before a gap is a misfit, even at the end of a capture" {
  expect decoded(nec(), [9000, 50_000]) == "no lead-in at 1"
  expect decoded(nec(), [9000, 50_000] + send(nec(), "1")) == "no lead-in at 1, 1"
}

test "any one duration that's out of tolerance is located, and costs only its own frame" {
  for description in samples() {
    before = send(description, "10")
    frame = send(description, "1100101")
    for index in 0..frame.size - 1 {
      var broken = copy frame
      broken[index] = if frame[index] == 4500 { 200 } else { 3700 }
      kind = if index < description.lead_in.size { "no lead-in" } else { "misfit" }
      expect decoded(description, before + broken + send(description, "011"))
        == "10, {kind} at {before.size + index}, 011"
    }
  }
}

test "a frame after a gap is read, whatever came before" (
  recipe: Recipe,
  noise: List<(u16, u16)>,
  message: Message,
) {
  code = recipe.code() else return
  before: List<u32> = noise.flat_map(((high, low)) => [u32(high), u32(low)]) + [5000, 1_000_000]
  readings = code.decode(before + code.encode(message))
  expect readings.last() is some(:frame(frame))
    and frame.bits == message
    and frame.start == before.size
}
