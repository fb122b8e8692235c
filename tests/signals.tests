// Draws what a receiver might hear: frames under several codes, damaged and run together.

import pulses { Code, Description }
import random { Rng }
import ./generated { draw_bit_like_lead_in, draw_confusable, draw_description, draw_message }
import ./model
import ./samples { samples }
import ./senders { at_clock, draw_clock }

// Draws a code of any of the kinds that the other tests use, sometimes with a short gap or with few
// bit counts.
pub fn draw_code(edit rng: Rng) -> Description {
  var description = match rng.below(6) {
    0 | 1 => samples()[rng.below(samples().size)]
    2 => draw_confusable(edit rng)
    3 => draw_bit_like_lead_in(edit rng)
    else => draw_description(edit rng)
  }

  if rng.below(3) == 0 { description.gap = model.shortest_gap(description) }
  if rng.below(6) == 0 { description.bit_counts = [2, 3] }
  description
}

pub fn draw_signal(edit rng: Rng, descriptions: [Description]) -> List<u32> {
  var signal = List<u32>()
  for _ in 0..1 + rng.below(8) {
    description = descriptions[rng.below(descriptions.size)]
    signal.append(draw_frame(edit rng, description))
  }

  if rng.below(2) == 0 { signal.truncate(max(signal.size - rng.below(4), 0)) }
  signal
}

// Draws an even number of durations, so that what follows begins on a high.
fn draw_frame(edit rng: Rng, description: Description) -> List<u32> {
  var bits = draw_message(edit rng)
  while rng.below(4) == 0 { bits.append(draw_message(edit rng)) }

  var widths = Code(Description { ..description, bit_counts: [] }).encode(bits)
  match rng.below(8) {
    0 => widths.truncate(2 * rng.below(widths.size / 2))
    1 => widths = widths[..2] + widths
    2 | 3 => widths[widths.size - 1] = 200_000
    else => {}
  }

  clock = if rng.below(2) == 0 { 100 } else { draw_clock(edit rng, description) }
  rarity = [1000, 12, 3][rng.below(3)]
  var frame = List<u32>()
  for duration in at_clock(widths, clock) {
    if rng.below(rarity) == 0 {
      frame.append(draw_damage(edit rng, duration, model.glitch_limit(description)))
    } else {
      frame.push(duration)
    }
  }

  frame
}

// Returns an odd number of durations in place of one.
fn draw_damage(edit rng: Rng, duration: Int, limit: Int) -> List<u32> {
  (a, b) = (1 + rng.below(limit), 1 + rng.below(limit))
  before = rng.below(duration + 1)
  pieces: List<Int> = match rng.below(9) {
    0 => [duration * (70 + rng.below(61)) / 100]
    1 => [duration * rng.below(40) / 4]
    2 => [before, 0, duration - before]
    3 => [before, a, duration - before]
    4 | 5 => [a, b, max(duration - a - b, 0)]
    6 => [max(duration - a - b, 0), a, b]
    7 => List.filled(2 * rng.below(4), a) + [duration]
    else => [duration, a, 20 * duration]
  }

  pieces.map(piece => u32(piece))
}

// Draws up to four codes. Some are so like the first that they read its frames.
pub fn draw_codes(edit rng: Rng) -> List<Description> {
  var descriptions: List<Description> = [draw_code(edit rng)]
  for number in 0..rng.below(4) {
    var other = if rng.below(2) == 0 {
      draw_code(edit rng)
    } else {
      draw_like(edit rng, descriptions[0])
    }

    other.name = "other {number}"
    descriptions.insert(rng.below(descriptions.size + 1), other)
  }

  descriptions
}

fn draw_like(edit rng: Rng, description: Description) -> Description {
  var like = Description { ..description, gap: none }
  match rng.below(4) {
    0 => like.lead_in = like.lead_in.map(width => pulses.Width(width + 1))
    1 => like.lead_in = copy like.lead_in[min(2, like.lead_in.size)..]
    2 => like.bit_counts = [1, 2, 4]
    else => like.drift /= 2
  }

  // Another lead-in can bring a mid-bit code's first two widths too close together.
  _ = Code(like) catch _ { return description }
  like
}
