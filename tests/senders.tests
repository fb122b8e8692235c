// Senders that are off the code's clock, and that jitter. A clock is in percent of the code's
// widths, and jitter is in hundredths of a percent, so that a quarter of any tolerance is whole.

import pulses { Code, Description }
import random { Rng }

pub const one_percent = 100

// Where a sender's jitter falls, between its two limits.
pub type Spread = evenly | half_at_limits | at_limits | at_limits_or_none

pub fn draw_clock(edit rng: Rng, description: Description) -> Int {
  100 - description.drift + rng.below(2 * description.drift + 1)
}

// Returns the fastest clock that's allowed, the slowest, and a drawn one.
pub fn draw_ends_and_clock(edit rng: Rng, description: Description) -> [Int; 3] {
  [100 - description.drift, 100 + description.drift, draw_clock(edit rng, description)]
}

// Returns the jitter that's promised to a sender at any allowed clock.
pub fn light_jitter(description: Description) -> Int { description.tolerance * one_percent / 4 }

// Returns how long a width lasts. It's rounded toward the sender's clock, so that it has no more
// jitter than was asked for. With none, it's rounded up.
pub fn duration_at(width: u32, clock: Int, jitter: Int = 0) -> u32 {
  (scaled, whole) = (Int(width) * clock * (100 * one_percent + jitter), 100 * 100 * one_percent)
  u32(if jitter > 0 { scaled / whole } else { scaled.ceil_div(whole) })
}

pub fn at_clock(widths: [u32], clock: Int) -> List<u32> {
  widths.map(width => duration_at(width, clock))
}

pub fn jittered(widths: [u32], clock: Int, most: Int, spread: Spread, edit rng: Rng) -> List<u32> {
  widths.map(width => duration_at(width, clock, draw_jitter(edit rng, most, spread)))
}

fn draw_jitter(edit rng: Rng, most: Int, spread: Spread) -> Int {
  match spread {
    :evenly => rng.below(2 * most + 1) - most
    :half_at_limits => (rng.below(4 * most + 1) - 2 * most).clamp(-most, most)
    :at_limits => (2 * rng.below(2) - 1) * most
    :at_limits_or_none => (rng.below(3) - 1) * most
  }
}

// Sends a message at the code's own clock, with each duration anywhere within tolerance.
pub fn shaken(description: Description, message: [Bool], edit rng: Rng) -> List<u32> {
  widths = Code(description).encode(message)
  jittered(widths, 100, description.tolerance * one_percent, :half_at_limits, edit rng)
}

// Sends at a clock that changes with each duration's index, and needn't be a whole percentage.
pub fn at_changing_clock(widths: [u32], clock_at: fn(Int) -> F64) -> List<u32> {
  List.filled_by(widths.size, index => {
    u32((F64(widths[index]) * clock_at(index) / 100.0).round().to_int() else panic("too long"))
  })
}
