// Puts glitches into a capture.

import pulses { Description }
import random { Rng }
import ./model

// A blip and then quiet. Without it, a glitch at the very start of a frame would be the low that
// its capture begins with.
pub const lull: List<u32> = [1, 100_000]

// Interrupts one duration with the other level, starting this many percent of the way through it.
pub fn with_glitch(capture: [u32], index: Size, percent: Int, glitch: u32) -> List<u32> {
  with_glitch_at(capture, index, Int(capture[index] - glitch) * percent / 100, glitch)
}

pub fn with_glitch_at(capture: [u32], index: Size, offset: Int, glitch: Int) -> List<u32> {
  pieces = [offset, glitch, capture[index] - glitch - offset].map(piece => u32(piece))
  capture[..index] + pieces + capture[index + 1..]
}

// Draws how far a glitch is from an edge that it blurs. At 0 it would only move that edge.
pub fn draw_sliver(edit rng: Rng, limit: Int) -> Int { 1 + rng.below(limit - 1) }

// Makes every edge bounce, or else one in two or three.
pub fn with_bounces(take capture: List<u32>, limit: Int, edit rng: Rng) -> List<u32> {
  odds = 1 + rng.below(3)
  for index in reverse 0..capture.size {
    if rng.below(odds) == 0 {
      capture = with_glitch_at(
        capture,
        index,
        draw_sliver(edit rng, limit),
        1 + draw_sliver(edit rng, limit),
      )
    }
  }

  capture
}

// Draws how much of the shortest pulse a run of glitches takes, and splits it into glitches. There
// are an even number of them, so they can lie on an edge.
fn draw_run(edit rng: Rng, description: Description) -> List<Int> {
  limit = model.glitch_limit(description)
  var room = model.shortest_pulse(description) - 1, run = List<Int>()
  for _ in 0..2 + 2 * rng.below(2) {
    glitch = min(if rng.below(2) == 0 { limit } else { 1 + rng.below(limit) }, room)
    if glitch > 0 { run.push(glitch) }
    room -= glitch
  }

  run.truncate(run.size / 2 * 2)
  rng.shuffle(edit run)
  run
}

// Puts a run of glitches on most of a frame's edges, with the real edge anywhere in it. What's left
// of each pulse is longer than a glitch, so no two runs join.
pub fn with_wide_blurs(description: Description, frame: [u32], edit rng: Rng) -> List<u32> {
  var capture = lull.map(duration => Int(duration))
  for duration in frame {
    run = if rng.below(8) == 0 { [] } else { draw_run(edit rng, description) }
    edge = 2 * rng.below(run.size / 2 + 1)
    last = capture.size - 1
    (before, after) = (capture[last] - run[..edge].sum(), duration - run[edge..].sum())
    if min(before, after) > model.glitch_limit(description) {
      capture[last] = before
      capture.append(run)
      capture.push(after)
    } else {
      capture.push(duration)
    }
  }

  capture.map(duration => u32(duration))
}
