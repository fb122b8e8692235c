// How a capture begins and ends.

import pulses { Code, Description, PulseWidths }
import random { Rng }
import ./generated { draw_description, draw_message }
import ./model
import ./readings { decoded, moved }
import ./samples { nec, send, sony }

test "a glitch in the quiet that ends a capture doesn't cost the frame" {
  expect decoded(nec(), [9000, 4500, 560, 1690, 560, 560, 560, 3000, 40]) == "10"
}

test "a capture that ends on a low is cut off, however brief the low" {
  expect decoded(nec(), [9000, 4500, 560, 1690, 560, each(1, 100)]) == "cut off at 5"
}

test "a brief low at either end isn't added to a high that's out of tolerance" {
  description = Description { ..sony(), lead_in: [], drift: 0 }
  expect decoded(description, [600, 600, 800, 100]) == "misfit at 2"
  expect decoded(description, [0, 100, 800, 600, 600]) == "misfit at 2"
}

test "clean pulses are read from a capture that begins just before them" {
  widths = PulseWidths { zero: 500, one: 600, after_zero: 500, after_one: 500 }
  description = Description { name: "close", scheme: :pulse_width(widths), tolerance: 5 }
  expect decoded(description, [0, 100] + send(description, "0110")) == "0110"
}

// Draws a duration that's as likely to be a glitch as not.
fn draw_brief(edit rng: Rng, description: Description) -> u32 {
  u32(1 + rng.below(2 * model.glitch_limit(description)))
}

// Draws two frames, with some durations shortened and some split, and cuts them off after a high.
fn draw_capture(edit rng: Rng, description: Description) -> List<u32> {
  code = Code(description)
  first = code.encode(draw_message(edit rng))
  var capture = List<u32>()
  for width in first + code.encode(draw_message(edit rng)) {
    brief = draw_brief(edit rng, description)
    before = u32(1 + rng.below(width - brief - 1))
    match rng.below(8) {
      0 => capture.push(width - brief)
      1 | 2 => capture.extend([before, brief, width - brief - before])
      else => capture.push(width)
    }
  }

  capture.truncate(2 * rng.below(capture.size / 2) + 1)
  capture
}

// Returns where each frame starts, and its bits.
fn frames_in(code: Code, capture: [u32]) -> List<(Size, List<Bool>)> {
  code.decode(capture).filter_map(reading => {
    :frame(frame) = reading else return none
    (frame.start, frame.bits)
  })
}

test "the quiet that a capture begins with changes only its positions" (seed: u64) {
  var rng = random.new(seed)
  for _ in 0..100 {
    description = draw_description(edit rng)
    code = Code(description)
    capture = draw_capture(edit rng, description)
    quiet: List<u32> = [0, draw_brief(edit rng, description)]
    expect code.decode(quiet + capture) == code.decode(capture).map(reading => moved(reading, 0))
  }
}

test "a capture that ends on a high has the frames that it would with a gap" (seed: u64) {
  var rng = random.new(seed)
  for _ in 0..100 {
    description = draw_description(edit rng)
    code = Code(description)
    capture = draw_capture(edit rng, description)
    padding = List.filled(rng.below(4), u32(0))
    expect frames_in(code, capture + padding) == frames_in(code, capture + [1_000_000])
  }
}

test "a capture that ends on a low has only the frames that no later pulse could undo" (seed: u64) {
  var rng = random.new(seed)
  for _ in 0..100 {
    description = draw_description(edit rng)
    code = Code(description)
    var capture = draw_capture(edit rng, description)
    capture.push(draw_brief(edit rng, description))
    padding = List.filled(rng.below(4), u32(0))
    expect frames_in(code, capture + padding) == frames_in(code, capture + [1_000_000])
  }
}
