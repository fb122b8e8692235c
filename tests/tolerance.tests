// Frames whose every duration is within tolerance of the code's own widths, however much they
// jitter.

import pulses { Code, Description, Reading }
import random
import ./generated { draw_confusable, draw_description, draw_message }
import ./model
import ./readings { decoded }
import ./samples { bits, nec, samples, sony }
import ./senders { shaken }

test "a frame that's within tolerance is read at a clock of 1, if no other clock reads it" {
  expect Code(sony()).decode([2550, 450, 750, 450, 1350]) is [:frame(frame)]
    and (frame.bits, frame.clock) == (bits("01"), 1.0)

  expect Code(nec()).decode([10_800, 5400, 450, 1350, 450, 450, 450]) is [:frame(frame)]
    and (frame.bits, frame.clock) == (bits("10"), 1.0)
}

test "a frame that's within tolerance is ambiguous, if another clock reads it as other bits" {
  // This is a zero at the code's widths, and a one at a clock of 0.8.
  expect decoded(sony(), [1940, 460, 730]) == "ambiguous at 0"
}

test "a fault is located at the code's own widths, if they read the most" {
  [:fault(fault)] = Code(sony()).decode([2550, 450, 750, 450, 820]) else panic("expected a fault")
  expect "{fault}"
    == "duration 4 is out of tolerance, after 1 bit: a high of 820, "
      + "expected 450 to 750 or 900 to 1500"
}

test "a lead-in that's within tolerance is found with no gap before it" {
  expect decoded(sony(), [2400, 600, 600, 600, 2950, 460, 1200]) == "misfit at 4, 1"
}

// Returns true if a reading is the message that was sent from `start` to the capture's end. It may
// be an ambiguous fault instead, if another of the `rivals` has pulses that are near those.
fn is_fair_reading(
  description: Description,
  capture: [u32],
  start: Size,
  message: [Bool],
  rivals: [List<Bool>],
  reading: Reading,
) -> Bool {
  match reading {
    :frame(frame) => (frame.start, frame.end) == (start, capture.size) and frame.bits == message
    :fault(fault) => fault.start == start and fault.reason == :ambiguous and rivals.any(rival => {
      rival != message and model.is_near_frame(description, capture[start..], rival)
    })
  }
}

test "under any code, a frame that's within tolerance is read unless it could be another" (
  seed: u64,
) {
  var rng = random.new(seed)
  rivals = model.messages_up_to(13)
  for _ in 0..30 {
    for description in samples() + [draw_description(edit rng), draw_confusable(edit rng)] {
      message = draw_message(edit rng)
      var capture = shaken(description, message, edit rng)
      if rng.below(2) == 0 { _ = capture.pop() }
      expect Code(description).decode(capture) is [reading]
        and is_fair_reading(description, capture, 0, message, rivals, reading)
    }
  }
}

test "under any code, decoding picks up at a frame that's within tolerance" (seed: u64) {
  var rng = random.new(seed)
  rivals = model.messages_up_to(13)
  for _ in 0..200 {
    description = draw_description(edit rng)
    code = Code(description)
    message = draw_message(edit rng)
    frame = shaken(description, message, edit rng)
    var lows: List<u32> = [1_000_000]
    if model.lead_in_stands_out(description, frame) { lows.push(code.encode([true, true])[1]) }
    for low in lows {
      capture: List<u32> = [100_000, low] + frame
      expect code.decode(capture) is [:fault(_), reading]
        and is_fair_reading(description, capture, 2, message, rivals, reading)
    }
  }
}
