// Frames that are sent at a fixed period.

import pulses { Code, Description, PulseWidths }
import random { Rng }
import ./generated { draw_description, draw_message }
import ./model
import ./readings { decoded, shown }
import ./samples { codes_of, nec, rc5, repeat, send, sony }
import ./senders { duration_at, one_percent }
import ./signals { draw_codes, draw_signal }

fn sony_every(period: u32?) -> Description { Description { ..sony(), period } }

test "a frame's last low is the rest of its period" {
  expect send(sony_every(45_000), "10") == [2400, 600, 1200, 600, 600, 39_600]
  expect send(sony_every(45_000), "11") == [2400, 600, 1200, 600, 1200, 39_000]
}

test "the rest of a period may be shorter than the code's gap" {
  frame = send(sony_every(45_000), "1".repeat(8) + "0".repeat(12))
  expect frame.size == 42 and frame.sum() == 45_000 and frame.last() == 13_800
}

test "a held key's frame and repeats are sent at NEC's period, and received" {
  key = Description { ..nec(), period: 108_000 }
  held = Description { ..repeat(), period: 108_000 }
  expect send(key, "10") == [9000, 4500, 560, 1690, 560, 560, 560, 90_570]
  expect send(held, "") == [9000, 2250, 560, 96_190]

  signal = send(key, "10") + send(held, "") + send(held, "")
  expect shown(pulses.receive(codes_of([key, held]), signal))
    == "NEC: '10' from 0 to 7, Repeat: '' from 8 to 11, Repeat: '' from 12 to 15"
}

test "a last half bit that's low is part of the rest of the period" {
  description = Description { ..rc5(), period: 113_778 }
  expect send(description, "1") == [889, 889, 889, 111_111]
  expect send(description, "0") == [1778, 112_000]
}

test "a frame that takes its whole period, or has none, ends with the code's gap" {
  expect send(sony_every(each(5400, 5000, 0, none)), "10") == [2400, 600, 1200, 600, 600, 14_400]
}

test "a period may be the longest duration" {
  expect send(sony_every(4_294_967_295), "10") == [2400, 600, 1200, 600, 600, 4_294_961_895]
}

test "a frame may last longer than any period" {
  widths = PulseWidths { zero: 1 << 26, one: 1 << 27, after_zero: 1 << 27, after_one: 1 << 27 }
  slow = Description { name: "slow", scheme: :pulse_width(widths) }
  ones = "1".repeat(17)
  expect send(Description { ..slow, period: u32.max_value() }, ones) == send(slow, ones)
}

test "frames are read however far apart they are" {
  expect Code(sony_every(45_000)).decode([2400, 600, 1200, 9000, 2400, 600, 600, 200_000])
      is [:frame(first), :frame(second)]
    and first.bits == [true]
    and (first.start, first.end) == (0, 4)
    and second.bits == [false]
    and (second.start, second.end) == (4, 8)
}

test "a rest that might not be read as a gap gives way to the code's gap" {
  expect send(sony_every(5400 + each(1, 600, 8639, 8640, 11_518)), "10").last() == 14_400
  expect send(sony_every(5400 + 11_519), "10").last() == 11_519

  // These lows are the shortest that are within tolerance of 11,518 and of 11,519.
  expect decoded(sony(), [2400, 600, 1200, 600, 600, 8639]) == "cut off at 5"
  expect decoded(sony(), [2400, 600, 1200, 600, 600, 8640]) == "10"
}

test "Sony's longest frame keeps to its period only if the code has a shorter gap" {
  ones = "1".repeat(20)
  (gap, length): (u32?, u32) = each((none, 52_800), (6000, 45_000))
  description = Description { ..sony_every(45_000), gap }
  frame = send(description, ones)
  expect frame.sum() == length
  expect decoded(description, frame + frame) == "{ones}, {ones}"
}

fn gap_of(description: Description) -> u32 {
  send(Description { ..description, period: none }, "1").last() else panic("a frame has a gap")
}

// Draws a code whose period leaves this message anything from less than nothing to two gaps.
fn draw_periodic(edit rng: Rng, message: [Bool]) -> Description {
  description = draw_description(edit rng)
  gap = Int(gap_of(description))
  period = model.waveform(description, message).sum() + rng.below(2 * gap) - gap / 8
  Description { ..description, period: u32(max(period, 0)) }
}

test "under any code and period, joined frames are the model's, and are read as sent" (seed: u64) {
  var rng = random.new(seed)
  for _ in 0..50 {
    messages = List.filled_by(4, _ => draw_message(edit rng))
    description = draw_periodic(edit rng, messages[0])
    signal = messages.flat_map(message => Code(description).encode(message))
    expected = messages.flat_map(message => {
      last_low = model.last_low(description, gap_of(description), message)
      model.waveform(description, message) + [last_low]
    })

    expect signal.map(duration => Int(duration)) == expected
    expect decoded(description, signal) == messages.map(pulses.format_bits).join(", ")
  }
}

// Sends a message twice at this percentage of its widths, less this many percent of jitter.
fn hurried(description: Description, message: [Bool], pace: Int, jitter: Int) -> List<u32> {
  widths = Code(description).encode(message)
  (widths + widths).map(width => duration_at(width, pace, -jitter * one_percent))
}

test "under any code, a period loses no frame to jitter or a fast clock" (seed: u64) {
  var rng = random.new(seed)
  for _ in 0..50 {
    message = draw_message(edit rng)
    periodic = draw_periodic(edit rng, message)
    plain = Description { ..periodic, period: none }
    for (pace, jitter) in [(100, plain.tolerance), (100 - plain.drift, plain.tolerance / 4)] {
      expect decoded(periodic, hurried(periodic, message, pace, jitter))
        == decoded(plain, hurried(plain, message, pace, jitter))
    }
  }
}

test "a period changes nothing in decoding, ranking or a receiver" (seed: u64, period: u32) {
  var rng = random.new(seed)
  for _ in 0..5 {
    descriptions = draw_codes(edit rng)
    signal = draw_signal(edit rng, descriptions)
    plain = codes_of(descriptions)
    for tried in [period, u32(rng.below(200_000))] {
      periodic = descriptions.map(description => Code(Description { ..description, period: tried }))
      expect periodic.map(code => code.decode(signal)) == plain.map(code => code.decode(signal))
      expect pulses.rank(periodic, signal) == pulses.rank(plain, signal)
      expect pulses.receive(periodic, signal) == pulses.receive(plain, signal)
    }
  }
}
