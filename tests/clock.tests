// Durations that jitter and drift.

import pulses { Code, Description }
import random
import ./generated { Message }
import ./samples { fob, nec, rc5, receive, samples, send, sony, tag }

type Clock = Int where 80 <= it <= 120

// Scales each duration by a percentage that depends on its index.
fn scaled(capture: [u32], percent_at: fn(Int) -> F64) -> List<u32> {
  List.filled_by(capture.size, index => {
    u32((F64(capture[index]) * percent_at(index) / 100.0).round().to_int() else panic("too long"))
  })
}

fn jittered(capture: [u32], percent: F64, seed: u64) -> List<u32> {
  var rng = random.new(seed)
  offsets = capture.map(_ => percent * (2.0 * rng.float() - 1.0))
  scaled(capture, index => 100.0 + offsets[index])
}

test "jitter of 10% doesn't change the bits" (message: Message, seed: u64) {
  text = pulses.format_bits(message)
  for description in samples() {
    expect receive(description, jittered(send(description, text), 10.0, seed)) == text
  }
}

test "a lead-in sets the clock, anywhere in the allowed drift" (
  message: Message,
  clock: Clock,
  seed: u64,
) {
  text = pulses.format_bits(message)
  for description in [nec(), sony(), tag()] {
    capture = scaled(send(description, text), _ => F64(clock))
    expect receive(description, jittered(capture, 10.0, seed)) == text
  }
}

test "with no lead-in, the clock is found from the bits" (
  message: Message,
  clock: Clock,
  seed: u64,
) {
  text = pulses.format_bits(message)
  for (description, jitter) in [(fob(), 6.0), (rc5(), 4.0)] {
    capture = scaled(send(description, text), _ => F64(clock))
    expect receive(description, jittered(capture, jitter, seed)) == text
  }
}

test "a clock that slides across the whole drift is followed" (seed: u64, slows: Bool) {
  var rng = random.new(seed)
  text = pulses.format_bits(List.filled_by(200, _ => rng.below(2) == 1))
  for sample in samples() {
    description = Description { ..sample, drift: 40 }
    clean = send(description, text)
    (from, to) = if slows { (85.0, 140.0) } else { (115.0, 65.0) }
    capture = scaled(clean, index => from + (to - from) * F64(index) / F64(clean.size))
    expect receive(description, jittered(capture, 8.0, seed)) == text

    // A clock that stood still would lose the frame.
    expect receive(Description { ..sample, drift: 0 }, capture).starts_with("misfit")
  }
}

test "a receiver that lengthens highs at the cost of lows is read" (message: Message) {
  text = pulses.format_bits(message)
  for description in [nec(), sony(), rc5()] {
    var capture = send(description, text)
    for index, edit duration in capture {
      duration = if index % 2 == 0 { duration + 100 } else { duration - 100 }
    }

    expect receive(description, capture) == text
  }
}

test "a frame reports its sender's clock" {
  capture = scaled(send(nec(), "10110010"), _ => 110.0) + send(nec(), "1")
  [:frame(slow), :frame(exact)] = Code(nec()).decode(capture) else panic("expected two frames")
  expect 1.09 < slow.clock <= 1.1
  expect exact.clock == 1.0
}

test "the clock isn't followed past the allowed drift" {
  clean = send(sony(), "0".repeat(600))
  capture = scaled(clean, index => 100.0 + F64(index) / 10.0)

  // A fifth for the drift, and then a quarter for the tolerance, is half as long again.
  expect receive(sony(), capture) == "misfit at 501"
}

test "a sudden change of clock is a fault" {
  capture = scaled(send(sony(), "0000"), index => if index < 6 { 85.0 } else { 115.0 })
  expect receive(sony(), capture) == "misfit at 6"
}

test "a lead-in can set a clock that's further off than the tolerance" {
  description = Description { ..nec(), drift: 50 }
  clock = each(60.0, 150.0)
  expect receive(description, scaled(send(description, "0110"), _ => clock)) == "0110"
}

test "a first pulse that two clocks could explain isn't guessed at" {
  // This is either a half bit that's 35% too long, or two that are 33% too short.
  expect receive(rc5(), [1200, 1000, 1000]) == "misfit at 0"
}
