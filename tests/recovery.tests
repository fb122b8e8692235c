// What happens after a fault.

import pulses { Description }
import ./generated { Message, Recipe }
import ./samples { fob, nec, rc5, receive, samples, send, sony, tag }

test "a frame that's interrupted by the next one's lead-in doesn't cost that frame" {
  expect receive(nec(), send(nec(), "111")[..6] + send(nec(), "010")) == "misfit at 6, 010"
  expect receive(sony(), send(sony(), "111")[..6] + send(sony(), "010")) == "misfit at 6, 010"
  expect receive(tag(), send(tag(), "111")[..4] + send(tag(), "010")) == "misfit at 4, 010"
}

test "a lead-in is found after noise, with no gap before it" {
  expect receive(nec(), [700, 300, 9000, 900, 200, 400] + send(nec(), "10"))
    == "no lead-in at 0, 10"
}

test "a lead-in is found even if its first pulse was taken for a bit" {
  description = Description { ..sony(), lead_in: [600, 3000, 600, 600] }
  capture = send(description, "111")[..6] + send(description, "01")
  expect receive(description, capture) == "misfit at 7, 01"
}

test "a lead-in that bits could spell counts only after a gap" {
  description = Description { ..sony(), lead_in: [1200, 600] }
  var broken = send(description, "0110")
  broken[2] = 5000
  expect receive(description, broken + send(description, "01")) == "misfit at 2, 01"
}

test "a code with no lead-in picks up after the next gap" {
  for description in [fob(), rc5()] {
    var broken = send(description, "110101")
    broken[2] = 5000
    expect receive(description, broken + send(description, "01")) == "misfit at 2, 01"
  }
}

test "a stray pulse before a gap is a misfit, even at the end of a capture" {
  expect receive(nec(), [9000, 50_000]) == "no lead-in at 1"
  expect receive(nec(), [9000, 50_000] + send(nec(), "1")) == "no lead-in at 1, 1"
}

test "any one duration that's out of tolerance is located, and costs only its own frame" {
  for description in samples() {
    before = send(description, "10")
    frame = send(description, "1100101")
    for index in 0..frame.size - 1 {
      var broken = copy frame
      broken[index] = if frame[index] == 4500 { 200 } else { 3700 }
      kind = if index < description.lead_in.size { "no lead-in" } else { "misfit" }
      expect receive(description, before + broken + send(description, "011"))
        == "10, {kind} at {before.size + index}, 011"
    }
  }
}

test "a frame after a gap is read, whatever came before" (
  recipe: Recipe,
  noise: List<(u16, u16)>,
  message: Message,
) {
  code = recipe.code() else return
  before: List<u32> = noise.flat_map(((high, low)) => [u32(high), u32(low)]) + [5000, 1_000_000]
  readings = code.decode(before + code.encode(message))
  expect readings.last() is some(:frame(frame))
    and frame.bits == message
    and frame.start == before.size
}
