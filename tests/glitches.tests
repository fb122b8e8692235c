// Which durations are merged as glitches.

import pulses { Code, Description }
import ./generated { Message }
import ./noise { with_glitch }
import ./readings { decoded, decoded_both_ways }
import ./samples { nec, samples, send, sony }

test "a glitch anywhere in a frame doesn't change its bits" {
  for description in samples() {
    clean = send(description, "1100101")
    for index in 0..clean.size {
      for percent in 0..=100 {
        capture = with_glitch(clean, index, percent, 40)
        expect decoded(description, capture + clean) == "1100101, 1100101"
      }
    }
  }
}

test "a glitch in the middle of every pulse doesn't change the bits" (message: Message) {
  text = pulses.format_bits(message)
  for description in samples() {
    var capture = send(description, text)
    for index in reverse 0..capture.size { capture = with_glitch(capture, index, 50, 60) }
    expect decoded(description, capture) == text
  }
}

test "positions refer to the capture as it was given" {
  first = with_glitch(send(sony(), "1"), 0, 50, 20)
  second = with_glitch([2400, 600, 5000, 600, 600], 2, 50, 20)
  [:frame(frame), :fault(fault)] = Code(sony()).decode([0, 5000] + first + second) else {
    panic("expected a frame and a fault")
  }

  expect frame.start == 2 and frame.end == 8
  expect fault.start == 8 and fault.index == 10
  expect fault.reason is :out_of_tolerance(misfit) and misfit.duration == 5000
}

test "by default a glitch is up to a third of the shortest pulse that's accepted" {
  expect decoded(sony(), [2400, 600, 540, 120, 540]) == "1"
  expect decoded(sony(), [2400, 600, 540, 121, 540]) == "misfit at 3"
}

test "a run of noise isn't merged into a bit" {
  noise = List.filled(11, u32(55))
  expect decoded(sony(), [2400, 600, 300] + noise + [300]) == "misfit at 2"
}

test "a real pulse that's cut into glitches isn't merged away" {
  // Without that pulse, two zeros would read as a one.
  capture = with_glitch(send(nec(), "00"), 4, 50, 10)
  expect decoded(Description { ..nec(), glitch: 300 }, capture) == "misfit at 4"
}

test "the shortest pulse is noise if a glitch leaves only glitches of it" {
  expect decoded(sony(), [1920, 480, 120, 120, 120]) == "misfit at 2"
  expect decoded(sony(), [1920, 480, 121, 120, 119]) == "0"
}

test "raising the longest glitch can lose a frame that the default reads" {
  capture: List<u32> = [2400, 600, 290, 20, 290, 600, 1200, 14_400]
  expect decoded_both_ways(sony(), capture) == "01"
  expect decoded_both_ways(Description { ..sony(), glitch: 300 }, capture) == "misfit at 2"
}

test "merging can be turned off" {
  expect decoded(Description { ..sony(), glitch: 0 }, [2400, 600, 600, 1, 599]) == "misfit at 3"
}

test "a pulse that would be accepted can't be a glitch" {
  expect Code(Description { ..sony(), glitch: 359 }) succeeds
  expect Code(Description { ..sony(), glitch: 360 }) fails :glitch_too_long(360)
}
