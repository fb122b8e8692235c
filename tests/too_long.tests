// Frames that go past the largest of their code's bit counts.

import pulses { Code, Description, Receiver, Report }
import random
import ./generated { draw_description, draw_message }
import ./model
import ./readings { decoded_both_ways }
import ./samples { bits, rc5, samples, send, sony, tag }
import ./senders { shaken }

test "a frame ends at the duration that begins one bit too many, and the next is read" {
  description = Description { ..sony(), bit_counts: [2] }
  capture: List<u32> =
    [2400, 600, 1200, 600, 600, 600, 1200, 600, 600, 14_400] + [2400, 600, 600, 600, 1200, 14_400]

  expect decoded_both_ways(description, capture) == "wrong count at 6, 01"
  expect Code(description).decode(capture) is [:fault(fault), :frame(frame)]
    and fault.bits_so_far == bits("10")
    and "{fault}" == "the frame is too long: duration 6 begins another bit, after 2 bits"
    and frame.start == 10
}

test "any other wrong count is a fault at the frame's end" {
  description = Description { ..sony(), bit_counts: each([2], [0, 2]) }
  expect decoded_both_ways(description, [2400, 600, 1200, 14_400]) == "wrong count at 3"
  expect Code(description).decode([2400, 600, 1200, 14_400]) is [:fault(fault)]
    and "{fault}" == "the code has no frame of 1 bit, but one ends at duration 3"
}

test "a steady tone is one fault, which a receiver returns while the tone goes on" {
  code = Code(Description { ..rc5(), bit_counts: [13] })
  tone = List.filled(100, u32(1000))
  var receiver = Receiver([code])
  expect receiver.feed(tone) is [Report { reading: :fault(fault), .. }]
    and (fault.reason, fault.index) == (:wrong_bit_count, 27)
    and fault.bits_so_far == List.filled(13, true)
    and code.decode(tone) == [:fault(fault)]

  expect receiver.feed(tone).is_empty() and receiver.finish().is_empty()
}

test "under any code, a frame that's within tolerance is read no further than its largest count" (
  seed: u64,
) {
  var rng = random.new(seed)
  for _ in 0..30 {
    for unlimited in samples() + [Description { ..draw_description(edit rng), drift: 0 }] {
      message = draw_message(edit rng) + draw_message(edit rng)
      most = 1 + rng.below(message.size - 1)
      description = Description { ..unlimited, bit_counts: [most, 1 + rng.below(most)] }
      next = Code(description).encode(message[..most])
      capture = shaken(unlimited, message, edit rng) + next
      readings = Code(description).decode(capture)
      expect readings.last() is some(:frame(frame)) and frame.start == capture.size - next.size

      // Another clock can take whole bits for halves, and so get further with fewer bits.
      overrun = model.start_of_last_bit(description, message[..most + 1])
      got_further = readings[0] is not :fault(other) or other.index > overrun
      if got_further and description.scheme is :mid_bit(_) and description.drift > 0 { continue }

      expect readings[0] is :fault(fault)
        and (fault.reason, fault.index, fault.bits_so_far.size) == (:wrong_bit_count, overrun, most)
    }
  }
}

test "a bit too many isn't called out of tolerance, if it fits at some clock that's tried" {
  // The last high is out of tolerance at the sender's clock, but not at the code's own.
  description = Description { ..sony(), bit_counts: [1] }
  expect decoded_both_ways(description, [2040, 510, 510, 510, 750]) == "wrong count at 4"
  expect decoded_both_ways(description, [2040, 510, 510, 510, 751]) == "misfit at 4"
}

test "a lead-in is picked up at, even if it runs into a bit too many" {
  description = Description { ..tag(), bit_counts: [0] }
  expect decoded_both_ways(description, [5000, 400] + send(tag(), "0"))
    == "no lead-in at 0, wrong count at 3"
}

test "a frame is too long only if it goes past the largest count" {
  capture: List<u32> = [2400, 600, 1200, 600, 600, 600, 1200, 14_400]
  expect Code(Description { ..sony(), bit_counts: [2] }).decode(capture) is [:fault(fault)]
    and (fault.reason, fault.index, fault.is_too_long) == (:wrong_bit_count, 6, true)

  expect Code(Description { ..sony(), bit_counts: [2, 4] }).decode(capture) is [:fault(fault)]
    and (fault.reason, fault.index, fault.is_too_long) == (:wrong_bit_count, 7, false)
    and fault.bits_so_far == bits("101")
}

test "a frame that's too long for one of a receiver's codes is left to one that reads further" {
  capture: List<u32> = [2400, 600, 1200, 600, 600, 600, 1200, 600, 600, 14_400]
  [two, three, four] = [2, 3, 4].map(count => Code(Description { ..sony(), bit_counts: [count] }))
    else panic("there are three")

  expect pulses.receive([two, three], capture)
      is [Report { reading: :fault(fault), sources: [source] }]
    and source.code_index == 1
    and (fault.is_too_long, fault.index, fault.bits_so_far) == (true, 8, bits("101"))

  expect pulses.receive([two, four], capture)
      is [Report { reading: :frame(frame), sources: [source] }]
    and source.code_index == 1
    and (frame.bits, frame.start, frame.end) == (bits("1010"), 0, 9)
}

test "a mid-bit frame that's too long at one clock can be a shorter frame at another" {
  capture: List<u32> = [2880, 600, 600, 6400]
  expect decoded_both_ways(tag(), capture) == "ambiguous at 0"
  expect Code(Description { ..tag(), bit_counts: [1] }).decode(capture) is [:frame(frame)]
    and (frame.bits, frame.clock) == (bits("1"), 1.2)

  expect Code(Description { ..tag(), bit_counts: [2] }).decode(capture) is [:frame(frame)]
    and (frame.bits, frame.clock) == (bits("01"), 1.0)
}
