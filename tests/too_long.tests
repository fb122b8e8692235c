// Frames that go past the largest of their code's bit counts.

import pulses { Code, Description, Receiver, Report }
import random
import ./generated { draw_description, draw_message }
import ./model
import ./samples { bits, rc5, receive_both_ways, samples, sony }
import ./tolerance { shaken }

test "a frame ends at the duration that begins one bit too many, and the next is read" {
  description = Description { ..sony(), bit_counts: [2] }
  capture: List<u32> =
    [2400, 600, 1200, 600, 600, 600, 1200, 600, 600, 14_400] + [2400, 600, 600, 600, 1200, 14_400]

  expect receive_both_ways(description, capture) == "wrong count at 6, 01"
  expect Code(description).decode(capture) is [:fault(fault), :frame(frame)]
    and fault.bits_so_far == bits("10")
    and "{fault}" == "the frame is too long: duration 6 begins another bit, after 2 bits"
    and frame.start == 10
}

test "any other wrong count is a fault at the frame's end" {
  description = Description { ..sony(), bit_counts: each([2], [0, 2]) }
  expect receive_both_ways(description, [2400, 600, 1200, 14_400]) == "wrong count at 3"
  expect Code(description).decode([2400, 600, 1200, 14_400]) is [:fault(fault)]
    and "{fault}" == "the code has no frame of 1 bit, but one ends at duration 3"
}

test "a steady tone is one fault, which a receiver returns while the tone goes on" {
  code = Code(Description { ..rc5(), bit_counts: [13] })
  tone = List.filled(100, u32(1000))
  var receiver = Receiver([code])
  expect receiver.feed(tone) is [Report { reading: :fault(fault), .. }]
    and (fault.reason, fault.index) == (:wrong_bit_count, 27)
    and fault.bits_so_far == List.filled(13, true)
    and code.decode(tone) == [:fault(fault)]

  expect receiver.feed(tone).is_empty() and receiver.finish().is_empty()
}

test "under any code, a frame that's within tolerance is read no further than its largest count" (
  seed: u64,
) {
  var rng = random.new(seed)
  for _ in 0..30 {
    for unlimited in samples() + [Description { ..draw_description(edit rng), drift: 0 }] {
      message = draw_message(edit rng) + draw_message(edit rng)
      most = 1 + rng.below(message.size - 1)
      description = Description { ..unlimited, bit_counts: [most, 1 + rng.below(most)] }
      next = Code(description).encode(message[..most])
      capture = shaken(unlimited, message, edit rng) + next
      readings = Code(description).decode(capture)
      expect readings[0] is :fault(fault)
        and fault.reason == :wrong_bit_count
        and fault.index == model.start_of_last_bit(description, message[..most + 1])
        and fault.bits_so_far.size == most

      expect readings.last() is some(:frame(frame)) and frame.start == capture.size - next.size
    }
  }
}
