import pulses { Code, Description, WrongBitCount }
import ./generated { Message, Recipe }
import ./model
import ./samples { bits, fob, nec, rc5, send, sony, tag }

test "a pulse-width frame puts its bits in the highs" {
  expect send(sony(), "101") == [2400, 600, 1200, 600, 600, 600, 1200, 14_400]
  expect send(fob(), "011") == [350, 1050, 1050, 350, 1050, 11_200]
}

test "a gap-width frame has a pulse on each side of every bit" {
  expect send(nec(), "01") == [9000, 4500, 560, 560, 560, 1690, 560, 18_000]
  expect send(Description { ..nec(), lead_in: [] }, "1") == [560, 1690, 560, 18_000]
}

test "a gap-width lead-in that ends on a high is the first bit's pulse" {
  expect send(Description { ..nec(), lead_in: [3000] }, "1") == [3000, 1690, 560, 18_000]
}

test "half bits of the same level are sent as one pulse" {
  expect send(rc5(), "1001") == [889, 889, 1778, 889, 889, 1778, 889, 14_224]
  expect send(tag(), "01") == [2400, 800, 800, 6400]
  expect send(tag(), "10") == [2400, 400, 400, 800, 400, 6400]
}

test "a mid-bit frame with no lead-in still shows how its first bit starts" {
  expect send(rc5(), "11") == [889, 889, 889, 889, 889, 14_224]
  expect send(rc5(), "00") == [1778, 889, 889, 14_224]
}

test "a code can have its own gap" {
  expect send(Description { ..sony(), gap: 25_000 }, "0") == [2400, 600, 600, 25_000]
}

test "only a frame of an allowed size is sent" {
  code = Code(Description { ..sony(), bit_counts: [2, 4] })
  expect code.encode(bits("10")) succeeds
  expect code.encode(bits("101")) fails WrongBitCount { count: 3 }
  expect Code(sony()).encode([]) fails WrongBitCount { count: 0 }
  expect "{WrongBitCount { count: 1 }}" == "the code has no frame of 1 bit"
}

test "NEC's repeat is a frame of no bits" {
  repeat = Description { ..nec(), lead_in: [9000, 2250], bit_counts: [0] }
  expect send(repeat, "") == [9000, 2250, 560, 18_000]
}

test "bits are read from text and written back" (message: List<Bool>) {
  expect pulses.parse_bits(pulses.format_bits(message)) == message
  expect pulses.parse_bits("10 0") == [true, false, false]
  expect pulses.parse_bits("102") is none
}

test "a frame is sent as its description says" (recipe: Recipe, message: Message) {
  code = recipe.code() else return
  durations = code.encode(message).map(duration => Int(duration))
  expect durations[..durations.size - 1] == model.waveform(recipe.description(), message)
}
