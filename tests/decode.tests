import pulses { Code, Description, GapWidths, Misfit, Window }
import ./generated { Message, Recipe }
import ./model
import ./readings { decoded }
import ./samples { bits, fob, nec, rc5, samples, send, sony, tag }

test "clean frames decode to the bits that were sent" (recipe: Recipe, messages: List<Message>) {
  code = recipe.code() else return
  capture = messages.flat_map(message => code.encode(message))
  readings = code.decode(capture)
  expect readings.size == messages.size
  for position, reading in readings {
    :frame(frame) = reading else panic("a clean frame was refused")
    expect frame.bits == messages[position]
    expect capture[frame.start..frame.end] == code.encode(frame.bits)
  }
}

test "every short message survives, with or without its gap" {
  for description in samples() {
    for size in 1..=6 {
      for number in 0..1 << size {
        text = number.to_radix(2, size)
        capture = send(description, text)
        expect decoded(description, capture) == text
        expect decoded(description, capture[..capture.size - 1]) == text
      }
    }
  }
}

test "the longest and shortest widths work" {
  longest = 1 << 27
  extremes = GapWidths { pulse: longest, zero: 1, one: longest }
  description = Description { name: "extremes", scheme: :gap_width(extremes) }
  expect decoded(description, send(description, "0110")) == "0110"
}

test "a frame of no bits is read if the code allows it" {
  for description in [nec(), sony(), rc5(), tag()] {
    empty = Description { ..description, bit_counts: [0] }
    expect Code(empty).decode(send(empty, "")) is [:frame(frame)] and frame.bits.is_empty()
  }
}

test "a key fob's repeats are read by taking its sync for a last bit and a gap" {
  description = Description { ..fob(), gap: 10_850, bit_counts: [3] }
  repeat: List<u32> = [1050, 350, 1050, 350, 350, 10_850]
  expect decoded(description, repeat + repeat) == "110, 110"
}

test "an empty capture has no readings" { expect Code(nec()).decode([]).is_empty() }

test "a duration is accepted up to the edge of its tolerance" {
  expect decoded(sony(), [2400, 600, each(450, 750)]) == "0"
  expect decoded(sony(), [2400, 600, each(900, 1500)]) == "1"
  expect decoded(sony(), [2400, 600, each(449, 751, 899, 1501)]) == "misfit at 2"
}

test "a fault says where it is, what was there and what was expected" {
  capture = send(nec(), "1") + [9000, 4500, 560, 1690, 560, 1000, 560]
  [:frame(_), :fault(fault)] = Code(nec()).decode(capture) else panic("expected two readings")
  expected = [Window { shortest: 420, longest: 700 }, Window { shortest: 1268, longest: 2112 }]
  expect fault.reason == :out_of_tolerance(Misfit { level: :low, duration: 1000, expected })
  expect fault.start == 6 and fault.index == 11 and fault.bits_so_far == bits("1")
  expect "{fault}"
    == "duration 11 is out of tolerance, after 1 bit: a low of 1000, "
      + "expected 420 to 700 or 1268 to 2112"
}

test "a low that's too long for a bit and too short for a gap is a fault" {
  expect decoded(sony(), [2400, 600, 600, 8639, 600]) == "misfit at 3"
  expect decoded(sony(), [2400, 600, 600, 8640]) == "0"
}

test "a pulse-width low has to suit the bit that it follows" {
  expect decoded(fob(), [350, 350, 350]) == "misfit at 1"
}

test "a mid-bit frame can't skip the transition in the middle of a bit" {
  expect decoded(rc5(), [889, 1778, 889]) == "misfit at 1"
}

test "pulses with no lead-in are reported once for each burst" {
  expect decoded(nec(), [560, 560, 560, 20_000, 9000, 2250, 560])
    == "no lead-in at 0, no lead-in at 5"
}

test "a capture that stops inside a frame is cut off" {
  expect decoded(nec(), [9000]) == "cut off at 1"
  expect decoded(nec(), [9000, 4500]) == "cut off at 1"
  expect decoded(nec(), [9000, 4500, 560, 1690, 560, each(300, 560, 5000)]) == "cut off at 5"
}

test "a frame with the wrong number of bits is a fault" {
  description = Description { ..sony(), bit_counts: [2] }
  capture = send(sony(), "1") + send(sony(), "10") + send(sony(), "101")
  expect decoded(description, capture) == "wrong count at 3, 10, wrong count at 16"
  expect decoded(nec(), [9000, 4500, 560]) == "wrong count at 3"
}

test "each kind of fault has a message" {
  captures: List<List<u32>> = [[500], [9000], [9000, 4500, 560]]
  messages = captures.map(capture => {
    [:fault(fault)] = Code(nec()).decode(capture) else panic("expected a fault")
    "{fault}"
  })

  expect messages == [
    "duration 0 isn't part of a lead-in: a high of 500, expected 6750 to 11250",
    "the capture is cut off at duration 1, after 0 bits",
    "the code has no frame of 0 bits, but one ends at duration 3",
  ]
}

type Percent = Int where 30 <= it <= 330
type Damage = scale(u8, Percent) | drop_pair(u8) | swap(u8, u8)

fn damage(edit capture: List<u32>, damage: Damage) {
  match damage {
    :scale(pick, percent) => {
      edit duration = capture[Int(pick) % capture.size]
      duration = u32(max(min(Int(duration) * percent / 100, 1 << 30), 1))
    }
    :drop_pair(pick) => if capture.size > 2 {
      at = Int(pick) % (capture.size - 1)
      capture.remove_range(at, at + 2)
    }
    :swap(a, b) => capture.swap(Int(a) % capture.size, Int(b) % capture.size)
  }
}

test "whatever is damaged, a frame's bits are those that its durations spell" (
  recipe: Recipe,
  messages: (Message, Message),
  damages: List<Damage>,
) {
  description = Description { ..recipe.description(), glitch: 0 }
  code = Code(description) catch _ { return }
  var capture = code.encode(messages.0) + code.encode(messages.1)
  for each in damages { damage(edit capture, each) }

  for reading in code.decode(capture) {
    match reading {
      :frame(frame) => {
        widths = model.waveform(description, frame.bits)
        expect frame.end - frame.start == widths.size + 1
        for offset, width in widths {
          expect model.is_near(description, width, capture[frame.start + offset])
        }
      }
      :fault(fault) => if fault.reason is :no_lead_in(misfit) | :out_of_tolerance(misfit) {
        expect misfit.duration == capture[fault.index]
        expect (misfit.level is :high) == (fault.index % 2 == 0)
        expect not misfit.expected.any(window => window.has(misfit.duration))
      }
    }
  }
}
