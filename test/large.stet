// Runs captures of millions of durations through the package. Work that grew faster than the
// capture would keep this from finishing.

import pulses { Code, Description, GapWidths }
import random

const size = 4_000_000

fn timed(name: Str, is_right: fn() -> Bool) {
  started = Clock.monotonic()
  if not is_right() { panic("a large capture was misread") }
  Console.print("{name}: {Clock.monotonic() - started}")
}

fn repeated(durations: [u32]) -> List<u32> {
  List.filled_by(size, index => durations[index % durations.size])
}

fn main() {
  description = Description {
    name: "NEC",
    lead_in: [9000, 4500],
    scheme: :gap_width(GapWidths { pulse: 560, zero: 560, one: 1690 }),
  }

  code = Code(description)
  var rng = random.new(1)
  bits = List.filled_by(size / 2, _ => rng.below(2) == 1)
  jittered = code.encode(bits).map(width => u32(Int(width) * (90 + rng.below(21)) / 100))
  timed("one long frame", () => code.decode(jittered) is [:frame(frame)] and frame.bits == bits)

  periodic = Code(Description { ..description, period: u32.max_value() })
  timed("sending it at the longest period", () => {
    frame = periodic.encode(bits) catch _ { return false }
    frame.sum(duration => Int(duration)) == u32.max_value()
  })

  broken = jittered[..jittered.size - 2] + [100_000]
  timed("a long frame that breaks at its end", () => code.decode(broken) is [:fault(_)])

  frames = repeated(code.encode(bits[..38]))
  timed("many frames", () => code.decode(frames).count(each => each is :frame(_)) == size / 80)
  timed("ranking", () => pulses.rank([code, code], frames)[0].matched == size)

  clipped: List<u32> = [1000] + jittered[1..]
  timed("ranking a clipped frame", () => pulses.rank([code], clipped)[0].matched == size + 1)

  // Each lead-in breaks the frame before it. The final pulse ends the last one's low.
  lead_ins = repeated([9000, 4500]) + [100_000]
  timed("only lead-ins", () => code.decode(lead_ins).size == size / 2)

  bouncing = jittered[..size / 3 / 2 * 2 + 1].flat_map(duration => [20, 30, duration - 50])
  timed("a bounce on every edge", () => {
    code.decode(bouncing) is [:frame(frame)] and frame.bits == bits[..size / 6 - 1]
  })

  split = jittered[..size / 3 / 2 * 2 + 1].flat_map(duration => [20, 0, duration - 20])
  timed("a 0 in every pulse", () => {
    code.decode(split) is [:frame(frame)] and frame.bits == bits[..size / 6 - 1]
  })

  counted = Code(Description { ..description, bit_counts: [32] })
  timed("a frame that's too long", () => {
    counted.decode(jittered) is [:fault(fault)] and fault.bits_so_far == bits[..32]
  })

  glitches = repeated([10])
  timed("only glitches", () => code.decode(glitches) is [:fault(_)])

  longest = repeated([0xffff_ffff, 1])
  timed("one endless pulse", () => code.decode(longest) is [:fault(_)])

  noise = List.filled_by(size, _ => u32(rng.below(3000)))
  timed("noise", () => code.decode(noise).all(each => each is :fault(_)))
}
