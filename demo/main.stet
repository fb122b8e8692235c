// Sends a remote control's key press, and then works out what's in a noisy recording of it.

import pulses { Code, Description, GapWidths, PulseWidths, Transitions }

// The key was pressed three times, on a remote whose clock is slow. The first frame has a glitch in
// its lead-in, and the second has a low of 1150, which is neither a zero nor a one.
const recording: [u32] = [
  4100, 40, 5560, 4830, 640, 1790, 590, 570, 630, 1850, 610, 1800, 650, 40_000,
  9750, 4790, 620, 1830, 600, 1150, 640, 1810, 590, 1840, 620, 40_000,
  9680, 4880, 580, 1860, 630, 590, 610, 1780, 640, 1820, 600,
]

fn main() {
  nec = Code(Description {
    name: "NEC",
    lead_in: [9000, 4500],
    scheme: :gap_width(GapWidths { pulse: 560, zero: 560, one: 1690 }),
    bit_counts: [4],  // A real NEC frame has 32.
  })

  sony = Code(Description {
    name: "Sony",
    lead_in: [2400, 600],
    scheme: :pulse_width(PulseWidths { zero: 600, one: 1200, after_zero: 600, after_one: 600 }),
    bit_counts: [12, 15, 20],
  })

  // RC-5 has 14 bits. Its first is always a one, and is the high that opens a mid-bit frame.
  rc5 = Code(Description {
    name: "RC-5",
    scheme: :mid_bit(Transitions { half_bit: 889, one: :rising }),
    bit_counts: [13],
  })

  Console.print("To send 1011: {nec.encode([true, false, true, true])}")

  codes = [sony, rc5, nec]
  fits = pulses.rank(codes, recording)
  for fit in fits {
    Console.print("{fit.name}: {fit.matched} pulses matched, {fit.frames} frames read")
  }

  for reading in codes[fits[0].code_index].decode(recording) {
    match reading {
      :frame(frame) => {
        Console.print("Got {pulses.format_bits(frame.bits)} at clock {frame.clock.to_fixed(2)}")
      }
      :fault(fault) => Console.print("Lost a frame: {fault}")
    }
  }
}
