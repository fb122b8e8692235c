// Real codes, in microseconds, and helpers that the tests share.

import pulses { Code, Description, Frame, GapWidths, PulseWidths, Reading, Transitions }

pub fn nec() -> Description {
  Description {
    name: "NEC",
    lead_in: [9000, 4500],
    scheme: :gap_width(GapWidths { pulse: 560, zero: 560, one: 1690 }),
  }
}

// What NEC sends while a key is held.
pub fn repeat() -> Description {
  Description { ..nec(), name: "Repeat", lead_in: [9000, 2250], bit_counts: [0] }
}

pub fn jvc() -> Description {
  Description {
    name: "JVC",
    lead_in: [8400, 4200],
    scheme: :gap_width(GapWidths { pulse: 526, zero: 526, one: 1578 }),
  }
}

pub fn sony() -> Description {
  Description {
    name: "Sony",
    lead_in: [2400, 600],
    scheme: :pulse_width(PulseWidths { zero: 600, one: 1200, after_zero: 600, after_one: 600 }),
  }
}

pub fn rc5() -> Description {
  Description { name: "RC-5", scheme: :mid_bit(Transitions { half_bit: 889, one: :rising }) }
}

// A radio key fob, whose bits all take the same time.
pub fn fob() -> Description {
  Description {
    name: "fob",
    scheme: :pulse_width(PulseWidths { zero: 350, one: 1050, after_zero: 1050, after_one: 350 }),
  }
}

// A tag whose lead-in ends with a low that can run into the first bit.
pub fn tag() -> Description {
  Description {
    name: "tag",
    lead_in: [2400, 400],
    scheme: :mid_bit(Transitions { half_bit: 400, one: :falling }),
  }
}

pub fn bits(text: Str) -> List<Bool> { pulses.parse_bits(text) else panic("these aren't bits") }

pub fn send(description: Description, text: Str) -> List<u32> {
  Code(description).encode(bits(text))
}

pub fn samples() -> List<Description> { [nec(), sony(), rc5(), fob(), tag()] }

// Decodes a capture, and writes each frame as its bits and each fault as its kind and index.
pub fn receive(description: Description, capture: [u32]) -> Text {
  Code(description).decode(capture).map(summary).join(", ")
}

// The same, where a receiver with that one code has to agree.
pub fn receive_both_ways(description: Description, capture: [u32]) -> Text {
  code = Code(description)
  expect pulses.receive([code], capture).map(report => without_end(report.reading))
    == code.decode(capture).map(without_end)

  receive(description, capture)
}

// A receiver's frames end where their gaps begin, and a capture's include them.
pub fn without_end(reading: Reading) -> Reading {
  if reading is :frame(frame) { :frame(Frame { ..frame, end: 0 }) } else { reading }
}

pub fn summary(reading: Reading) -> Text {
  match reading {
    :frame(frame) => pulses.format_bits(frame.bits)
    :fault(fault) => match fault.reason {
      :no_lead_in(_) => "no lead-in at {fault.index}"
      :out_of_tolerance(_) => "misfit at {fault.index}"
      :cut_off => "cut off at {fault.index}"
      :wrong_bit_count => "wrong count at {fault.index}"
      :ambiguous => "ambiguous at {fault.index}"
    }
  }
}
