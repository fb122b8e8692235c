// Real codes, in microseconds, and short ways to send with them.

import pulses { Code, Description, GapWidths, PulseWidths, Transitions }

pub fn nec() -> Description {
  Description {
    name: "NEC",
    lead_in: [9000, 4500],
    scheme: :gap_width(GapWidths { pulse: 560, zero: 560, one: 1690 }),
  }
}

// What NEC sends while a key is held.
pub fn repeat() -> Description {
  Description { ..nec(), name: "Repeat", lead_in: [9000, 2250], bit_counts: [0] }
}

pub fn jvc() -> Description {
  Description {
    name: "JVC",
    lead_in: [8400, 4200],
    scheme: :gap_width(GapWidths { pulse: 526, zero: 526, one: 1578 }),
  }
}

pub fn sony() -> Description {
  Description {
    name: "Sony",
    lead_in: [2400, 600],
    scheme: :pulse_width(PulseWidths { zero: 600, one: 1200, after_zero: 600, after_one: 600 }),
  }
}

pub fn rc5() -> Description {
  Description { name: "RC-5", scheme: :mid_bit(Transitions { half_bit: 889, one: :rising }) }
}

// A radio key fob, whose bits all take the same time.
pub fn fob() -> Description {
  Description {
    name: "fob",
    scheme: :pulse_width(PulseWidths { zero: 350, one: 1050, after_zero: 1050, after_one: 350 }),
  }
}

// A tag whose lead-in ends with a low that can run into the first bit.
pub fn tag() -> Description {
  Description {
    name: "tag",
    lead_in: [2400, 400],
    scheme: :mid_bit(Transitions { half_bit: 400, one: :falling }),
  }
}

pub fn bits(text: Str) -> List<Bool> { pulses.parse_bits(text) else panic("these aren't bits") }

pub fn send(description: Description, text: Str) -> List<u32> {
  Code(description).encode(bits(text))
}

pub fn samples() -> List<Description> { [nec(), sony(), rc5(), fob(), tag()] }

pub fn codes_of(descriptions: [Description]) -> List<Code> { descriptions.map(each => Code(each)) }
