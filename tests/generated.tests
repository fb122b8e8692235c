// Generates codes that are usually accepted, since random descriptions seldom are.

import pulses { Code, Description, Edge, GapWidths, PulseWidths, Scheme, Transitions }
import random { Rng }

type Units = Int where 1 <= it <= 9
type Unit = Int where 1 <= it <= 1000
type LeadIn = List<Units> where it.size <= 5
type Margin = Int where 0 <= it <= 30
type Kind = pulse_width | gap_width | mid_bit(Edge)

pub type Recipe {
  kind: Kind,
  unit: Unit,
  widths: [Units; 4],
  lead_in: LeadIn,
  tolerance: Margin,
  drift: Margin,
}

pub type Message = List<Bool> where not it.is_empty()

pub fn Recipe.description(self) -> Description {
  (a, b, c, d) = (@widths[0] * @unit, @widths[1] * @unit, @widths[2] * @unit, @widths[3] * @unit)
  scheme: Scheme = match @kind {
    :pulse_width => :pulse_width(PulseWidths { zero: a, one: b, after_zero: c, after_one: d })
    :gap_width => :gap_width(GapWidths { pulse: c, zero: a, one: b })
    :mid_bit(one) => :mid_bit(Transitions { half_bit: a, one })
  }

  Description {
    name: "generated",
    scheme,
    lead_in: @lead_in.map(units => units * @unit),
    tolerance: @tolerance,
    drift: @drift,
  }
}

pub fn Recipe.code(self) -> Code? {
  Code(@description()) catch _ { return none }
}

// A short message is the easiest to mistake for another.
pub fn draw_message(edit rng: Rng) -> List<Bool> {
  size = 1 + rng.below(6)
  List.filled_by(size, _ => rng.below(2) == 1)
}
