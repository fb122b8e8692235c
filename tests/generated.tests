// Generates codes that are usually accepted, since random descriptions seldom are.

import pulses { Code, Description, Edge, GapWidths, PulseWidths, Scheme, Transitions }
import random { Rng }

type Units = Int where 1 <= it <= 9
type Unit = Int where 1 <= it <= 1000
type LeadIn = List<Units> where it.size <= 5
type Margin = Int where 0 <= it <= 30
type Kind = pulse_width | gap_width | mid_bit(Edge)

pub type Recipe {
  kind: Kind,
  unit: Unit,
  widths: [Units; 4],
  lead_in: LeadIn,
  tolerance: Margin,
  drift: Margin,
}

pub type Message = List<Bool> where not it.is_empty()

pub fn Recipe.description(self) -> Description {
  (a, b, c, d) = (@widths[0] * @unit, @widths[1] * @unit, @widths[2] * @unit, @widths[3] * @unit)
  scheme: Scheme = match @kind {
    :pulse_width => :pulse_width(PulseWidths { zero: a, one: b, after_zero: c, after_one: d })
    :gap_width => :gap_width(GapWidths { pulse: c, zero: a, one: b })
    :mid_bit(one) => :mid_bit(Transitions { half_bit: a, one })
  }

  Description {
    name: "generated",
    scheme,
    lead_in: @lead_in.map(units => units * @unit),
    tolerance: @tolerance,
    drift: @drift,
  }
}

pub fn Recipe.code(self) -> Code? {
  Code(@description()) catch _ { return none }
}

// A short message is the easiest to mistake for another.
pub fn draw_message(edit rng: Rng) -> List<Bool> {
  size = 1 + rng.below(6)
  List.filled_by(size, _ => rng.below(2) == 1)
}

// Draws evenly, where a Recipe leans to small numbers, and goes on until the code is accepted. Its
// widths are in hundreds, so a clock of any whole percentage scales them exactly.
pub fn draw_description(edit rng: Rng) -> Description {
  kinds: [Kind; 4] = [:pulse_width, :gap_width, :mid_bit(:rising), :mid_bit(:falling)]
  loop {
    lead_in_size = max(rng.below(8) - 2, 0)
    recipe = Recipe {
      kind: kinds[rng.below(4)],
      unit: 200,
      widths: [1 + rng.below(9), 1 + rng.below(9), 1 + rng.below(9), 1 + rng.below(9)],
      lead_in: List.filled_by(lead_in_size, _ => Units(1 + rng.below(9))),
      tolerance: rng.below(31),
      drift: rng.below(31),
    }

    if recipe.code() is not none { return recipe.description() }
  }
}

// Draws a code whose ones are its zeros at another allowed clock, and whose lead-in, if it has one,
// is too brief to say much about the clock. Its widths are in hundreds too.
pub fn draw_confusable(edit rng: Rng) -> Description {
  tolerance = 4 + rng.below(20)
  zero = 10_000
  one = 100 * (100 * (100 + tolerance) / (100 - tolerance) + 1 + rng.below(5))
  brief = 100 * (5 + rng.below(50))
  scheme: Scheme = if rng.below(2) == 0 {
    :pulse_width(PulseWidths { zero, one, after_zero: zero, after_one: one })
  } else {
    :gap_width(GapWidths { pulse: brief, zero, one })
  }

  Description {
    name: "confusable",
    scheme,
    lead_in: List.filled(2 * rng.below(2), pulses.Width(brief)),
    tolerance,
    drift: tolerance + 5 + rng.below(10),
  }
}

// Draws a code whose lead-in is a run of ones, with highs that are just too long for them.
pub fn draw_bit_like_lead_in(edit rng: Rng) -> Description {
  loop {
    var description = Description { ..draw_description(edit rng), lead_in: [], drift: 0 }
    ones = Code(description).encode([true, true, true, true])
    for at, width in ones[..3 + rng.below(4)] {
      excess = if at % 2 == 0 { width * description.tolerance / 100 + 1 } else { 0 }
      description.lead_in.push(width + excess)
    }

    _ = Code(description) catch _ { continue }
    return description
  }
}
