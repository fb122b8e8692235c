// How a user describes a code, and the checks that turn a description into a Code.

part of pulses

// How bits are carried.
pub type Scheme = pulse_width(PulseWidths) | gap_width(GapWidths) | mid_bit(Transitions)

// Each bit is a high, whose width gives its value, and then a low. The two lows may be the same.
pub data PulseWidths { zero: Width, one: Width, after_zero: Width, after_one: Width }

// Each bit is a low, whose width gives its value, between two highs of the width `pulse`.
pub data GapWidths { pulse: Width, zero: Width, one: Width }

// Each bit has a transition in its middle, as in Manchester code, and `one` says which means 1.
pub data Transitions { half_bit: Width, one: Edge }

pub type Edge = rising | falling

pub data Description {
  name: Text,
  scheme: Scheme,

  // The durations that come before the bits, starting with a high.
  lead_in: List<Width> = [],

  // How many bits a frame may have. If this is empty, it may have one or more, with no limit.
  bit_counts: List<Size> = [],

  // How far a duration may be from its width, either as it's given here or at the sender's current
  // clock. A sender that's off these widths is promised only a quarter of this in jitter.
  tolerance: Percent = 25,

  // How far the sender's clock may be from the widths given here.
  drift: Percent = 20,

  // The low that ends a frame. By default it's eight times the longer bit, or more if it takes
  // more to tell it from the frame's other lows.
  gap: u32? = none,

  // The longest duration that's merged into its neighbors. By default it's a third of the shortest
  // pulse that could be accepted.
  glitch: u32? = none,

  // The time from the start of one frame to the start of the next. It's only for sending.
  period: u32? = none,
}

// Why a description was refused.
pub type BadCode =
  // A pulse-width lead-in that ends on a high would run into the first bit.
  | lead_in_ends_high

  // A pulse-width frame with no lead-in and no bits has no pulses to send.
  | empty_frame

  // Some duration would be within tolerance of both of these widths.
  | ambiguous(u32, u32)

  // A low of this width, inside a frame, could be taken for the gap.
  | gap_too_short(u32)

  // A pulse this short could be accepted, but would be merged away as a glitch.
  | glitch_too_long(Int)

BadCode is Shown {
  fn text(self) -> Text {
    match self {
      :lead_in_ends_high => "the lead-in of a pulse-width code has to end with a low"
      :empty_frame => "a pulse-width code needs a lead-in to send a frame of no bits"
      :ambiguous(a, b) => "widths of {a} and {b} can't be told apart at this tolerance"
      :gap_too_short(low) => "the gap can't be told from a low of {low} at this tolerance and drift"
      :glitch_too_long(pulse) => "a glitch has to be shorter than {pulse}, which could be a pulse"
    }
  }
}

// A description that has been checked, and can be used to encode and decode.
pub type Code {
  pub readonly name: Text,

  // The lead-in, and any pulse that the scheme needs before its first bit.
  opening: List<Width>,
  lead_in_size: Size,
  alphabet: Alphabet,
  bit_counts: List<Size>,
  most_bits: Size?,
  margins: Margins,
  gap: u32,
  period: u32?,
  filter: GlitchFilter,
}
  claim @lead_in_size <= @opening.size
  claim @most_bits == @bit_counts.max()
  claim @filter.shortest_gap == @margins.widest_window(@gap).shortest

  // With no opening, every frame still starts on a high.
  claim if @opening.is_empty() { not @alphabet.can_start_at(:low) and not @bit_counts.has(0) }

  // A low can follow an opening that ends on a high.
  claim if @opening.size % 2 == 1 { @alphabet.can_start_at(:low) }

  // No pulse that's sent is as brief as a glitch.
  claim @filter.glitch < min(@alphabet.shortest_half(), @margins.widest_window(@gap).shortest)
  claim every width in @opening { @filter.glitch < width }

  // No duration can mean two things, wherever a reader is.
  claim is_clear(@alphabet, @margins, @gap, first_place(@opening))
  claim every place in @alphabet.places() { is_clear(@alphabet, @margins, @gap, place) }
  claim has_no_gap(@opening, @margins, @gap)

// Whether the widths that a pulse could have at this place can be told from each other, and from
// the gap.
spec fn is_clear(alphabet: Alphabet, margins: Margins, gap: u32, place: Place) -> Bool {
  every meaning in meanings {
    if alphabet.move(place, meaning) is some(move) {
      (place.level is :high or is_short_of_gap(margins, gap, move.width))
        and every other in meanings {
          if other != meaning and alphabet.move(place, other) is some(rival) {
            margins.separates(move.width, rival.width)
          }
        }
    }
  }
}

spec fn has_no_gap(opening: [Width], margins: Margins, gap: u32) -> Bool {
  every at, width in opening {
    if at % 2 == 1 { is_short_of_gap(margins, gap, u32(width)) }
  }
}

pub fn Code.new(description: Description) -> Code fails BadCode {
  claim never panics
  claim terminates

  if description.scheme is :pulse_width(_) and description.lead_in.size % 2 == 1 {
    fail :lead_in_ends_high
  }

  alphabet = alphabet_of(description.scheme)
  opening = opening_of(description)
  if opening.is_empty() and description.bit_counts.has(0) { fail :empty_frame }

  margins = Margins { tolerance: description.tolerance, drift: description.drift }
  gap = description.gap else default_gap(alphabet, opening, margins)
  check_opening(opening, margins, gap)
  check_place(alphabet, margins, gap, first_place(opening))
  for place in alphabet.places() { check_place(alphabet, margins, gap, place) }
  proof gap_is_longer_than_a_half(alphabet, margins, gap)

  shortest_width = min(alphabet.shortest_half(), opening.min() else alphabet.shortest_half())
  shortest_pulse = margins.widest_window(u32(shortest_width)).shortest
  glitch = description.glitch else u32(shortest_pulse / 3)
  if glitch >= shortest_pulse { fail :glitch_too_long(shortest_pulse) }

  Code {
    name: description.name,
    opening,
    lead_in_size: description.lead_in.size,
    alphabet,
    bit_counts: description.bit_counts,
    most_bits: description.bit_counts.max(),
    margins,
    gap,
    period: description.period,
    filter: GlitchFilter {
      glitch,
      shortest_pulse: u32(shortest_pulse),
      shortest_gap: margins.widest_window(gap).shortest,
    },
  }
}

// Returns true if a frame may have this many bits.
pub fn Code.allows_bit_count(self, count: Size) -> Bool {
  if @bit_counts.is_empty() { count > 0 } else { @bit_counts.has(count) }
}

// Returns true if this move would give a frame of `count` bits more than any may have.
fn Code.is_overrun_by(self, move: Move, count: Size) -> Bool {
  claim result == (move.bit is not none and not @is_within_counts(count + 1))

  move.bit is not none and @most_bits is some(most) and count >= most
}

// Returns true if a low of this duration ends a frame.
fn Code.is_gap(self, low: Int) -> Bool { low >= @filter.shortest_gap }

fn Code.starting_place(self) -> Place { Place { level: :high, carried: @opening.first() else 0 } }

// Returns true if a frame's pulse at this offset is all opening, so that no bit can start in it.
fn Code.is_before_bits(self, offset: Int) -> Bool { offset < @opening.size - 1 }

// Returns the move that gives a frame's pulse at this offset this meaning, if it can have it.
fn Code.move(self, offset: Size, place: Place, meaning: Bool?) -> Move? {
  if not @is_before_bits(offset) { return @alphabet.move(place, meaning) }
  if meaning is not none { return none }
  next = Place { level: place.level.other(), carried: @opening[offset + 1] }
  Move { width: u32(@opening[offset]), bit: none, next }
}

fn Code.moves(self, offset: Size, place: Place) -> List<Move> {
  meanings.filter_map(meaning => @move(offset, place, meaning))
}

// Fails if a duration at this place could have two meanings.
fn check_place(alphabet: Alphabet, margins: Margins, gap: u32, place: Place) fails BadCode {
  claim fails == not is_clear(alphabet, margins, gap, place)

  moves = alphabet.moves(place)
  for position, move in moves {
    for earlier in moves[..position] {
      if not margins.separates(earlier.width, move.width) {
        fail :ambiguous(earlier.width, move.width)
      }
    }

    if place.level is :low { check_low(margins, gap, move.width) }
  }
}

fn check_opening(opening: [Width], margins: Margins, gap: u32) fails BadCode {
  claim fails == not has_no_gap(opening, margins, gap)

  for at, width in opening {
    if level_at(at) is :low { check_low(margins, gap, u32(width)) }
  }
}

// No low inside a frame may pass for a gap, even in the lead-in. If one could, a stray pulse and
// the quiet after it could be read as a lead-in, and swallow the start of the next frame.
fn check_low(margins: Margins, gap: u32, low: u32) fails BadCode {
  if not is_short_of_gap(margins, gap, low) { fail :gap_too_short(low) }
}

fn is_short_of_gap(margins: Margins, gap: u32, low: u32) -> Bool {
  margins.widest_window(low).longest < margins.widest_window(gap).shortest
}

fn default_gap(alphabet: Alphabet, opening: [Width], margins: Margins) -> u32 fails BadCode {
  var opening_low = 0
  for at in 1..opening.size by 2 { opening_low = max(opening_low, opening[at]) }

  // No low in a frame is longer than this, even where the first bit adds to the opening.
  low = u32(opening_low + alphabet.longest_bit())
  gap = max(8 * alphabet.longest_bit(), margins.first_width_clear_of(low))
  u32.of(gap) else fail :gap_too_short(low)
}

// The first bit may lengthen the opening's last pulse, so bits are read from that pulse on.
fn first_place(opening: [Width]) -> Place {
  carried = opening.last() else return Place { level: :high, carried: 0 }
  Place { level: level_at(opening.size - 1), carried }
}

fn alphabet_of(scheme: Scheme) -> Alphabet {
  match scheme {
    :pulse_width(widths) => Alphabet {
      zero: Symbol { level: :high, first: widths.zero, second: widths.after_zero },
      one: Symbol { level: :high, first: widths.one, second: widths.after_one },
    }
    :gap_width(widths) => Alphabet {
      zero: Symbol { level: :low, first: widths.zero, second: widths.pulse },
      one: Symbol { level: :low, first: widths.one, second: widths.pulse },
    }
    :mid_bit(transitions) => {
      rising = Symbol { level: :low, first: transitions.half_bit, second: transitions.half_bit }
      falling = Symbol { ..rising, level: :high }
      match transitions.one {
        :rising => Alphabet { zero: falling, one: rising }
        :falling => Alphabet { zero: rising, one: falling }
      }
    }
  }
}

// A first bit that starts low would be lost in the quiet before the frame, or in a lead-in's last
// low, so a high may have to come before it.
fn opening_of(description: Description) -> List<Width> {
  var opening = copy description.lead_in
  match description.scheme {
    :pulse_width(_) => {}
    :gap_width(widths) => if opening.size % 2 == 0 { opening.push(widths.pulse) }
    :mid_bit(transitions) => if opening.is_empty() { opening.push(transitions.half_bit) }
  }

  opening
}
