// A plain model of each scheme, which shares none of the package's code.

import pulses { Description }

// Returns the widths of a frame's pulses, up to its last high.
pub fn waveform(description: Description, bits: [Bool]) -> List<Int> {
  var stretches = List<(Bool, Int)>()
  for index, width in description.lead_in { stretches.push((index % 2 == 0, width)) }

  match description.scheme {
    :pulse_width(widths) => for bit in bits {
      stretches.push((true, if bit { widths.one } else { widths.zero }))
      stretches.push((false, if bit { widths.after_one } else { widths.after_zero }))
    }
    :gap_width(widths) => {
      if stretches.last() is not some((true, _)) { stretches.push((true, widths.pulse)) }
      for bit in bits {
        stretches.push((false, if bit { widths.one } else { widths.zero }))
        stretches.push((true, widths.pulse))
      }
    }
    :mid_bit(transitions) => {
      if stretches.is_empty() { stretches.push((true, transitions.half_bit)) }
      for bit in bits {
        rises = bit == (transitions.one is :rising)
        stretches.push((not rises, transitions.half_bit))
        stretches.push((rises, transitions.half_bit))
      }
    }
  }

  var widths = stretches.chunks_by(stretch => stretch.0).map(run => run.sum(stretch => stretch.1))
  if widths.size % 2 == 0 { _ = widths.pop() }
  widths
}

// Returns the position of the pulse in which the last of these bits begins.
pub fn start_of_last_bit(description: Description, bits: [Bool]) -> Int {
  begins_low = match description.scheme {
    :pulse_width(_) => false
    :gap_width(_) => true
    :mid_bit(transitions) => bits[bits.size - 1] == (transitions.one is :rising)
  }

  waveform(description, bits).size - if begins_low { 2 } else { 1 }
}

// Returns true if a duration is within tolerance of a width, at some allowed clock.
pub fn is_near(description: Description, width: Int, duration: Int) -> Bool {
  width * (100 - description.tolerance) * (100 - description.drift)
    <= duration * 10_000
    <= width * (100 + description.tolerance) * (100 + description.drift)
}

// Returns true if a duration is within a quarter of the tolerance, at some allowed clock.
pub fn is_promised(description: Description, width: Int, duration: Int) -> Bool {
  width * (400 - description.tolerance) * (100 - description.drift)
    <= duration * 40_000
    <= width * (400 + description.tolerance) * (100 + description.drift)
}

// Returns true if a frame's durations, apart from any gap, are near those of these bits.
pub fn is_near_frame(description: Description, frame: [u32], bits: [Bool]) -> Bool {
  widths = waveform(description, bits)
  if not (widths.size <= frame.size <= widths.size + 1) { return false }
  for at, width in widths {
    if not is_near(description, width, frame[at]) { return false }
  }

  true
}

// Returns true if a frame's first duration is within tolerance of its width, at the code's own
// clock or at that of the next four. A frame of one pulse has no others to go by.
pub fn begins_in_tolerance(description: Description, frame: [u32], bits: [Bool]) -> Bool {
  widths = waveform(description, bits).first_items(5)
  measured = frame[1..widths.size].sum(duration => Int(duration))
  [(1, 1), (measured, widths[1..].sum())].any(((time, width)) => {
    (frame[0] * width - widths[0] * time).abs() * 100 <= widths[0] * time * description.tolerance
  })
}

// Returns true if one of a frame's lead-in pulses couldn't be among any bits.
pub fn lead_in_stands_out(description: Description, frame: [u32]) -> Bool {
  // Past the opening, these bits have every pulse that bits can have.
  widths = waveform(description, [false, false, false, true, true, false, false])
  for at in 0..description.lead_in.size {
    var is_like_a_bit = false
    for later in description.lead_in.size + 1..widths.size {
      if later % 2 == at % 2 and is_near(description, widths[later], frame[at]) {
        is_like_a_bit = true
      }
    }

    if not is_like_a_bit { return true }
  }

  false
}

// Returns the widths that bits have at one level.
fn bit_widths(description: Description, is_high: Bool) -> List<Int> {
  match description.scheme {
    :pulse_width(widths) if is_high => [widths.zero, widths.one]
    :pulse_width(widths) => [widths.after_zero, widths.after_one]
    :gap_width(widths) if is_high => [widths.pulse]
    :gap_width(widths) => [widths.zero, widths.one]
    :mid_bit(transitions) => [transitions.half_bit, 2 * transitions.half_bit]
  }
}

// Returns how far a duration is from the nearest of those widths that it's within tolerance of.
pub fn deviation_from_bits(description: Description, is_high: Bool, duration: Int) -> F64? {
  near = bit_widths(description, is_high).filter(width => {
    is_near(Description { ..description, drift: 0 }, width, duration)
  })

  nearest = try near.min_by(width => ((duration - width).abs(), -width))
  (F64(duration) / F64(nearest) - 1.0).abs()
}

// Returns the shortest duration that's near a width.
pub fn least_for(description: Description, width: Int) -> Int {
  (width * (100 - description.tolerance) * (100 - description.drift)).ceil_div(10_000)
}

pub fn shortest_pulse(description: Description) -> Int {
  widths = description.lead_in.map(width => Int(width))
    + bit_widths(description, is_high: true)
    + bit_widths(description, is_high: false)
  least_for(description, widths.min() else panic("a frame has pulses"))
}

// Returns the longest glitch that's merged by default.
pub fn glitch_limit(description: Description) -> Int {
  widths = description.lead_in.map(width => Int(width))
    + waveform(description, [false, false, true, true, false])
  shortest = widths.min() else panic("a frame has pulses")
  (shortest * (100 - description.tolerance) * (100 - description.drift)).ceil_div(10_000) / 3
}

// Returns the shortest gap that no low in a frame is near.
pub fn shortest_gap(description: Description) -> u32 {
  var longest = 0
  for first in [false, true] {
    widths = waveform(description, [first, false, true, false, true])
    for at in 1..widths.size by 2 { longest = max(longest, widths[at]) }
  }

  slowest = longest * (100 + description.tolerance) * (100 + description.drift) / 10_000
  u32(slowest * 10_000 / ((100 - description.tolerance) * (100 - description.drift)) + 1)
}

// Returns the low that ends a frame, under a code with this gap.
pub fn last_low(description: Description, gap: u32, bits: [Bool]) -> Int {
  period = description.period else return gap
  rest = period - waveform(description, bits).sum()

  // In quarters of a percent, these are the clocks and jitters at which a sender has to be read.
  senders = [(400, 4 * description.tolerance), (400 - 4 * description.drift, description.tolerance)]
  too_short = least_for(description, gap) - 1
  could_be_lost =
    senders.any(((clock, jitter)) => { rest * clock * (400 - jitter) <= too_short * 400 * 400 })

  if could_be_lost { gap } else { rest }
}

// Returns every message of up to this many bits.
pub fn messages_up_to(most: Int) -> List<List<Bool>> {
  var messages = List<List<Bool>>()
  for size in 1..=most {
    for number in 0..1 << size {
      messages.push(List.filled_by(size, at => (number >> at) % 2 == 1))
    }
  }

  messages
}
