// Finds which of a user's codes a capture is in.

part of pulses

// How well one code explains a capture.
pub data Fit {
  // The code's position among those that were ranked.
  code_index: Size,
  name: Text,

  // How many pulses are in a frame, were read before a fault, or were passed over after one and are
  // within tolerance of a bit's width. A merged glitch doesn't count, or a slow code would get
  // credit for all of a fast one's frames.
  matched: Size,

  // How many of those are in its frames, including their gaps.
  in_frames: Size,
  frames: Size,
  faults: Size,

  // How far those pulses are from the code's widths, on average. 0.05 is 5%.
  deviation: F64,
}

// Returns a Fit for each code, with the best first. The best has the most pulses in its frames,
// then matches the most, then has the fewest faults, and then the least deviation. Codes that tie
// stay in the order given.
//
// Some code comes first even if none fits, so look at its `frames` before you rely on it.
pub fn rank(codes: [Code], capture: [u32]) -> List<Fit> {
  claim result.size == codes.size
  claim every index, code in codes {
    any fit in result { fit.code_index == index and fit.name == code.name }
  }

  claim every later in 0..result.size {
    every earlier in 0..later { fits_no_worse(result[earlier], result[later]) }
  }

  claim never panics
  claim terminates

  var fits = List.filled_by(codes.size, index => codes[index].fit(index, capture))

  // Sorts are stable, so the first one settles the second one's ties.
  fits.sort_by(fit => fit.deviation)
  fits.sort_by(fit => (-fit.in_frames, -fit.matched, fit.faults))
  fits
}

spec fn fits_no_worse(a: Fit, b: Fit) -> Bool {
  if a.in_frames != b.in_frames { return a.in_frames > b.in_frames }
  if a.matched != b.matched { return a.matched > b.matched }
  a.faults <= b.faults
}

// The pulses that a reading read, from `start` up to `end`, and their mean deviation.
data Extent { start: Size, end: Size, deviation: F64 }

// Some of a capture's pulses, which are counted in order, and the sum of their deviations.
type Tally { count: Size = 0, counted_to: Size = 0, total_deviation: F64 = 0.0 }
  where count <= counted_to

fn Code.fit(self, code_index: Size, capture: [u32]) -> Fit {
  pulses = @filter.apply(capture)
  readings = @read_all(pulses)
  var matched = Tally {}, in_frames = Tally {}
  for reading in readings {
    extent = extent_of(reading, pulses)
    matched.add_passed_over(self, pulses, extent.start)
    matched.add(extent)
    if reading is :frame(_) { in_frames.add(extent) }
  }

  matched.add_passed_over(self, pulses, pulses.durations.size)

  Fit {
    code_index,
    name: @name,
    matched: matched.count,
    in_frames: in_frames.count,
    frames: readings.count(reading => reading is :frame(_)),
    faults: readings.count(reading => reading is :fault(_)),
    deviation: matched.mean_deviation(),
  }
}

fn extent_of(reading: Reading, pulses: Pulses) -> Extent {
  (start, end, deviation) = match reading {
    :frame(frame) => (frame.start, frame.end, frame.deviation)
    :fault(fault) => (fault.start, fault.index, fault.deviation)
  }

  Extent { start: pulses.count_before(start), end: pulses.count_before(end), deviation }
}

// Adds those of these pulses that haven't been counted. Readings can overlap, since a lead-in can
// begin before the fault that it caused.
fn Tally.add(edit self, extent: Extent) {
  from = max(extent.start, @counted_to)
  @counted_to = max(extent.end, from)
  @count += @counted_to - from
  @total_deviation += extent.deviation * F64(@counted_to - from)
}

// Adds the pulses between the latest fault and the next reading that are like a bit's. The fault's
// own pulse is left out. A frame is followed at once by the next reading, so it has none to add.
fn Tally.add_passed_over(edit self, code: Code, pulses: Pulses, next: Size) {
  require next <= pulses.durations.size

  for at in @counted_to + 1..next {
    if code.deviation_from_bits(level_at(at), pulses.span(at)) is some(deviation) {
      @add(Extent { start: at, end: at + 1, deviation })
    }
  }
}

fn Tally.mean_deviation(self) -> F64 {
  if @count == 0 { 0.0 } else { @total_deviation / F64(@count) }
}

// Returns how far a pulse is from the nearest of the bits' widths that it's within tolerance of, as
// a fraction of that width. Drift doesn't apply, since no clock is being followed.
fn Code.deviation_from_bits(self, level: Level, span: Window) -> F64? {
  var nearest: (Int, F64)? = none
  for place in @alphabet.places() {
    if place.level != level { continue }
    for meaning in meanings {
      move = @alphabet.move(place, meaning) else continue
      distance = (span.nearest_to(move.width) - move.width).abs()
      if distance * 100 > Int(move.width) * @margins.tolerance { continue }
      found = (distance, F64(distance) / F64(move.width))
      if nearest is not some(best) or found < best { nearest = found }
    }
  }

  nearest.map(((_, deviation)) => deviation)
}
