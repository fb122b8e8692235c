// Finds which of a user's codes a capture is in.

part of pulses

// How well one code explains a capture.
pub data Fit {
  // The code's position among those that were ranked.
  code_index: Size,
  name: Text,

  // How many pulses are in a frame, or were read before a fault. A merged glitch doesn't count, or
  // a slow code would get credit for all of a fast one's frames.
  matched: Size,
  frames: Size,
  faults: Size,

  // How far those pulses are from the code's widths, on average. 0.05 is 5%.
  deviation: F64,
}

// Returns a Fit for each code, with the best first. The best matches the most pulses, then has
// the fewest faults, and then the least deviation. Codes that tie stay in the order given.
//
// Some code comes first even if none fits, so look at its `frames` before you rely on it.
pub fn rank(codes: [Code], capture: [u32]) -> List<Fit> {
  claim result.size == codes.size
  claim every index, code in codes {
    any fit in result { fit.code_index == index and fit.name == code.name }
  }

  claim every later in 0..result.size {
    every earlier in 0..later {
      result[earlier].matched >= result[later].matched
        and if result[earlier].matched == result[later].matched {
          result[earlier].faults <= result[later].faults
        }
    }
  }

  claim never panics
  claim terminates

  var fits = List.filled_by(codes.size, index => codes[index].fit(index, capture))

  // Sorts are stable, so the first one settles the second one's ties.
  fits.sort_by(fit => fit.deviation)
  fits.sort_by(fit => (-fit.matched, fit.faults))
  fits
}

fn Code.fit(self, code_index: Size, capture: [u32]) -> Fit {
  pulses = @filter.apply(capture)
  readings = @read_all(pulses)
  var matched = 0, weighted_deviation = 0.0, counted_to = 0
  for reading in readings {
    (start, end, deviation) = match reading {
      :frame(frame) => (frame.start, frame.end, frame.deviation)
      :fault(fault) => (fault.start, fault.index, fault.deviation)
    }

    // A lead-in can begin before the fault that it caused, and its pulses count only once.
    from = max(pulses.count_before(start), counted_to)
    counted_to = max(pulses.count_before(end), from)
    count = counted_to - from
    matched += count
    weighted_deviation += deviation * F64(count)
  }

  Fit {
    code_index,
    name: @name,
    matched,
    frames: readings.count(reading => reading is :frame(_)),
    faults: readings.count(reading => reading is :fault(_)),
    deviation: if matched == 0 { 0.0 } else { weighted_deviation / F64(matched) },
  }
}
