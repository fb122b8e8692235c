// The terms that the claims about encoding and decoding are written in. None of this is compiled.

part of pulses

// The widths of the opening and these bits, with stretches of the same level joined.
pub spec fn Code.written(self, bits: [Bool]) -> [Int] {
  claim result.size >= @opening.size
  claim if bits.last() is some(bit) {
    result.size >= 2
      and result[result.size - 1] == @alphabet.symbol(bit).second
      and (result.size % 2 == 0) == (@alphabet.symbol(bit).level is :high)
  }

  bit = bits.last() else return @opening.map(width => Int(width))
  before = @written(bits[..bits.size - 1])
  symbol = @alphabet.symbol(bit)
  if (before.size % 2 == 0) == (symbol.level is :high) or before.size == 0 {
    before + [symbol.first, symbol.second]
  } else {
    before[..before.size - 1] + [before[before.size - 1] + symbol.first, symbol.second]
  }
}

// The widths of a whole frame with no period, which ends with the gap in place of any last low.
pub spec fn Code.waveform(self, bits: [Bool]) -> [Int] {
  written = @written(bits)
  written[..if written.size % 2 == 0 { max(written.size - 1, 0) } else { written.size }]
    + [Int(@gap)]
}

// Whether the durations from `start` on begin with exactly this frame, whose gap may have any
// length that ends a frame.
pub spec fn Code.is_clean_at(self, durations: [u32], start: Int, bits: [Bool]) -> Bool {
  widths = @waveform(bits)
  0 <= start <= durations.size - widths.size
    and @is_gap(durations[start + widths.size - 1])
    and every offset in 0..widths.size - 1 { durations[start + offset] == widths[offset] }
}

// Whether a low that's sent with this width is read as a gap through all of the tolerance, and
// through a quarter of it at any allowed clock.
pub spec fn Code.is_safe_gap(self, width: Int) -> Bool {
  claim if width >= @gap { result }

  too_short = @margins.widest_window(@gap).shortest - 1
  too_short * 100 < width * (100 - @margins.tolerance)
    and too_short * 100 * 400 < width * (100 - @margins.drift) * (400 - @margins.tolerance)
}

// Whether a clean frame of these bits begins at `start`, and no glitch has blurred its edges.
spec fn Code.is_sharp_and_clean_at(self, pulses: Pulses, start: Int, bits: [Bool]) -> Bool {
  @is_clean_at(pulses.durations, start, bits)
    and every at in start..start + @waveform(bits).size { pulses.is_sharp(at) }
}

// Whether the pulses from `start` on begin with this frame, as a sender within the code's
// tolerance and drift could have sent it. The capture may end in place of the gap.
spec fn Code.is_near_at(self, pulses: Pulses, start: Int, bits: [Bool]) -> Bool {
  widths = @waveform(bits)
  gap_at = start + widths.size - 1
  0 <= start
    and gap_at <= pulses.durations.size
    and (every offset in 0..widths.size - 1 {
      @may_be_near(widths[offset], pulses.span(start + offset))
    })
    and (gap_at == pulses.durations.size or @is_gap(pulses.span(gap_at).longest))
}

// Whether a span reaches the durations that are near a width. A sharp pulse spans just one.
spec fn Code.may_be_near(self, width: Int, span: Window) -> Bool {
  @margins.is_near(width, min(max(width, span.shortest), span.longest))
}

// Whether the pulses at a reading's position are what it says. A frame's pulses are near those of
// its bits, and a misfit is a pulse that's in none of the windows that the fault lists.
spec fn Code.is_true_to(self, pulses: Pulses, reading: Reading) -> Bool {
  match reading {
    :frame(frame) => @allows_bit_count(frame.bits.size) and any at in 0..pulses.durations.size {
      pulses.index_of(at) == frame.start and @is_near_at(pulses, at, frame.bits)
    }
    :fault(fault) => if fault.reason is :no_lead_in(misfit) | :out_of_tolerance(misfit) {
      any at in 0..pulses.durations.size {
        pulses.index_of(at) == fault.index and is_misfit(pulses.span(at), misfit)
      }
    }
  }
}

// Whether a frame may have this many bits, or could with more.
spec fn Code.is_within_counts(self, count: Int) -> Bool {
  @bit_counts.is_empty() or any allowed in @bit_counts { count <= allowed }
}

spec fn Code.stops_in_time(self, reading: Reading) -> Bool {
  match reading {
    :frame(frame) => @is_within_counts(frame.bits.size)
    :fault(fault) => @is_within_counts(fault.bits_so_far.size)
  }
}

spec fn is_misfit(span: Window, misfit: Misfit) -> Bool {
  span.has(misfit.duration) and every window in misfit.expected { not window.has(misfit.duration) }
}

pub spec fn Code.has_no_glitch(self, durations: [u32]) -> Bool {
  every duration in durations { duration > @filter.glitch }
}

// Whether the durations are exactly these frames, one after another.
pub spec fn Code.is_transmission(self, durations: [u32], messages: [List<Bool>]) -> Bool {
  durations.size == @total_size(messages) and every index, bits in messages {
    @allows_bit_count(bits.size) and @is_clean_at(durations, @total_size(messages[..index]), bits)
  }
}

// How many durations it takes to send these frames.
pub spec fn Code.total_size(self, messages: [List<Bool>]) -> Int {
  messages.sum(bits => @waveform(bits).size)
}

// Whether the readings are a frame for each message, in order, and nothing else.
pub spec fn are_frames_of(readings: [Reading], messages: [List<Bool>]) -> Bool {
  readings.size == messages.size and every index, reading in readings {
    reading is :frame(frame) and frame.bits == messages[index]
  }
}

// Whether a clean frame of these bits begins at `start`, just after a gap.
spec fn Code.is_clean_after_gap(self, pulses: Pulses, start: Int, bits: [Bool]) -> Bool {
  @is_after_gap(pulses, start)
    and @allows_bit_count(bits.size)
    and @is_sharp_and_clean_at(pulses, start, bits)
}

spec fn Code.is_after_gap(self, pulses: Pulses, at: Int) -> Bool {
  0 < at <= pulses.durations.size and at % 2 == 0 and @is_gap_at(pulses, at - 1)
}

spec fn has_frame(readings: [Reading], start: Size, bits: [Bool]) -> Bool {
  any reading in readings {
    reading is :frame(frame) and frame.start == start and frame.bits == bits
  }
}

// Whether the readings have every clean frame that follows a gap and begins before `end`.
spec fn Code.misses_no_frame(self, pulses: Pulses, readings: [Reading], end: Int) -> Bool {
  every start in 0..min(end, pulses.durations.size) {
    every bits: List<Bool> {
      if @is_clean_after_gap(pulses, start, bits) {
        has_frame(readings, pulses.index_of(start), bits)
      }
    }
  }
}

// Whether there's a reading for the first pulses, and for those after each gap before `end`.
spec fn Code.reports_every_burst(self, pulses: Pulses, readings: [Reading], end: Int) -> Bool {
  every start in 0..min(end, pulses.durations.size) {
    if start == 0 or @is_after_gap(pulses, start) {
      any reading in readings { @is_report_of(pulses, start, reading) }
    }
  }
}

// Whether a reading is a frame that the pulses at `start` spell, or else a fault that begins there
// and comes no later than the first pulse that's out of every tolerance.
spec fn Code.is_report_of(self, pulses: Pulses, start: Size, reading: Reading) -> Bool {
  match reading {
    :frame(frame) =>
      frame.start == pulses.index_of(start) and @is_near_at(pulses, start, frame.bits)
    :fault(fault) => fault.start == pulses.index_of(start)
      and any at in start..pulses.durations.size + 1 {
        fault.index == pulses.index_of(at) and @is_near_so_far(pulses, start, at, fault.bits_so_far)
      }
  }
}

// Whether the pulses from `start` to `end` are near those that these bits begin with.
spec fn Code.is_near_so_far(self, pulses: Pulses, start: Size, end: Int, bits: [Bool]) -> Bool {
  end <= pulses.durations.size
    and end - start <= @written(bits).size
    and every offset in 0..end - start {
      @may_be_near(@written(bits)[offset], pulses.span(start + offset))
    }
}

// Whether a pulse is near one that bits can have at its level.
spec fn Code.is_like_a_bit(self, level: Level, span: Window) -> Bool {
  any place in @alphabet.places() {
    place.level == level and any meaning in meanings {
      @alphabet.move(place, meaning) is some(move) and @may_be_near(move.width, span)
    }
  }
}

// Whether a lead-in at `start` would have a pulse that's like no bit's.
spec fn Code.stands_out_at(self, pulses: Pulses, start: Int) -> Bool {
  0 <= start <= pulses.durations.size - @lead_in_size
    and any at in start..start + @lead_in_size { not @is_like_a_bit(level_at(at), pulses.span(at)) }
}

spec fn Code.is_valid_start(self, pulses: Pulses, at: Int) -> Bool {
  at == 0 or @is_after_gap(pulses, at) or (at % 2 == 0 and @stands_out_at(pulses, at))
}

spec fn Code.begins_validly(self, pulses: Pulses, reading: Reading) -> Bool {
  any at in 0..pulses.durations.size {
    @is_valid_start(pulses, at) and @is_report_of(pulses, at, reading)
  }
}

// Whether a clean frame begins at `start`, with a whole lead-in that stands out. A frame of no bits
// may have its gap in place of the lead-in's last low.
spec fn Code.is_clean_and_stands_out(self, pulses: Pulses, start: Int, bits: [Bool]) -> Bool {
  start % 2 == 0
    and @allows_bit_count(bits.size)
    and @is_sharp_and_clean_at(pulses, start, bits)
    and @lead_in_size < @waveform(bits).size
    and @stands_out_at(pulses, start)
}

// Whether a frame that began before this pulse was read through it.
spec fn Code.is_inside_frame(self, pulses: Pulses, readings: [Reading], at: Int) -> Bool {
  any reading in readings { @runs_through(pulses, reading, at) }
}

spec fn Code.runs_through(self, pulses: Pulses, reading: Reading, at: Int) -> Bool {
  reading is :frame(frame) and any start in 0..min(at, pulses.durations.size) {
    @is_report_of(pulses, start, reading) and at < start + @waveform(frame.bits).size
  }
}

// Whether the readings have every clean frame that stands out and begins before `end`, unless its
// lead-in is part of an earlier, valid frame.
spec fn Code.misses_no_lead_in(self, pulses: Pulses, readings: [Reading], end: Int) -> Bool {
  every start in 0..min(end, pulses.durations.size) {
    every bits: List<Bool> {
      if @is_clean_and_stands_out(pulses, start, bits) {
        has_frame(readings, pulses.index_of(start), bits)
          or @is_inside_frame(pulses, readings, start)
      }
    }
  }
}

// Whether a frame begins at `start` whose pulses are all `pace` percent of their widths.
spec fn Code.is_steady_at(self, pulses: Pulses, start: Int, bits: [Bool], pace: Int) -> Bool {
  widths = @waveform(bits)
  0 <= start <= pulses.durations.size - widths.size
    and (every at in start..start + widths.size { pulses.is_sharp(at) })
    and @is_gap(pulses.durations[start + widths.size - 1])
    and every offset in 0..widths.size - 1 {
      pulses.durations[start + offset] * 100 == widths[offset] * pace
    }
}

// Whether drift, with a quarter of the tolerance, turns no other first width into this duration.
spec fn Code.has_no_rival(self, width: Int, duration: u32) -> Bool {
  every meaning in meanings {
    if @move(0, @starting_place(), meaning) is some(move) and move.width != width {
      not @margins.is_in_light_jitter(move.width, duration)
    }
  }
}

// Whether a steady frame at an allowed pace begins at `start`, with a first pulse that shows it.
spec fn Code.is_plainly_steady_at(
  self,
  pulses: Pulses,
  start: Int,
  bits: [Bool],
  pace: Int,
) -> Bool {
  @allows_bit_count(bits.size)
    and @margins.allows(pace)
    and @is_steady_at(pulses, start, bits, pace)
    and @has_no_rival(@waveform(bits)[0], pulses.durations[start])
}

// Whether the readings have every such frame that's first or follows a gap, and begins before
// `end`.
spec fn Code.misses_no_steady_frame(self, pulses: Pulses, readings: [Reading], end: Int) -> Bool {
  every start in 0..min(end, pulses.durations.size) {
    every bits: List<Bool> {
      every pace: Int {
        if (start == 0 or @is_after_gap(pulses, start))
            and @is_plainly_steady_at(pulses, start, bits, pace) {
          has_frame(readings, pulses.index_of(start), bits)
        }
      }
    }
  }
}

// Whether a frame begins at `start` whose pulses are all sharp, and within tolerance of the code's
// own widths. The capture may end in place of the gap.
spec fn Code.is_in_tolerance_at(self, pulses: Pulses, start: Int, bits: [Bool]) -> Bool {
  widths = @waveform(bits)
  gap_at = start + widths.size - 1
  @allows_bit_count(bits.size)
    and 0 <= start
    and gap_at <= pulses.durations.size
    and (every at in start..gap_at { pulses.is_sharp(at) })
    and (gap_at == pulses.durations.size or @is_gap_at(pulses, gap_at))
    and every offset in 0..widths.size - 1 {
      @margins.is_in_tolerance(widths[offset], pulses.durations[start + offset])
    }
}

spec fn has_ambiguity(readings: [Reading], start: Size) -> Bool {
  any reading in readings {
    reading is :fault(fault) and fault.start == start and fault.reason is :ambiguous
  }
}

// Whether each such frame that's first or follows a gap, and begins before `end`, has been read or
// found to be ambiguous.
spec fn Code.misses_no_frame_in_tolerance(
  self,
  pulses: Pulses,
  readings: [Reading],
  end: Int,
) -> Bool {
  every start in 0..min(end, pulses.durations.size) {
    every bits: List<Bool> {
      if (start == 0 or @is_after_gap(pulses, start)) and @is_in_tolerance_at(pulses, start, bits) {
        has_frame(readings, pulses.index_of(start), bits)
          or has_ambiguity(readings, pulses.index_of(start))
      }
    }
  }
}
