// Finds the frames in a capture.

part of pulses

// Returns the capture's frames, and a fault for each one that couldn't be read, in order. The line
// is taken to be quiet before the capture.
pub fn Code.decode(self, capture: [u32]) -> List<Reading> {
  // Clean frames are read as the bits that were sent. proved.stet joins this to `encode`.
  claim every messages: List<List<Bool>> {
    if @is_transmission(capture, messages) and @has_no_glitch(capture) {
      are_frames_of(result, messages)
    }
  }

  spec pulses = @filter.apply(capture)

  // Whatever came before, a clean frame after a gap is read.
  claim @misses_no_frame(pulses, result, pulses.durations.size)

  // So is one at any steady clock inside the drift.
  claim @misses_no_steady_frame(pulses, result, pulses.durations.size)

  // So is a clean one with no gap before it, if its lead-in stands out. No reading begins
  // anywhere else.
  claim @misses_no_lead_in(pulses, result, pulses.durations.size)
  claim every reading in result { @begins_validly(pulses, reading) }

  // A frame after a gap that's within tolerance of the code's widths is read, or is ambiguous.
  claim @misses_no_frame_in_tolerance(pulses, result, pulses.durations.size)

  // Nothing after a gap goes unreported, so a damaged frame there gets a fault.
  claim @reports_every_burst(pulses, result, pulses.durations.size)

  // No bits are made up, and a misfit is where its fault says.
  claim every reading in result { @is_true_to(pulses, reading) }

  // Nothing is read past the largest bit count.
  claim every reading in result { @stops_in_time(reading) }
  claim never panics
  claim terminates

  @read_all(@filter.apply(capture))
}

fn Code.read_all(self, pulses: Pulses) -> List<Reading> {
  claim every messages: List<List<Bool>> {
    if @is_transmission(pulses.durations, messages) and pulses.has_no_blur() {
      are_frames_of(result, messages)
    }
  }

  claim @misses_no_frame(pulses, result, pulses.durations.size)
  claim @misses_no_steady_frame(pulses, result, pulses.durations.size)
  claim @misses_no_frame_in_tolerance(pulses, result, pulses.durations.size)
  claim @misses_no_lead_in(pulses, result, pulses.durations.size)
  claim every reading in result { @begins_validly(pulses, reading) }
  claim @reports_every_burst(pulses, result, pulses.durations.size)
  claim every reading in result { @is_true_to(pulses, reading) }
  claim every reading in result { @stops_in_time(reading) }

  var readings = List<Reading>(), start = 0
  while start < pulses.durations.size {
    invariant start >= pulses.durations.size or @is_valid_start(pulses, start)

    // A frame that begins before `start` has been read, if it's clean and follows a gap.
    invariant @misses_no_frame(pulses, readings, start)
    invariant @misses_no_steady_frame(pulses, readings, start)
    invariant @misses_no_frame_in_tolerance(pulses, readings, start)
    invariant @misses_no_lead_in(pulses, readings, start)
    invariant @reports_every_burst(pulses, readings, start)
    invariant every messages: List<List<Bool>> {
      if @is_transmission(pulses.durations, messages) and pulses.has_no_blur() {
        @has_received(messages, readings, start)
      }
    }

    Attempt { reader, failure } = @read_at(pulses, start)
    if failure is some(cause) {
      start = @next_start(pulses, start, reader.at, cause)
      readings.push(:fault(reader.into_fault(cause, pulses)))
    } else {
      start = reader.at + 1
      readings.push(:frame(reader.into_frame(pulses)))
    }
  }

  readings
}

fn Reader.into_frame(take self, pulses: Pulses) -> Frame {
  Frame {
    start: pulses.index_of(@start),
    end: pulses.index_of(@at + 1),
    clock: @clock.as_multiple(),
    deviation: @mean_deviation(),
    bits: @bits,
  }
}

fn Reader.into_fault(take self, take cause: Failure, pulses: Pulses) -> Fault {
  Fault {
    is_too_long: cause is :too_long,
    reason: cause.into_reason(),
    start: pulses.index_of(@start),
    index: pulses.index_of(@at),
    deviation: @mean_deviation(),
    bits_so_far: @bits,
  }
}

// Returns where to pick up after the frame that began at `start` broke at `broken`: at the next
// valid lead-in, or else after the next gap.
fn Code.next_start(self, pulses: Pulses, start: Size, broken: Size, cause: Failure) -> Size {
  require start <= broken
  claim result > start or result == pulses.durations.size
  claim result == pulses.durations.size or @is_valid_start(pulses, result)
  claim every at in start + 1..result {
    every bits: List<Bool> { not @is_clean_and_stands_out(pulses, at, bits) }
  }

  claim every at in broken + 1..result { not @is_after_gap(pulses, at) }

  // The next frame may have begun long before this one broke, if its pulses passed for this one's.
  for at in start + 1..pulses.durations.size {
    if level_at(at) is :high and @picks_up_at(pulses, at, start, broken, cause) { return at }
  }

  pulses.durations.size
}

// Returns true if a reading begins at this high, given that none has since the broken frame did.
// That frame's positions are negative if its pulses have been forgotten.
inline fn Code.picks_up_at(
  self,
  pulses: Pulses,
  at: Size,
  start: Int,
  broken: Int,
  cause: Failure,
) -> Bool {
  proved require 0 < at < pulses.durations.size and at % 2 == 0

  if at > broken and @is_gap_at(pulses, at - 1) { return true }

  // The end of the broken frame's lead-in and its first bits could pass for another lead-in, given
  // the leeway of a blurred edge. If that frame is only ambiguous, it may be just as it was sent,
  // so nothing less than a clean frame outweighs it.
  could_be_same_frame = at - @lead_in_size < start
    and cause is not :no_lead_in(_)
    and not @has_pulse_unlike_bits(pulses, start + @lead_in_size, at + @lead_in_size)

  if could_be_same_frame {
    if not pulses.are_sharp(at, @lead_in_size) { return false }
    if cause is :ambiguous and not @attempt(pulses, at, :from_widths).is_clean_frame() {
      return false
    }
  }

  @has_lead_in_at(pulses, at)
}

// With no gap before it, a lead-in counts only if it has a pulse that can't be part of a frame's
// bits. Otherwise the rest of a broken frame could be read as a frame of its own.
fn Code.has_lead_in_at(self, pulses: Pulses, start: Size) -> Bool {
  claim if result { @stands_out_at(pulses, start) }
  claim every bits: List<Bool> {
    if @is_clean_and_stands_out(pulses, start, bits) { result }
  }

  if @lead_in_size > pulses.durations.size - start { return false }

  // This is asked at every high after a fault, and the first pulse rules out most of them.
  if @is_before_bits(0) and start < pulses.durations.size {
    proof frames_begin_with_the_opening(self)
    if not @margins.widest_window(u32(@opening[0])).overlaps(pulses.span(start)) { return false }
  }

  @has_pulse_unlike_bits(pulses, start, start + @lead_in_size)
    and @any_clock_reads_lead_in(pulses, start)
}

fn Code.has_pulse_unlike_bits(self, pulses: Pulses, start: Int, end: Int) -> Bool {
  require start >= 0
  claim result == any at in start..min(end, pulses.durations.size) {
    not @is_like_a_bit(level_at(at), pulses.span(at))
  }

  for at in start..min(end, pulses.durations.size) {
    if not @could_be_in_bits(level_at(at), pulses.span(at)) { return true }
  }

  false
}

// Returns true if a pulse could be among a frame's bits, at any allowed clock.
fn Code.could_be_in_bits(self, level: Level, span: Window) -> Bool {
  claim if span.shortest <= span.longest { result == @is_like_a_bit(level, span) }

  @alphabet.places().any(place => @could_be_at(place, level, span))
}

fn Code.could_be_at(self, place: Place, level: Level, span: Window) -> Bool {
  place.level == level and meanings.any(meaning => {
    @alphabet.move(place, meaning) is some(move)
      and @margins.widest_window(move.width).overlaps(span)
  })
}

// Returns true if the low at this position ends a frame. One that's blurred does if it could be
// long enough, and couldn't be inside a frame.
fn Code.is_gap_at(self, pulses: Pulses, at: Int) -> Bool {
  require 0 <= at < pulses.durations.size

  spec least = @gap * (100 - @margins.drift) * (100 - @margins.tolerance)
  claim if pulses.span(at).shortest * 10_000 >= least { result }
  claim if result { pulses.span(at).longest * 10_000 >= least }

  span = pulses.span(at)
  @is_gap(span.longest) and (@is_gap(span.shortest) or not @could_be_low_in_frame(span))
}

// Returns true if a low could be anywhere inside a frame, at any allowed clock.
fn Code.could_be_low_in_frame(self, span: Window) -> Bool {
  for at in 1..@opening.size by 2 {
    if @margins.widest_window(u32(@opening[at])).overlaps(span) { return true }
  }

  @could_be_at(first_place(@opening), :low, span) or @could_be_in_bits(:low, span)
}
