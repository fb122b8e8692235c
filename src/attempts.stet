// Reads a frame or its lead-in from each clock that it could have begun at, and picks the winner.

part of pulses

// A reader that has stopped, and why, if it didn't read a frame.
data Attempt { reader: Reader, failure: Failure? }

fn Attempt.is_clean_frame(self) -> Bool { @failure is none and @reader.is_clean }

// Orders attempts by how far they got.
fn Attempt.progress(self) -> (Size, Bool) {
  (@reader.at, @failure is not some(failure) or failure.is_at_good_pulse())
}

// Reads the frame at `start`. If no clock reads it, the fault is that of the one that got furthest.
fn Code.read_at(self, pulses: Pulses, start: Size) -> Attempt {
  proved require start < pulses.durations.size and start % 2 == 0
  claim result.is_true_to(self, pulses, start)
  claim result.reads_clean_frame(self, pulses, start)
  claim every sent: List<Bool> {
    every pace: Int {
      if @is_plainly_steady_at(pulses, start, sent, pace) { result.is_frame_of(sent) }
    }
  }

  claim every sent: List<Bool> {
    if @is_in_tolerance_at(pulses, start, sent) {
      result.is_frame_of(sent) or result.failure is some(:ambiguous)
    }
  }

  proof steady_frame_opens(self, pulses, start)

  // Clean pulses mean what they say, even if other bits would give them at another clock.
  var best = @attempt(pulses, start, :from_widths)
  if best.is_clean_frame() { return best }

  // An edge that's ambiguous at one clock isn't settled by another, which may be the wrong one.
  if best.failure is some(:ambiguous) { return best }

  // A clock that can't be tried might give other bits. That's no matter to a lead-in alone.
  if @is_clock_open(pulses, start) { return @ambiguous_at(pulses, start) }

  // The code's own clock may have read a frame and still be the wrong one, so the rest are tried.
  timings = @other_timings(pulses, start)

  // A steady frame's first pulse sets just one clock, which is its sender's.
  prove every sent: List<Bool> {
    every pace: Int {
      if @is_plainly_steady_at(pulses, start, sent, pace) {
        timings.size > 0
          and timings[0] is :from_pulse(_)
          and @finds_pace(timings[0], pace)
          and every later in 1..timings.size { timings[later] is :fixed }
      }
    }
  }

  for tried, timing in timings {
    invariant every sent: List<Bool> {
      every pace: Int {
        if @is_plainly_steady_at(pulses, start, sent, pace) {
          best.is_frame_of(sent) or (tried == 0 and pace != 100 and best.failure is not none)
        }
      }
    }

    invariant every sent: List<Bool> {
      if @is_in_tolerance_at(pulses, start, sent) {
        best.is_frame_of(sent) or (tried < timings.size and timings[timings.size - 1] is :fixed)
      }
    }

    prove every pace: Int {
      if timing.is_own_clock_again() and @finds_pace(timing, pace) { pace == 100 }
    }

    if not @counts_for(:reading_frame, pulses, start, timing) { continue }

    other = @attempt(pulses, start, timing)
    if other.failure is some(:ambiguous) { return other }
    if best.failure is not none {
      if other.failure is none or other.progress() > best.progress() { best = other }
    } else if other.failure is none and other.reader.bits != best.reader.bits {
      return @ambiguous_at(pulses, start)
    }
  }

  best
}

// Returns true if some clock reads a lead-in at `start`.
fn Code.any_clock_reads_lead_in(self, pulses: Pulses, start: Size) -> Bool {
  proved require start < pulses.durations.size
  claim every bits: List<Bool> {
    if @is_clean_and_stands_out(pulses, start, bits) { result }
  }

  @reads_lead_in(pulses, start, :from_widths) or @other_timings(pulses, start).any(timing => {
    @reads_lead_in(pulses, start, timing) and @counts_for(:finding_lead_in, pulses, start, timing)
  })
}

// Returns where a frame at `start` stops, at the clock that gets furthest.
fn Code.furthest_stop(self, pulses: Pulses, start: Size) -> Size {
  proved require start < pulses.durations.size and start % 2 == 0

  var stop = @attempt(pulses, start, :from_widths).reader.at
  for timing in @other_timings(pulses, start) {
    if not @counts_for(:waiting, pulses, start, timing) { continue }
    stop = max(stop, @attempt(pulses, start, timing).reader.at)
  }

  stop
}

fn Code.ambiguous_at(self, pulses: Pulses, start: Size) -> Attempt {
  Attempt { reader: Reader(self, pulses, start), failure: :ambiguous }
}

// Reads a frame by one clock.
fn Code.attempt(self, pulses: Pulses, start: Size, timing: Timing) -> Attempt {
  proved require start < pulses.durations.size and start % 2 == 0
  claim result.is_true_to(self, pulses, start)
  claim if timing is :from_widths { result.reads_clean_frame(self, pulses, start) }
  claim every sent: List<Bool> {
    every pace: Int {
      if @is_plainly_steady_at(pulses, start, sent, pace) and @finds_pace(timing, pace) {
        result.is_frame_of(sent)
      }
    }
  }

  claim every sent: List<Bool> {
    if @is_in_tolerance_at(pulses, start, sent) and @keeps_to_widths(timing) {
      result.is_frame_of(sent)
    }
  }

  claim if timing is not :from_pulse(_)
      and pulses.is_sharp(start)
      and not @opens_with(pulses.durations[start]) {
    result.failure is some(failure) and failure is not :ambiguous
  }

  var reader = Reader(self, pulses, start, timing)
  prove every sent: List<Bool> {
    if timing is :from_widths
        and @is_sharp_and_clean_at(pulses, start, sent)
        and @allows_bit_count(sent.size) {
      reader.is_reading(self, pulses, sent, 100)
    }
  }

  failure = reader.read_frame(self, pulses)
  Attempt { reader, failure }
}

// Returns true if this one clock reads a lead-in at `start`.
fn Code.reads_lead_in(self, pulses: Pulses, start: Size, timing: Timing) -> Bool {
  proved require start <= pulses.durations.size
  claim every bits: List<Bool> {
    if timing is :from_widths and @is_clean_and_stands_out(pulses, start, bits) { result }
  }

  var reader = Reader(self, pulses, start, timing)
  for offset in 0..@lead_in_size {
    invariant reader.has_read(self, pulses)
      and reader.start == start
      and reader.at == start + offset
    invariant every bits: List<Bool> {
      if timing is :from_widths and @is_clean_and_stands_out(pulses, start, bits) {
        reader.is_reading(self, pulses, bits, 100)
      }
    }

    proof steady_frame_goes_on(reader, self, pulses)

    // Only a lead-in's last pulse can begin a bit, so no earlier one is both good and a failure.
    if reader.read_pulse(self, pulses) is some(failure) { return failure.is_at_good_pulse() }
  }

  true
}
