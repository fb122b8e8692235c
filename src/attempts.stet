// Finds a frame's clock, by reading the frame from each clock that it could have begun at.

part of pulses

// How far into a frame to look for its clock. Two glitches blur four pulses at most. The four after
// the first have as many highs as lows, so they keep time even if highs are lengthened.
const searched_pulses = 5

// A pulse, and the width that it's taken to have, which together give a clock.
data Reference { width: u32, duration: u32 } where width > 0

// A clock to read a frame by.
type Timing =
  // These follow the sender, starting from the code's widths or from the clock of one pulse.
  | from_widths
  | from_pulse(Reference)

  // This stays at the code's widths, since heavy jitter can lead the others astray.
  | fixed

// A reader that has stopped, and why, if it didn't read a frame.
data Attempt { reader: Reader, failure: Failure? }

fn Attempt.is_clean_frame(self) -> Bool { @failure is none and @reader.is_clean }

// Orders attempts by how far they got.
fn Attempt.progress(self) -> (Size, Bool) {
  (@reader.at, @failure is not some(failure) or failure.is_at_good_pulse())
}

// Reads the frame at `start`. If no clock reads it, the fault is that of the one that got furthest.
fn Code.read_at(self, pulses: Pulses, start: Size) -> Attempt {
  proved require start < pulses.durations.size and start % 2 == 0
  claim result.is_true_to(self, pulses, start)
  claim result.reads_clean_frame(self, pulses, start)
  claim every sent: List<Bool> {
    every pace: Int {
      if @is_plainly_steady_at(pulses, start, sent, pace) { result.is_frame_of(sent) }
    }
  }

  claim every sent: List<Bool> {
    if @is_in_tolerance_at(pulses, start, sent) {
      result.is_frame_of(sent) or result.failure is some(:ambiguous)
    }
  }

  proof steady_frame_opens(self, pulses, start)

  // Clean pulses mean what they say, even if other bits would give them at another clock.
  var best = @attempt(pulses, start, :from_widths)
  if best.is_clean_frame() { return best }

  // An edge that's ambiguous at one clock isn't settled by another, which may be the wrong one.
  if best.failure is some(:ambiguous) { return best }
  if @is_clock_open(pulses, start) { return @ambiguous_at(pulses, start) }

  // The code's own clock may have read a frame and still be the wrong one, so the rest are tried.
  timings = @other_timings(pulses, start)

  // A steady frame's first pulse sets just one clock, which is its sender's.
  prove every sent: List<Bool> {
    every pace: Int {
      if @is_plainly_steady_at(pulses, start, sent, pace) {
        timings.size > 0
          and timings[0] is :from_pulse(_)
          and @finds_pace(timings[0], pace)
          and every later in 1..timings.size { timings[later] is :fixed }
      }
    }
  }

  for tried, timing in timings {
    invariant every sent: List<Bool> {
      every pace: Int {
        if @is_plainly_steady_at(pulses, start, sent, pace) {
          best.is_frame_of(sent) or (tried == 0 and pace != 100 and best.failure is not none)
        }
      }
    }

    invariant every sent: List<Bool> {
      if @is_in_tolerance_at(pulses, start, sent) {
        best.is_frame_of(sent) or (tried < timings.size and timings[timings.size - 1] is :fixed)
      }
    }

    if timing is :from_pulse(reference) and reference.duration == reference.width {
      prove every pace: Int {
        if @finds_pace(timing, pace) { pace == 100 }
      }

      continue
    }

    if @guesses_first_pulse(pulses, start, timing) { continue }

    other = @attempt(pulses, start, timing)
    if other.failure is some(:ambiguous) { return other }
    if best.failure is not none {
      if other.failure is none or other.progress() > best.progress() { best = other }
    } else if other.failure is none and other.reader.bits != best.reader.bits {
      return @ambiguous_at(pulses, start)
    }
  }

  best
}

fn Code.ambiguous_at(self, pulses: Pulses, start: Size) -> Attempt {
  Attempt { reader: Reader(self, pulses, start), failure: :ambiguous }
}

// Reads a frame by one clock.
fn Code.attempt(self, pulses: Pulses, start: Size, timing: Timing) -> Attempt {
  proved require start < pulses.durations.size and start % 2 == 0
  claim result.is_true_to(self, pulses, start)
  claim if timing is :from_widths { result.reads_clean_frame(self, pulses, start) }
  claim every sent: List<Bool> {
    every pace: Int {
      if @is_plainly_steady_at(pulses, start, sent, pace) and @finds_pace(timing, pace) {
        result.is_frame_of(sent)
      }
    }
  }

  claim every sent: List<Bool> {
    if @is_in_tolerance_at(pulses, start, sent) and @keeps_to_widths(timing) {
      result.is_frame_of(sent)
    }
  }

  claim if timing is not :from_pulse(_)
      and pulses.is_sharp(start)
      and not @opens_with(pulses.durations[start]) {
    result.failure is some(failure) and failure is not :ambiguous
  }

  var reader = Reader(self, pulses, start, timing)
  prove every sent: List<Bool> {
    if timing is :from_widths
        and @is_sharp_and_clean_at(pulses, start, sent)
        and @allows_bit_count(sent.size) {
      reader.is_reading(self, pulses, sent, 100)
    }
  }

  failure = reader.read_frame(self, pulses)
  Attempt { reader, failure }
}

// Returns true if this timing would accept a first pulse that's out of tolerance, both at the
// code's own clock and at the one that the next pulses keep. A clock that the pulse set proves
// nothing.
fn Code.guesses_first_pulse(self, pulses: Pulses, start: Size, timing: Timing) -> Bool {
  proved require start < pulses.durations.size
  claim every sent: List<Bool> {
    every pace: Int {
      if @is_plainly_steady_at(pulses, start, sent, pace) and @finds_pace(timing, pace) {
        not result
      }
    }
  }

  claim if result { timing is :from_pulse(_) }

  if timing is not :from_pulse(_) { return false }

  var reader = Reader(self, pulses, start, timing)
  proof steady_frame_goes_on(reader, self, pulses)
  if reader.read_pulse(self, pulses) is not none { return false }

  (width, span) = (reader.last_width, pulses.span(start))
  if Margins { ..@margins, drift: 0 }.widest_window(width).overlaps(span) { return false }

  var widths = 0, time = 0
  for offset in 1..searched_pulses {
    invariant reader.has_read(self, pulses)
      and reader.start == start
      and reader.at == start + offset
    invariant 0 <= widths <= offset * (1 << 32) and 0 <= time <= offset * (1 << 32)
    invariant every sent: List<Bool> {
      every pace: Int {
        if @is_plainly_steady_at(pulses, start, sent, pace) and @finds_pace(timing, pace) {
          reader.is_reading(self, pulses, sent, pace)
            and span.shortest * 100 == width * pace
            and span.longest == span.shortest
            and time * 100 == widths * pace
        }
      }
    }

    proof steady_frame_goes_on(reader, self, pulses)
    if reader.is_at_end_of_frame(self, pulses) { break }
    if reader.read_pulse(self, pulses) is some(failure) {
      // The first two pulses disagree, and the second is believed if it could be a real low.
      if offset == 1 and failure is :no_lead_in(_) | :out_of_tolerance(_) {
        return @could_be_low_in_frame(pulses.span(reader.at))
      }

      break
    }

    widths += reader.last_width
    time += pulses.durations[start + offset]
  }

  leeway = pulses.edge(start + 1).span_to(pulses.edge(reader.at), 0)
  lasted = Window { shortest: time + leeway.shortest, longest: time + leeway.longest }
  widths > 0 and not @margins.agrees_with(Run { width: widths, time: lasted }, width, span)
}

// Returns the clocks to try besides `:from_widths`. With no drift, that one is already fixed.
fn Code.other_timings(self, pulses: Pulses, start: Size) -> List<Timing> {
  require start < pulses.durations.size

  var timings = @references(pulses, start).map(reference => Timing.from_pulse(reference))

  // This comes last, so that a frame reports the sender's clock if another one can follow it.
  if @margins.drift > 0 { timings.push(:fixed) }
  timings
}

// Returns each way in which a frame's first sharp pulse could set the clock.
fn Code.references(self, pulses: Pulses, start: Size) -> List<Reference> {
  require start < pulses.durations.size
  claim if pulses.is_sharp(start) { @names_the_pace(result, pulses.durations[start]) }

  if pulses.is_sharp(start) {
    return @references_for(0, [@starting_place()], pulses.durations[start])
  }

  offset = @first_sharp_offset(pulses, start) else return @blurred_references(pulses, start)
  var places: List<Place> = [@starting_place()]
  for earlier in 0..offset {
    places = places.flat_map(place => @moves(earlier, place).map(move => move.next))
  }

  @references_for(offset, places, pulses.durations[start + offset])
}

// The search stops at any low that could be a gap, since the next frame may have another clock.
fn Code.first_sharp_offset(self, pulses: Pulses, start: Size) -> Size? {
  for offset in 0..min(searched_pulses, pulses.durations.size - start) {
    if offset % 2 == 1 and @is_gap(pulses.span(start + offset).longest) { break }
    if pulses.is_sharp(start + offset) { return offset }
  }

  none
}

// Returns the ways in which a frame's first pulse could set the clock, if no sharp one does.
fn Code.blurred_references(self, pulses: Pulses, start: Size) -> List<Reference> {
  require start < pulses.durations.size

  // It's tried as merged, and with its edges at their limits.
  (merged, span) = (pulses.durations[start], pulses.span(start))
  var durations: List<u32> = [merged]
  for from in [pulses.edge(start).earliest, pulses.edge(start).latest] {
    for to in [pulses.edge(start + 1).earliest, pulses.edge(start + 1).latest] {
      durations.push_unique(duration_in(span, to - from + merged))
    }
  }

  var references = durations.flat_map(each => @references_for(0, [@starting_place()], each))

  // The sender's clock can be far from all of those, so it's tried in between as well.
  for move in @moves(0, @starting_place()) {
    for duration in @margins.steps_across(move.width, span) {
      // Each clock that's tried can find the frame ambiguous, so none is tried without need.
      if @margins.own_clock_covers(move.width, duration) { continue }
      references.push_unique(Reference { width: move.width, duration })
    }
  }

  references
}

// Returns true if glitches leave a frame more clocks than can be tried. With no tolerance, each
// duration that its first pulse could have is a clock of its own.
fn Code.is_clock_open(self, pulses: Pulses, start: Size) -> Bool {
  require start < pulses.durations.size
  claim if result { not pulses.is_sharp(start) }

  @margins.tolerance == 0
    and @margins.drift > 0
    and @first_sharp_offset(pulses, start) is none
    and @moves(0, @starting_place()).any(move => {
      @margins.light_jitter_window(move.width).overlaps(pulses.span(start))
    })
}

// Returns each way in which a frame's pulse at this offset could set the clock.
fn Code.references_for(self, offset: Size, places: [Place], duration: u32) -> List<Reference> {
  spec is_first = offset == 0 and places == [@starting_place()]
  claim if is_first { @names_the_pace(result, duration) }

  var references = List<Reference>()
  for done, place in places {
    invariant if is_first {
      @are_references_of(references, meanings[..3 * done], duration)
    }

    for tried, meaning in meanings {
      invariant if is_first { @are_references_of(references, meanings[..tried], duration) }

      move = @move(offset, place, meaning) else continue
      if @margins.widest_window(move.width).has(duration) {
        references.push_unique(Reference { width: move.width, duration })
      }
    }
  }

  spec in_reach = references

  // If two widths are in reach, one that needs both drift and heavy jitter would be a guess.
  if references.size > 1 {
    references.retain(reference => @margins.light_jitter_window(reference.width).has(duration))
  }

  proof if is_first { one_reference_is_left(self, in_reach, references, duration) }
  references
}
