// Lists the clocks that a frame could have begun at, and says which of them count for what.

part of pulses

// A pulse, and the width that it's taken to have, which together give a clock.
data Reference { width: u32, duration: u32 } where width > 0

// A clock to read a frame by.
type Timing =
  // These follow the sender, starting from the code's widths or from the clock of one pulse.
  | from_widths
  | from_pulse(Reference)

  // This stays at the code's widths, since heavy jitter can lead the others astray.
  | fixed

// What clocks are tried for. Each purpose tries `:from_widths`, which often settles it, and then
// those of `other_timings` that count for it.
type Purpose = reading_frame | finding_lead_in | waiting

// Returns true if what's read at this clock counts for this purpose.
inline fn Code.counts_for(
  self,
  purpose: Purpose,
  pulses: Pulses,
  start: Size,
  timing: Timing,
) -> Bool {
  proved require start < pulses.durations.size

  match purpose {
    // A pulse of just its width would start a frame at the code's own clock a second time.
    :reading_frame =>
      not timing.is_own_clock_again() and not @guesses_first_pulse(pulses, start, timing)

    // That clock does count here. It gives the first pulse another weight than `:from_widths` does,
    // so now and then it alone reads a lead-in, whose frame then gets a fault.
    :finding_lead_in => not @guesses_first_pulse(pulses, start, timing)

    // A listener has to wait for all that either of those could look at, so it leaves none out.
    :waiting => true
  }
}

fn Timing.is_own_clock_again(self) -> Bool {
  self is :from_pulse(reference) and reference.duration == reference.width
}

// Returns the clocks to try besides `:from_widths`. With no drift, that one is already fixed.
fn Code.other_timings(self, pulses: Pulses, start: Size) -> List<Timing> {
  require start < pulses.durations.size

  var timings = @references(pulses, start).map(reference => Timing.from_pulse(reference))

  // This comes last, so that a frame reports the sender's clock if another one can follow it.
  if @margins.drift > 0 { timings.push(:fixed) }
  timings
}

// Returns each way in which a frame's first pulses could set the clock.
fn Code.references(self, pulses: Pulses, start: Size) -> List<Reference> {
  require start < pulses.durations.size
  claim if pulses.is_sharp(start) { @names_the_pace(result, pulses.durations[start]) }

  if not pulses.is_sharp(start) { return @blurred_references(pulses, start) }
  @references_for(0, [@starting_place()], pulses.durations[start])
}

// Returns each way in which a frame's pulse at this offset could set the clock.
fn Code.references_for(self, offset: Size, places: [Place], duration: u32) -> List<Reference> {
  spec is_first = offset == 0 and places == [@starting_place()]
  claim if is_first { @names_the_pace(result, duration) }

  var references = List<Reference>()
  for done, place in places {
    invariant if is_first {
      @are_references_of(references, meanings[..3 * done], duration)
    }

    for tried, meaning in meanings {
      invariant if is_first { @are_references_of(references, meanings[..tried], duration) }

      move = @move(offset, place, meaning) else continue
      if @margins.widest_window(move.width).has(duration) {
        references.push_unique(Reference { width: move.width, duration })
      }
    }
  }

  spec in_reach = references

  // If two widths are in reach, one that needs both drift and heavy jitter would be a guess.
  if references.size > 1 {
    references.retain(reference => @margins.light_jitter_window(reference.width).has(duration))
  }

  proof if is_first { one_reference_is_left(self, in_reach, references, duration) }
  references
}
