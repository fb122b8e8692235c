// Lists the clocks that a frame could have begun at.

part of pulses

// A pulse, and the width that it's taken to have, which together give a clock.
data Reference { width: u32, duration: u32 } where width > 0

// A clock to read a frame by.
type Timing =
  // These follow the sender, starting from the code's widths or from the clock of one pulse.
  | from_widths
  | from_pulse(Reference)

  // This stays at the code's widths, since heavy jitter can lead the others astray.
  | fixed

// Returns the clocks to try besides `:from_widths`. With no drift, that one is already fixed.
fn Code.other_timings(self, pulses: Pulses, start: Size) -> List<Timing> {
  require start < pulses.durations.size

  var timings = @references(pulses, start).map(reference => Timing.from_pulse(reference))

  // This comes last, so that a frame reports the sender's clock if another one can follow it.
  if @margins.drift > 0 { timings.push(:fixed) }
  timings
}

// Returns each way in which a frame's first pulses could set the clock.
fn Code.references(self, pulses: Pulses, start: Size) -> List<Reference> {
  require start < pulses.durations.size
  claim if pulses.is_sharp(start) { @names_the_pace(result, pulses.durations[start]) }

  if not pulses.is_sharp(start) { return @blurred_references(pulses, start) }
  @references_for(0, [@starting_place()], pulses.durations[start])
}

// Returns each way in which a frame's pulse at this offset could set the clock.
fn Code.references_for(self, offset: Size, places: [Place], duration: u32) -> List<Reference> {
  spec is_first = offset == 0 and places == [@starting_place()]
  claim if is_first { @names_the_pace(result, duration) }

  var references = List<Reference>()
  for done, place in places {
    invariant if is_first {
      @are_references_of(references, meanings[..3 * done], duration)
    }

    for tried, meaning in meanings {
      invariant if is_first { @are_references_of(references, meanings[..tried], duration) }

      move = @move(offset, place, meaning) else continue
      if @margins.widest_window(move.width).has(duration) {
        references.push_unique(Reference { width: move.width, duration })
      }
    }
  }

  spec in_reach = references

  // If two widths are in reach, one that needs both drift and heavy jitter would be a guess.
  if references.size > 1 {
    references.retain(reference => @margins.light_jitter_window(reference.width).has(duration))
  }

  proof if is_first { one_reference_is_left(self, in_reach, references, duration) }
  references
}
