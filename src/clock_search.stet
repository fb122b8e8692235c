// Searches for the clock of a frame whose first pulse is blurred by glitches.

part of pulses

// How many of a frame's pulses are searched for a sharp one. Two glitches blur four at most.
const searched_pulses = 5

// The search stops at any low that could be a gap, since the next frame may have another clock.
fn Code.first_sharp_offset(self, pulses: Pulses, start: Size) -> Size? {
  for offset in 0..min(searched_pulses, pulses.durations.size - start) {
    if offset % 2 == 1 and @is_gap(pulses.span(start + offset).longest) { break }
    if pulses.is_sharp(start + offset) { return offset }
  }

  none
}

// Returns the ways in which a frame's first pulse could set the clock, if no sharp one does.
fn Code.blurred_references(self, pulses: Pulses, start: Size) -> List<Reference> {
  require start < pulses.durations.size

  // It's tried as merged, and with its edges at their limits.
  (merged, span) = (pulses.durations[start], pulses.span(start))
  var durations: List<u32> = [merged]
  for from in [pulses.edge(start).earliest, pulses.edge(start).latest] {
    for to in [pulses.edge(start + 1).earliest, pulses.edge(start + 1).latest] {
      durations.push_unique(duration_in(span, to - from + merged))
    }
  }

  var references = durations.flat_map(each => @references_for(0, [@starting_place()], each))

  // The sender's clock can be far from all of those, so it's tried in between as well.
  for move in @moves(0, @starting_place()) {
    for duration in @margins.steps_across(move.width, span) {
      // Each clock that's tried can find the frame ambiguous, so none is tried without need.
      if @margins.own_clock_covers(move.width, duration) { continue }
      references.push_unique(Reference { width: move.width, duration })
    }
  }

  references
}

// Returns true if glitches leave a frame more clocks than can be tried. With no tolerance, each
// duration that its first pulse could have is a clock of its own.
fn Code.is_clock_open(self, pulses: Pulses, start: Size) -> Bool {
  require start < pulses.durations.size
  claim if result { not pulses.is_sharp(start) }

  @margins.tolerance == 0
    and @margins.drift > 0
    and @first_sharp_offset(pulses, start) is none
    and @moves(0, @starting_place()).any(move => {
      @margins.light_jitter_window(move.width).overlaps(pulses.span(start))
    })
}
