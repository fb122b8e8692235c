// Searches for the clock of a frame whose first pulse is blurred by glitches.

part of pulses

// How many of a frame's pulses are searched for a sharp one. Two glitches blur four at most.
const searched_pulses = 5

// Returns the clocks that the first sharp pulse could set. If none is near enough, it returns those
// that the first pulse could, wherever its edges are.
fn Code.blurred_references(self, pulses: Pulses, start: Size) -> List<Reference> {
  require start < pulses.durations.size

  if @first_sharp_offset(pulses, start) is some(offset) {
    return @references_for(offset, @places_at(offset), pulses.durations[start + offset])
  }

  var references = @references_at_limits(pulses, start)
  @add_references_across(pulses.span(start), edit references)
  references
}

// The search stops at any low that could be a gap, since the next frame may have another clock.
fn Code.first_sharp_offset(self, pulses: Pulses, start: Size) -> Size? {
  for offset in 0..min(searched_pulses, pulses.durations.size - start) {
    if offset % 2 == 1 and @is_gap(pulses.span(start + offset).longest) { break }
    if pulses.is_sharp(start + offset) { return offset }
  }

  none
}

// Returns every place that a reader could be at, this far into a frame.
fn Code.places_at(self, offset: Size) -> List<Place> {
  var places: List<Place> = [@starting_place()]
  for earlier in 0..offset {
    places = places.flat_map(place => @moves(earlier, place).map(move => move.next))
  }

  places
}

// Returns the clocks that a blurred pulse gives as merged, and with its edges at their limits.
fn Code.references_at_limits(self, pulses: Pulses, start: Size) -> List<Reference> {
  require start < pulses.durations.size

  (merged, span) = (pulses.durations[start], pulses.span(start))
  var durations: List<u32> = [merged]
  for from in [pulses.edge(start).earliest, pulses.edge(start).latest] {
    for to in [pulses.edge(start + 1).earliest, pulses.edge(start + 1).latest] {
      durations.push_unique(duration_in(span, to - from + merged))
    }
  }

  durations.flat_map(each => @references_for(0, [@starting_place()], each))
}

// Adds clocks in steps across a first pulse's span, since the sender's can be far from its limits.
fn Code.add_references_across(self, span: Window, edit references: List<Reference>) {
  for move in @moves(0, @starting_place()) {
    for duration in @margins.steps_across(move.width, span) {
      // Each clock that's tried can find the frame ambiguous, so none is tried without need.
      if @margins.own_clock_covers(move.width, duration) { continue }
      references.push_unique(Reference { width: move.width, duration })
    }
  }
}

// Returns true if glitches leave a frame more clocks than can be tried. With no tolerance, each
// duration that its first pulse could have is a clock of its own.
fn Code.is_clock_open(self, pulses: Pulses, start: Size) -> Bool {
  require start < pulses.durations.size
  claim if result { not pulses.is_sharp(start) }

  @margins.tolerance == 0
    and @margins.drift > 0
    and @first_sharp_offset(pulses, start) is none
    and @moves(0, @starting_place()).any(move => {
      @margins.light_jitter_window(move.width).overlaps(pulses.span(start))
    })
}
