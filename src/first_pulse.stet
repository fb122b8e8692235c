// Judges a frame's first pulse, which can't be judged by a clock that it set itself.

part of pulses

// How many pulses after the first give the clock that judges it. Four have as many highs as lows,
// so they keep time even if highs are lengthened.
const judging_pulses = 4

// What the pulses after a frame's first say of its clock.
type Evidence =
  // At least one was read, and together they keep this time.
  | run(Run)

  // The second pulse doesn't fit the first one's clock, so either could be the bad one.
  | second_is_misfit

  // There's no second pulse, or it can't be read for a reason that says nothing of the clock.
  | nothing

// Returns true if this timing would accept a first pulse that's out of tolerance, both at the
// code's own clock and at the one that the next pulses keep.
fn Code.guesses_first_pulse(self, pulses: Pulses, start: Size, timing: Timing) -> Bool {
  proved require start < pulses.durations.size
  claim every sent: List<Bool> {
    every pace: Int {
      if @is_plainly_steady_at(pulses, start, sent, pace) and @finds_pace(timing, pace) {
        not result
      }
    }
  }

  claim if result { timing is :from_pulse(_) }

  if timing is not :from_pulse(_) { return false }

  var reader = Reader(self, pulses, start, timing)
  proof steady_frame_goes_on(reader, self, pulses)
  if reader.read_pulse(self, pulses) is not none { return false }

  (width, span) = (reader.last_width, pulses.span(start))
  if Margins { ..@margins, drift: 0 }.widest_window(width).overlaps(span) { return false }

  prove every sent: List<Bool> {
    every pace: Int {
      if @is_plainly_steady_at(pulses, start, sent, pace) and @finds_pace(timing, pace) {
        reader.is_reading(self, pulses, sent, pace) and span.is_at_pace(width, pace)
      }
    }
  }

  match reader.read_evidence(self, pulses) {
    :run(run) => not @margins.agrees_with(run, width, span)

    // The second pulse is believed if it could be a real low.
    :second_is_misfit => @could_be_low_in_frame(pulses.span(start + 1))
    :nothing => false
  }
}

// Reads on from a frame's first pulse, through those that judge it or until the frame stops.
fn Reader.read_evidence(edit self, code: Code, pulses: Pulses) -> Evidence {
  proved require @has_read(code, pulses) and @at == @start + 1
  claim if result is :second_is_misfit { old @at < pulses.durations.size }

  // A steady frame's pulses keep just its pace.
  claim every sent: List<Bool> {
    every pace: Int {
      if (old self).is_reading(code, pulses, sent, pace) { result.keeps_to(pace) }
    }
  }

  second = @at
  var widths = 0, time = 0, failure: Failure? = none
  for count in 0..judging_pulses {
    invariant @has_read(code, pulses) and @at == second + count and failure is none
    invariant count <= widths <= count * (1 << 32) and 0 <= time <= count * (1 << 32)
    invariant every sent: List<Bool> {
      every pace: Int {
        if (old self).is_reading(code, pulses, sent, pace) {
          @is_reading(code, pulses, sent, pace) and time * 100 == widths * pace
        }
      }
    }

    proof steady_frame_goes_on(self, code, pulses)
    if @is_at_end_of_frame(code, pulses) { break }
    failure = @read_pulse(code, pulses)
    if failure is not none { break }

    widths += @last_width
    time += pulses.durations[second + count]
  }

  if @at == second {
    if failure is some(:no_lead_in(_) | :out_of_tolerance(_)) { return :second_is_misfit }
    return :nothing
  }

  // Blur between these pulses cancels out, so only their outer edges matter.
  leeway = pulses.edge(second).span_to(pulses.edge(@at), 0)
  lasted = Window { shortest: time + leeway.shortest, longest: time + leeway.longest }
  :run(Run { width: widths, time: lasted })
}
