// Judges a frame's first pulse, which can't be judged by a clock that it set itself.

part of pulses

// Returns true if this timing would accept a first pulse that's out of tolerance, both at the
// code's own clock and at the one that the next pulses keep. A clock that the pulse set proves
// nothing.
fn Code.guesses_first_pulse(self, pulses: Pulses, start: Size, timing: Timing) -> Bool {
  proved require start < pulses.durations.size
  claim every sent: List<Bool> {
    every pace: Int {
      if @is_plainly_steady_at(pulses, start, sent, pace) and @finds_pace(timing, pace) {
        not result
      }
    }
  }

  claim if result { timing is :from_pulse(_) }

  if timing is not :from_pulse(_) { return false }

  var reader = Reader(self, pulses, start, timing)
  proof steady_frame_goes_on(reader, self, pulses)
  if reader.read_pulse(self, pulses) is not none { return false }

  (width, span) = (reader.last_width, pulses.span(start))
  if Margins { ..@margins, drift: 0 }.widest_window(width).overlaps(span) { return false }

  var widths = 0, time = 0
  for offset in 1..searched_pulses {
    invariant reader.has_read(self, pulses)
      and reader.start == start
      and reader.at == start + offset
    invariant 0 <= widths <= offset * (1 << 32) and 0 <= time <= offset * (1 << 32)
    invariant every sent: List<Bool> {
      every pace: Int {
        if @is_plainly_steady_at(pulses, start, sent, pace) and @finds_pace(timing, pace) {
          reader.is_reading(self, pulses, sent, pace)
            and span.shortest * 100 == width * pace
            and span.longest == span.shortest
            and time * 100 == widths * pace
        }
      }
    }

    proof steady_frame_goes_on(reader, self, pulses)
    if reader.is_at_end_of_frame(self, pulses) { break }
    if reader.read_pulse(self, pulses) is some(failure) {
      // The first two pulses disagree, and the second is believed if it could be a real low.
      if offset == 1 and failure is :no_lead_in(_) | :out_of_tolerance(_) {
        return @could_be_low_in_frame(pulses.span(reader.at))
      }

      break
    }

    widths += reader.last_width
    time += pulses.durations[start + offset]
  }

  leeway = pulses.edge(start + 1).span_to(pulses.edge(reader.at), 0)
  lasted = Window { shortest: time + leeway.shortest, longest: time + leeway.longest }
  widths > 0 and not @margins.agrees_with(Run { width: widths, time: lasted }, width, span)
}
