// A plain model of what a receiver reports of a whole capture. It decodes the capture under each
// code alone, and works out for itself where each frame's gap begins and whether it's clean.

import pulses { Code, Description, Frame, Report, Source }
import ./mixing { Heard }
import ./model

// A pulse once glitches are merged. `time` leaves out the glitches on its edges.
pub data Pulse { index: Size, time: Int, begins_blurred: Bool = false }

// Returns the shortest low that's a gap.
pub fn least_gap(description: Description) -> Int {
  gap = Code(description).encode(List.filled(description.bit_counts.first() else 1, true)).last()
  model.least_for(description, gap else panic("a frame ends with its gap"))
}

// Adds time to the last pulse if that has this index's level, and otherwise begins a pulse.
fn add(edit pulses: List<Pulse>, index: Size, time: Int) {
  if index % 2 == pulses.size % 2 {
    pulses.push(Pulse { index, time })
  } else if edit pulses.last() is some(last) {
    last.time += time
  }
}

pub fn pulses_of(description: Description, capture: [u32]) -> List<Pulse> {
  var joined = List<Pulse>()
  for index, duration in capture {
    if duration > 0 { add(edit joined, index, duration) }
  }

  shortest = model.shortest_pulse(description)
  last_low = if joined.size % 2 == 0 { joined.pop() } else { none }
  var merged = List<Pulse>()
  for run in joined.chunks_by(each => each.time <= shortest / 3) {
    total = run.sum(each => each.time)
    if total >= shortest or run[0].time > shortest / 3 {
      for each in run { add(edit merged, each.index, each.time) }
    } else if run.size % 2 == 0 {
      merged.push(Pulse { index: run[0].index, time: 0, begins_blurred: true })
    } else if edit merged.last() is some(last) {
      last.time += total
    }
  }

  if last_low is some(low) {
    add(edit merged, low.index, low.time)
  } else if merged.size % 2 == 0
      and merged.last() is some(low)
      and low.time < least_gap(description) {
    // This low is only the start of the quiet after the capture.
    merged[merged.size - 1].index = capture.size
  }

  merged
}

fn heard_under(description: Description, code_index: Size, capture: [u32]) -> List<Heard> {
  source = Source { code_index, name: description.name }
  merged = pulses_of(description, capture)
  Code(description).decode(capture).map(reading => {
    :frame(frame) = reading else return Heard { source, reading, is_clean: false }
    first = merged.find_where(pulse => pulse.index == frame.start) else panic("no pulse is there")
    widths = model.waveform(description, frame.bits)
    with_gap = merged[first..].first_items(widths.size + 1)
    Heard {
      source,
      reading: :frame(Frame { ..frame, end: with_gap.get(widths.size)?.index else capture.size }),
      is_clean: with_gap[..widths.size].map(pulse => pulse.time) == widths
        and not with_gap.any(pulse => pulse.begins_blurred),
    }
  })
}

pub fn reports_of(descriptions: [Description], capture: [u32]) -> List<Report> {
  var heard = List<Heard>()
  for index, description in descriptions { heard.append(heard_under(description, index, capture)) }
  mixing.weigh(heard)
}
