// Merges a capture's brief glitches into the pulses around them.

import ./symbols { Level, level_at }

// A duration of up to `glitch` is a glitch. Several in a row are merged only if they add up to less
// than `shortest_pulse`, since any more could hide a real pulse or make one up. Such noise is left
// as it is, for the reader to refuse.
pub data GlitchFilter { glitch: u32, shortest_pulse: Int }

// A capture without its glitches, and without any quiet before its first high.
pub type Pulses {
  pub readonly durations: List<u32>,

  // Where each pulse begins in the capture.
  indexes: List<Size>,
  capture_size: Size,
} where indexes.size == durations.size

pub fn GlitchFilter.apply(self, capture: [u32]) -> Pulses {
  // A capture with no glitches is left as it is.
  claim if every duration in capture { duration > @glitch } {
    result.durations == capture and every at in 0..capture.size + 1 { result.index_of(at) == at }
  }

  var pulses = Pulses { durations: [], indexes: [], capture_size: capture.size }, at = 0
  while at < capture.size {
    invariant if every duration in capture { duration > @glitch } {
      pulses.durations == capture[..at]
        and every position in 0..at { pulses.indexes[position] == position }
    }

    rest = capture[at..]
    burst = rest[..rest.find_where(duration => duration > @glitch) else rest.size]
    if not burst.is_empty() and burst.sum(duration => i128(duration)) < @shortest_pulse {
      pulses.add_burst(burst, at)
      at += burst.size
    } else {
      end = at + max(burst.size, 1)
      for index in at..end { pulses.add(level_at(index), capture[index], index) }
      at = end
    }
  }

  pulses
}

// Returns where a pulse begins in the capture. Past the last pulse, that's the capture's size.
pub fn Pulses.index_of(self, position: Int) -> Size {
  require position >= 0

  if position < @indexes.size { @indexes[position] } else { @capture_size }
}

// Returns how many pulses begin before this index in the capture.
pub fn Pulses.count_before(self, index: Size) -> Size {
  @indexes.partition_point(start => start < index)
}

// A burst inside a pulse becomes part of it. A burst on the edge between two pulses is shared out
// by level, which moves the edge by no more than the time that the line was wrong.
fn Pulses.add_burst(edit self, burst: [u32], start: Size) {
  before = level_at(start).other()
  is_last = start + burst.size == @capture_size
  is_inside_pulse = burst.size % 2 == 1 and not is_last
  for offset, duration in burst {
    if is_inside_pulse or offset % 2 == 1 { @add(before, duration, start) }
  }

  // The quiet after the capture takes the other share of a burst at its end.
  if is_inside_pulse or is_last { return }
  for offset in 0..burst.size by 2 { @add(before.other(), burst[offset], start) }
}

fn Pulses.add(edit self, level: Level, duration: u32, index: Size) {
  if duration == 0 { return }
  if level == level_at(@durations.size) {
    @durations.push(duration)
    @indexes.push(index)
  } else if edit @durations.last() is some(last) {
    // No window reaches a u32's limit, and any gap is met by it, so more would read the same.
    last = last.saturating_add(duration)
  }
}
