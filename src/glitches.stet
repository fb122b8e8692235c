// Merges a capture's brief glitches into the pulses around them.

import ./clock { Window }
import ./symbols { Level, level_at }

// A duration of up to `glitch` is a glitch. Several in a row are merged only if they add up to less
// than `shortest_pulse`, since any more could hide a real pulse or make one up. Such noise is left
// as it is, for the reader to refuse. A low of `shortest_gap` ends a frame.
pub data GlitchFilter { glitch: u32, shortest_pulse: u32, shortest_gap: Int }

type Shift = Int where -(1 << 32) <= it <= 1 << 32

// Where an edge may really be, measured from where the filter put it. Glitches on an edge blur it,
// since nothing in them shows which was the edge and which was noise.
pub data Blur { earliest: Shift = 0, latest: Shift = 0 } where earliest <= latest

pub spec fn Blur.has(self, shift: Int) -> Bool { @earliest <= shift <= @latest }

// Returns how long a pulse may be, if it runs from this edge to `end` and was merged as `duration`.
pub fn Blur.span_to(self, end: Blur, duration: u32) -> Window {
  Window {
    shortest: Int(duration) + end.earliest - @latest,
    longest: Int(duration) + end.latest - @earliest,
  }
}

// Returns the part of this edge at which a pulse from `start` would last as long as `wanted`, or
// else the point that comes nearest.
pub fn Blur.narrowed(self, start: Blur, duration: u32, wanted: Window) -> Blur {
  earliest = (start.earliest + wanted.shortest - duration).clamp(@earliest, @latest)
  Blur { earliest, latest: (start.latest + wanted.longest - duration).clamp(earliest, @latest) }
}

// A capture without its glitches, and without any quiet before its first high.
pub type Pulses {
  pub readonly durations: List<u32>,

  // Where each pulse begins in the capture.
  indexes: List<Size>,
  capture_size: Size,

  // The edge at which each pulse begins, up to the last one that's blurred.
  blurs: List<Blur> = [],
} where indexes.size == durations.size
  claim every blur in @blurs { blur.earliest <= 0 <= blur.latest }

pub fn GlitchFilter.apply(self, capture: [u32]) -> Pulses {
  // A capture with no glitches is left as it is.
  claim if every duration in capture { duration > @glitch } {
    result.durations == capture
      and result.has_no_blur()
      and every at in 0..capture.size + 1 { result.index_of(at) == at }
  }

  if not capture.has(0) { return @merge(capture) }

  // A 0 is no time at all, so its neighbors are one duration before glitches are judged.
  var joined = Pulses { durations: [], indexes: [], capture_size: capture.size }
  for index, duration in capture { joined.add(level_at(index), duration, index) }

  var pulses = @merge(joined.durations)
  for edit index in pulses.indexes { index = joined.index_of(index) }
  pulses.capture_size = capture.size
  pulses
}

// Merges the glitches of a capture that has no zeros.
fn GlitchFilter.merge(self, capture: [u32]) -> Pulses {
  // A low at either end went on for longer than was recorded, so it's never a glitch.
  last = capture.size - 1
  ends_low = last > 0 and level_at(last) is :low
  measured = capture[..if ends_low { last } else { last + 1 }]

  var pulses = Pulses { durations: [], indexes: [], capture_size: capture.size }
  var at = 0
  while at < measured.size {
    invariant if every duration in capture { duration > @glitch } {
      pulses.durations == capture[..at]
        and pulses.has_no_blur()
        and every position in 0..at { pulses.indexes[position] == position }
    }

    rest = measured[at..]
    burst = rest[..rest.find_where(duration => duration > @glitch) else rest.size]
    if not burst.is_empty() and burst.sum(duration => i128(duration)) < @shortest_pulse {
      pulses.add_burst(burst, at)
      at += burst.size
    } else {
      end = at + max(burst.size, 1)
      for index in at..end { pulses.add(level_at(index), capture[index], index) }
      at = end
    }
  }

  if ends_low { pulses.add(:low, capture[last], last) } else { pulses.end_in_quiet(@shortest_gap) }

  pulses
}

// A duration, with any that zeros have joined to it, and where it begins in the signal.
data Stretch { duration: u32, index: Size }

// Merges glitches as `apply` does, in a signal that's still arriving. Only the last of its pulses
// can still change. Their capture is the part of the signal that has been merged, so no pulse
// that's yet to come begins inside it.
pub type LiveFilter {
  filter: GlitchFilter,
  pub readonly pulses: Pulses,

  // This is left out of the pulses for as long as it could be a glitch.
  latest: Stretch? = none,

  // The glitches in a row before that, and their total. Once they're noise, they aren't held here.
  burst: List<Stretch> = [],
  burst_total: u32 = 0,
}
  claim @burst.sum(glitch => glitch.duration) <= @burst_total

pub fn LiveFilter.new(filter: GlitchFilter) -> LiveFilter {
  LiveFilter { filter, pulses: Pulses { durations: [], indexes: [], capture_size: 0 } }
}

// Adds time to the signal, at the level that this index has.
pub fn LiveFilter.add(edit self, duration: u32, index: Size) {
  if duration == 0 or (@latest is none and level_at(index) is :low) { return }

  var before = @latest else Stretch { duration: 0, index }
  if level_at(before.index) != level_at(index) {
    if before.duration <= @filter.glitch { @add_glitch(before) }
    before = Stretch { duration: 0, index }
  }

  joined = Stretch { ..before, duration: before.duration.saturating_add(duration) }
  @latest = joined
  if joined.duration <= @filter.glitch { return }

  @end_burst()
  @pulses.add_stretch(
    if before.duration <= @filter.glitch { joined } else { Stretch { duration, index } }
  )
  @pulses.capture_size = index + 1
}

// Reads the end of a signal of this size as a capture's.
pub fn LiveFilter.finish(edit self, size: Size) {
  if @latest is some(last) {
    is_held = last.duration <= @filter.glitch
    if level_at(last.index) is :low {
      @end_burst()
      if is_held { @pulses.add_stretch(last) }
    } else {
      if is_held { @add_glitch(last) }
      @end_burst()
      @pulses.end_in_quiet(@filter.shortest_gap)
    }
  }

  @pulses.capture_size = size
}

// Drops the first pulses, so that the positions of the rest go down by `count`.
pub fn LiveFilter.forget(edit self, count: Size) {
  require count % 2 == 0, count < @pulses.durations.size

  // These are new lists, so that a long frame's memory is given back.
  @pulses = Pulses {
    durations: copy @pulses.durations[count..],
    indexes: copy @pulses.indexes[count..],
    capture_size: @pulses.capture_size,
    blurs: copy @pulses.blurs[min(count, @pulses.blurs.size)..],
  }
}

fn LiveFilter.add_glitch(edit self, glitch: Stretch) {
  @burst.push(glitch)
  @burst_total = @burst_total.saturating_add(glitch.duration)
  if @burst_total < @filter.shortest_pulse { return }

  for noise in @burst { @pulses.add_stretch(noise) }
  @pulses.capture_size = glitch.index + 1
  @burst.clear()
}

fn LiveFilter.end_burst(edit self) {
  if @burst.first() is some(first) {
    @pulses.add_burst(@burst.map(glitch => glitch.duration), first.index)
    @burst.clear()
  }

  @burst_total = 0
}

// Returns where a pulse begins in the capture. Past the last pulse, that's the capture's size.
pub fn Pulses.index_of(self, position: Int) -> Size {
  require position >= 0

  if position < @indexes.size { @indexes[position] } else { @capture_size }
}

// Returns the edge at which a pulse begins, and the one before it ends.
pub fn Pulses.edge(self, position: Int) -> Blur {
  claim result.earliest <= 0 <= result.latest

  @blurs.get(position) else Blur {}
}

// Returns how long a pulse may really be.
pub fn Pulses.span(self, position: Int) -> Window {
  require 0 <= position < @durations.size

  @edge(position).span_to(@edge(position + 1), @durations[position])
}

// Returns true if neither of a pulse's edges is blurred.
pub fn Pulses.is_sharp(self, position: Size) -> Bool {
  position >= @blurs.size or (@edge(position) == Blur {} and @edge(position + 1) == Blur {})
}

pub fn Pulses.are_sharp(self, start: Size, count: Size) -> Bool {
  claim result
    == every position in start..min(start + count, @durations.size) { @is_sharp(position) }

  for position in start..min(start + count, @durations.size) {
    if not @is_sharp(position) { return false }
  }

  true
}

pub spec fn Pulses.has_no_blur(self) -> Bool { @blurs.is_empty() }

// Returns how many pulses begin before this index in the capture.
pub fn Pulses.count_before(self, index: Size) -> Size {
  @indexes.partition_point(start => start < index)
}

// A burst inside a pulse becomes part of it. A burst on the edge between two pulses is shared out
// by level, and the edge may really be anywhere in it.
fn Pulses.add_burst(edit self, burst: [u32], start: Size) {
  proved require burst.sum() <= 1 << 32

  before = level_at(start).other()
  if burst.size % 2 == 1 {
    for duration in burst { @add(before, duration, start) }
    return
  }

  var blur = Blur {}
  for offset, duration in burst {
    invariant blur.latest - blur.earliest == burst[..offset].sum()

    if offset % 2 == 1 {
      @add(before, duration, start)
      blur.earliest -= duration
    } else {
      blur.latest += duration
    }
  }

  @blurs.grow_to(@durations.size + 1, Blur {})
  @blurs[@durations.size] = blur
  for offset in 0..burst.size by 2 { @add(before.other(), burst[offset], start) }
}

// A capture that ends on a high is followed by quiet. If that high was merged into a low, the low
// is just the start of the quiet, and mustn't be taken for one that was cut off.
fn Pulses.end_in_quiet(edit self, shortest_gap: Int) {
  last = @durations.size - 1
  if last > 0 and level_at(last) is :low and @span(last).shortest < shortest_gap {
    @durations.truncate(last)
    @indexes.truncate(last)
  }
}

fn Pulses.add_stretch(edit self, stretch: Stretch) {
  @add(level_at(stretch.index), stretch.duration, stretch.index)
}

fn Pulses.add(edit self, level: Level, duration: u32, index: Size) {
  if duration == 0 { return }
  if level == level_at(@durations.size) {
    @durations.push(duration)
    @indexes.push(index)
  } else if edit @durations.last() is some(last) {
    // No window reaches a u32's limit, and any gap is met by it, so more would read the same.
    last = last.saturating_add(duration)
  }
}
