// A plain model of how different codes' readings are weighed, which compares every pair.

import pulses { Fault, Reading, Report, Source }

// A reading under one code alone.
pub data Heard { source: Source, reading: Reading, is_clean: Bool }

pub fn start_of(reading: Reading) -> Size {
  match reading {
    :frame(frame) => frame.start
    :fault(fault) => fault.start
  }
}

fn Heard.start(self) -> Size { start_of(@reading) }

fn Heard.last(self) -> Int {
  match @reading {
    :frame(frame) => frame.end - 1
    :fault(fault) => fault.index
  }
}

fn Heard.is_frame(self) -> Bool {
  @reading is :frame(_) or @reading is :fault(Fault { reason: :ambiguous, .. })
}

fn Heard.has(self, position: Int) -> Bool { @start() <= position <= @last() }

fn Heard.overlaps(self, other: Heard) -> Bool {
  @source != other.source and (@has(other.start()) or other.has(@start()))
}

fn Heard.outranks(self, other: Heard) -> Bool {
  if (@start(), @last()) == (other.start(), other.last()) {
    return @source.code_index < other.source.code_index
  }

  @source != other.source and @start() <= other.start() and @last() >= other.last()
}

pub fn weigh(heard: [Heard]) -> List<Report> {
  frames = heard.filter(each => each.is_frame())
  outside = heard.filter(fault => {
    not fault.is_frame()
      and not frames.any(frame => frame.source != fault.source and frame.has(fault.start()))
  })

  faults = outside.filter(fault => not outside.any(other => other.outranks(fault)))
  kept = frames.filter(frame => {
    frame.is_clean or not frames.any(other => other.is_clean and other.overlaps(frame))
  })

  var reports = faults.map(fault => Report { reading: fault.reading, sources: [fault.source] })
  for frame in kept { reports.push_unique(report_for(frame, kept)) }
  reports.sorted_by(report => start_of(report.reading))
}

fn report_for(frame: Heard, frames: [Heard]) -> Report {
  var linked: List<Heard> = [frame]
  while frames.first_where(each => not linked.has(each) and linked.any(one => one.overlaps(each)))
      is some(next) {
    linked.push(next)
  }

  if linked.size == 1 {
    return Report { reading: frame.reading, sources: [frame.source] }
  }

  start = linked.map(each => each.start()).min() else panic("a frame is linked to itself")
  var sources = linked.map(each => each.source).sorted_by(source => source.code_index)
  sources.dedup()
  fault = Fault { reason: :ambiguous, start, index: start, bits_so_far: [], deviation: 0.0 }
  Report { reading: :fault(fault), sources }
}
