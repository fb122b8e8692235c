// Listens to a live line under several codes.

part of pulses

// Reports frames as they happen, in order of their starts. Positions count from the signal's first
// duration, and a frame ends where its gap begins.
pub type Receiver {
  listeners: List<Listener>,
  arbiter: Arbiter,

  // How many durations have been given.
  size: Size = 0,

  // How long the low since the last high is by the durations given, and how long it counts as,
  // which is more if more was said. As in a capture, zeros join it and it stops at a u32's limit.
  low_given: u32 = 0,
  low_heard: u32 = 0,
}

pub fn Receiver.new(codes: [Code]) -> Receiver {
  Receiver {
    listeners: codes.map(code => Listener(code)),
    arbiter: Arbiter(codes.map(code => code.name)),
  }
}

// Adds durations to the signal, and returns the readings that they settle.
pub fn Receiver.feed(edit self, durations: [u32]) -> List<Report> {
  // No pulse is in two frames, whether they come from one call or from several.
  claim frames_are_apart(result, (old self).reported_to(), @reported_to())

  var reports = List<Report>()

  // Taking them one at a time means that it can't matter how the signal was cut.
  for duration in durations {
    if level_at(@size) is :low {
      @low_given = @low_given.saturating_add(duration)
      @hear_low(@low_given, edit reports)
    } else if duration > 0 {
      @low_given = 0
      @low_heard = 0
      @hear(duration, edit reports)
    }

    @size += 1
  }

  reports
}

// Says how long the line has been low since its last high, and returns the readings that this
// settles. The whole low is still to be fed, and counts as at least this long. While a high is due,
// this does nothing.
pub fn Receiver.low_for(edit self, duration: u32) -> List<Report> {
  claim frames_are_apart(result, (old self).reported_to(), @reported_to())

  var reports = List<Report>()
  if level_at(@size) is :low { @hear_low(duration, edit reports) }
  reports
}

// Reads the signal's end as a capture's, and returns the readings that are left. The receiver is
// then as new.
pub fn Receiver.finish(edit self) -> List<Report> {
  claim frames_are_apart(result, (old self).reported_to(), Size.largest())

  var reports = List<Report>()
  for index in 0..@listeners.size {
    @listeners[index].finish(@size, edit @arbiter.waiting[index])
  }

  @arbiter.settle(@size + 1, edit reports)
  self = Receiver(@listeners.map(listener => listener.code))
  reports
}

// Returns what a receiver reports of a whole capture.
pub fn receive(codes: [Code], capture: [u32]) -> List<Report> {
  claim frames_are_apart(result, 0, Size.largest())

  var receiver = Receiver(codes)
  reports = receiver.feed(capture)
  reports + receiver.finish()
}

spec fn Receiver.reported_to(self) -> Size { @arbiter.lineup.reported_to }

// Makes the low since the last high at least this long.
fn Receiver.hear_low(edit self, length: u32, edit reports: List<Report>) {
  claim @arbiter.lineup.continues(old @arbiter.lineup, old reports, reports)

  if length <= @low_heard { return }
  @hear(length - @low_heard, edit reports)
  @low_heard = length
}

// Adds time to the line, at the level that's due.
fn Receiver.hear(edit self, duration: u32, edit reports: List<Report>) {
  claim @arbiter.lineup.continues(old @arbiter.lineup, old reports, reports)

  var horizon = @size + 1
  for index in 0..@listeners.size {
    @listeners[index].hear(duration, @size, edit @arbiter.waiting[index])
    horizon = min(horizon, @listeners[index].horizon())
  }

  @arbiter.settle(horizon, edit reports)
}
