// Finds the frames in a capture.

part of pulses

// Returns the capture's frames, and a fault for each one that couldn't be read, in order. The line
// is taken to be quiet before the capture.
pub fn Code.decode(self, capture: [u32]) -> List<Reading> {
  var readings = List<Reading>(), start = 0
  while start < capture.size {
    var reader = Reader(self, start)
    if reader.read_frame(self, capture) is some(reason) {
      readings.push(:fault(Fault { reason, start, index: reader.at, bits_so_far: reader.bits }))
      start = @next_start(capture, reader.at)
    } else {
      end = min(reader.at + 1, capture.size)
      readings.push(:frame(Frame { bits: reader.bits, start, end }))
      start = end
    }
  }

  readings
}

// Returns where to pick up after a frame that broke at `broken`, which is after the next gap.
fn Code.next_start(self, pulses: [u32], broken: Size) -> Size {
  for at in broken + 1..pulses.size {
    if level_at(at) is :high and @is_gap(pulses[at - 1]) { return at }
  }

  pulses.size
}
