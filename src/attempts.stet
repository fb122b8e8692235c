// Finds a frame's clock, by reading the frame from each clock that it could have begun at.

part of pulses

// A pulse, and the width that it's taken to have, which together give a clock.
data Reference { width: u32, duration: u32 } where width > 0

// A reader that has stopped, and why, if it didn't read a frame.
data Attempt { reader: Reader, failure: Reason? }

// Reads the frame at `start`. If no clock reads it, the fault is that of the one that got furthest.
fn Code.read_at(self, pulses: [u32], start: Size) -> Attempt {
  proved require start < pulses.size

  // Clean pulses mean what they say, even if other bits would give them at another clock.
  var best = @attempt(pulses, start, none)
  if best.failure is none and best.reader.is_clean { return best }

  references = @references(pulses, start)
  if best.failure is none and references.size <= 1 { return best }

  for reference in references {
    if reference.duration == reference.width { continue }
    other = @attempt(pulses, start, reference)
    if best.failure is not none {
      if other.failure is none or other.reader.at > best.reader.at { best = other }
    } else if other.failure is none and other.reader.bits != best.reader.bits {
      return Attempt { reader: Reader(self, start), failure: :ambiguous }
    }
  }

  best
}

// Reads a frame from the clock of a reference, or else from the code's own.
fn Code.attempt(self, pulses: [u32], start: Size, reference: Reference?) -> Attempt {
  proved require start < pulses.size

  var reader = Reader(self, start, reference)
  failure = reader.read_frame(self, pulses)
  Attempt { reader, failure }
}

// Returns each way in which a frame's first pulse could set the clock.
fn Code.references(self, pulses: [u32], start: Size) -> List<Reference> {
  require start < pulses.size

  duration = pulses[start]
  var moves = Reader(self, start).moves(self)
  moves.retain(move => @margins.widest_window(move.width).has(duration))

  // If two widths are in reach, one that needs both drift and heavy jitter would be a guess.
  if moves.size > 1 {
    moves.retain(move => @margins.steady_window(move.width).has(duration))
  }

  moves.map(move => Reference { width: move.width, duration })
}
