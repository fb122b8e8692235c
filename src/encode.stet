// Turns bits into durations.

part of pulses

// The code has no frame with this many bits.
pub data WrongBitCount { count: Size }

WrongBitCount is Shown {
  fn text(self) -> Text { "the code has no frame of {@count.with_noun("bit", "bits")}" }
}

// Returns the durations of one frame. The last is a low, so frames can be joined with `+`. It's the
// rest of the code's period, or the code's gap if there's no period or too little of it is left.
pub fn Code.encode(self, bits: [Bool]) -> List<u32> fails WrongBitCount {
  claim fails == not @allows_bit_count(bits.size)
  claim if succeeds {
    result.size == @waveform(bits).size and @is_clean_at(result, 0, bits)
  }

  // A frame that fits in the period lasts just that long, and any other ends with the code's gap.
  claim if succeeds {
    if @period is some(period) and @is_safe_gap(period - result[..result.size - 1].sum()) {
      result.sum() == period
    } else {
      result.last() == @gap
    }
  }

  // Whatever the period, no jitter within tolerance keeps the last low from ending the frame.
  claim if succeeds {
    every heard: u32 {
      if @margins.is_in_tolerance(result[result.size - 1], heard) { @is_gap(heard) }
    }
  }

  claim if succeeds { @has_no_glitch(result) }
  claim never panics
  claim terminates

  if not @allows_bit_count(bits.size) { fail WrongBitCount { count: bits.size } }

  var durations = @opening.map(width => u32(width))
  for done, bit in bits {
    invariant durations.map(duration => Int(duration)) == @written(bits[..done])

    symbol = @alphabet.symbol(bit)
    if level_at(durations.size) == symbol.level {
      durations.push(u32(symbol.first))
    } else {
      durations[durations.size - 1] += u32(symbol.first)
    }

    durations.push(u32(symbol.second))
  }

  // If the bits end on a low, it's the start of the gap.
  if level_at(durations.size) == :high { _ = durations.pop() }
  durations.push(@low_after(durations))
  durations
}

// Returns the low that ends a frame of these durations.
fn Code.low_after(self, durations: [u32]) -> u32 {
  claim if @period is some(whole) and @is_safe_gap(whole - durations.sum()) {
    durations.sum() + result == whole
  } else {
    result == @gap
  }

  period = @period else return @gap
  rest = u32.of(period - durations.sum(duration => i128(duration))) else return @gap

  // A low that might not be read as a gap would lose the frame, which is worse than a late beat.
  if @is_gap(@margins.shortest_promised(rest)) { rest } else { @gap }
}
