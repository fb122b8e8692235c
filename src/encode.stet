// Turns bits into durations.

part of pulses

// The code has no frame with this many bits.
pub data WrongBitCount { count: Size }

WrongBitCount is Shown {
  fn text(self) -> Text { "the code has no frame of {@count.with_noun("bit", "bits")}" }
}

// Returns the durations of one frame. The last is the code's gap, so frames can be joined with `+`.
pub fn Code.encode(self, bits: [Bool]) -> List<u32> fails WrongBitCount {
  claim fails == not @allows_bit_count(bits.size)
  claim if succeeds {
    result.size == @waveform(bits).size and @is_clean_at(result, 0, bits)
  }

  claim if succeeds { @has_no_glitch(result) }
  claim never panics
  claim terminates

  if not @allows_bit_count(bits.size) { fail WrongBitCount { count: bits.size } }

  var durations = @opening.map(width => u32(width))
  for done, bit in bits {
    invariant durations.map(duration => Int(duration)) == @written(bits[..done])

    symbol = @alphabet.symbol(bit)
    if level_at(durations.size) == symbol.level {
      durations.push(u32(symbol.first))
    } else {
      durations[durations.size - 1] += u32(symbol.first)
    }

    durations.push(u32(symbol.second))
  }

  // If the bits end on a low, it's the start of the gap.
  if level_at(durations.size) == :high { _ = durations.pop() }
  durations.push(@gap)
  durations
}
