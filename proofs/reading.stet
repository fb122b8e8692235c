// Why a reader's bits are those that its pulses spell.

part of pulses

// Whether a reader that has read `offset` pulses as these bits is at this place.
spec fn Code.is_progress(self, bits: [Bool], offset: Size, place: Place) -> Bool {
  written = @written(bits)
  place.level == level_at(offset)
    and if @is_before_bits(offset) {
      bits.size == 0 and place.carried == @opening[offset]
    } else {
      is_clear(@alphabet, @margins, @gap, place)
        and (if place.carried > 0 and place.level is :high { @alphabet.can_start_at(:low) })
        and if place.carried == 0 {
          written.size == offset
        } else {
          written.size == offset + 1 and written[offset] == place.carried
        }
    }
}

spec fn with_bit(bits: [Bool], bit: Bool?) -> [Bool] {
  if bit is some(value) { bits + [value] } else { bits }
}

// A move adds its own width to what has been read, and changes nothing before it.
proof fn move_makes_progress(
  code: Code,
  bits: [Bool],
  offset: Size,
  place: Place,
  meaning: Bool?,
  move: Move,
) {
  require code.is_progress(bits, offset, place), offset < 1 << 55
  require code.move(offset, place, meaning) == some(move)

  spec after = with_bit(bits, meaning)
  claim move.bit == meaning
  claim code.is_progress(after, offset + 1, move.next)
  claim code.written(after).size > offset and code.written(after)[offset] == move.width
  claim every earlier in 0..offset { code.written(after)[earlier] == code.written(bits)[earlier] }
}

spec fn Reader.is_in_step(self, code: Code) -> Bool {
  @clock.margins == code.margins and code.is_progress(@bits, @at - @start, @place)
}

// Whether the next pulse can have this meaning, and this duration is within tolerance of it.
spec fn Reader.fits(self, code: Code, meaning: Bool?, duration: u32) -> Bool {
  @move(code, meaning) is some(move) and @clock.window(move.width).has(duration)
}

proof fn only_one_fits(reader: Reader, code: Code, duration: u32) {
  claim if reader.is_in_step(code) {
    every a: Bool? {
      every b: Bool? {
        if reader.fits(code, a, duration) and reader.fits(code, b, duration) { a == b }
      }
    }
  }

  if not reader.is_in_step(code) { return }
  prove every a: Bool? {
    every b: Bool? {
      if reader.fits(code, a, duration) and reader.fits(code, b, duration) { a == b }
    }
  } by {
    if a != b and reader.move(code, a) is some(first) and reader.move(code, b) is some(second) {
      clock.windows_are_apart(reader.clock, first.width, second.width, duration)
    }
  }
}

// Whether every pulse so far is near the width that the reader's bits give it.
spec fn Reader.has_read(self, code: Code, pulses: Pulses) -> Bool {
  @is_in_step(code) and code.is_near_so_far(pulses, @start, @at, @bits)
}

// Whether none of the lows that the reader has accepted is long enough to be a gap.
spec fn Reader.has_passed_no_gap(self, code: Code, pulses: Pulses) -> Bool {
  @start % 2 == 0 and every at in @start + 1..@at + 1 { not code.is_after_gap(pulses, at) }
}

// What holds of a reader that began at `start` and has stopped, whichever clock it began with.
spec fn Attempt.is_true_to(self, code: Code, pulses: Pulses, start: Size) -> Bool {
  @reader.start == start
    and code.is_within_counts(@reader.bits.size)
    and code.is_near_so_far(pulses, start, @reader.at, @reader.bits)
    and @reader.has_passed_no_gap(code, pulses)
    and match @failure {
      none => (@reader.at - start) % 2 == 1
        and @reader.is_at_end_of_frame(code, pulses)
        and code.is_near_at(pulses, start, @reader.bits)
        and code.allows_bit_count(@reader.bits.size)
      some(:no_lead_in(misfit) | :out_of_tolerance(misfit)) => {
        @reader.at < pulses.durations.size and is_misfit(pulses.span(@reader.at), misfit)
      }
      else => true
    }
}
