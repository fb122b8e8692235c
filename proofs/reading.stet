// Why a reader's bits are those that its pulses spell.

part of pulses

// Whether a reader that has read `offset` pulses as these bits is at this place.
spec fn Code.is_progress(self, bits: [Bool], offset: Size, place: Place) -> Bool {
  written = @written(bits)
  place.level == level_at(offset)
    and if @is_before_bits(offset) {
      bits.size == 0 and place.carried == @opening[offset]
    } else {
      is_clear(@alphabet, @margins, @gap, place)
        and (offset > 0 or place.level is :high)
        and if place.carried == 0 {
          written.size == offset
        } else {
          written.size == offset + 1 and written[offset] == place.carried
        }
    }
}

spec fn with_bit(bits: [Bool], bit: Bool?) -> [Bool] {
  if bit is some(value) { bits + [value] } else { bits }
}

// A move adds its own width to what has been read, and changes nothing before it.
proof fn move_makes_progress(
  code: Code,
  bits: [Bool],
  offset: Size,
  place: Place,
  meaning: Bool?,
  move: Move,
) {
  require code.is_progress(bits, offset, place), offset < 1 << 55
  require code.move(offset, place, meaning) == some(move)

  spec after = with_bit(bits, meaning)
  claim move.bit == meaning
  claim code.is_progress(after, offset + 1, move.next)
  claim code.written(after).size > offset and code.written(after)[offset] == move.width
  claim every earlier in 0..offset { code.written(after)[earlier] == code.written(bits)[earlier] }
}

// Whether every pulse so far is near the width that the reader's bits give it.
spec fn Reader.has_read(self, code: Code, pulses: [u32]) -> Bool {
  @at <= pulses.size
    and @clock.margins == code.margins
    and code.is_progress(@bits, @at - @start, @place)
    and every offset in 0..@at - @start {
      code.margins.is_near(code.written(@bits)[offset], pulses[@start + offset])
    }
}
