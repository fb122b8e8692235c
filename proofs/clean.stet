// Why a reader of clean or steady pulses makes the same moves that the sender did.

part of pulses

// Whether a reader has read the start of `sent`, and is placed to read the rest.
spec fn Code.is_on_course(self, sent: [Bool], bits: [Bool], place: Place) -> Bool {
  bits.size <= sent.size
    and @is_within_counts(sent.size)
    and bits == sent[..bits.size]
    and if place.carried == 0 {
      place.level
        == if bits.size < sent.size { @alphabet.symbol(sent[bits.size]).level } else { :low }
    }
}

// Whether this reader is partway through a steady frame of these bits. At 100, it's a clean one.
spec fn Reader.is_reading(self, code: Code, pulses: Pulses, sent: [Bool], pace: Int) -> Bool {
  code.is_steady_at(pulses, @start, sent, pace)
    and @clock.keeps_up_with(pace)
    and (pace != 100 or @is_clean)
    and code.is_on_course(sent, @bits, @place)
}

// What the sender meant by the pulse at this place.
spec fn Code.meaning_sent(self, sent: [Bool], bit_count: Int, offset: Size, place: Place) -> Bool? {
  if @is_before_bits(offset) or not (0 <= bit_count < sent.size) { return none }
  if @alphabet.symbol(sent[bit_count]).level == place.level { sent[bit_count] } else { none }
}

// More bits can change only the last width that has been written.
proof fn written_is_kept(code: Code, sent: [Bool], count: Int) {
  require 0 <= count <= sent.size

  spec start = code.written(sent[..count])
  claim start.size <= code.written(sent).size
  claim every offset in 0..start.size - 1 { code.written(sent)[offset] == start[offset] }

  if count < sent.size { written_is_kept(code, sent[..sent.size - 1], count) }
}

pub proof fn period_is_not_written(a: Code, b: Code, bits: [Bool]) {
  require a.opening == b.opening, a.alphabet == b.alphabet
  claim a.written(bits) == b.written(bits)

  if bits.size > 0 { period_is_not_written(a, b, bits[..bits.size - 1]) }
}

proof fn frames_begin_with_the_opening(code: Code) {
  require code.is_before_bits(0)
  claim every bits: List<Bool> { code.waveform(bits)[0] == code.opening[0] } by {
    written_is_kept(code, bits, 0)
  }
}

// The next pulse of a frame is its gap if every bit is done, and otherwise is one of the moves.
proof fn next_pulse(code: Code, sent: [Bool], bits: [Bool], offset: Size, place: Place) {
  require code.is_progress(bits, offset, place),
    code.is_on_course(sent, bits, place),
    offset < 1 << 55

  spec widths = code.waveform(sent)
  spec meaning = code.meaning_sent(sent, bits.size, offset, place)
  spec may_end = place.level is :low and not code.is_before_bits(offset)

  claim if may_end and bits.size == sent.size {
    widths.size == offset + 1 and widths[offset] == code.gap
  } else {
    code.move(offset, place, meaning) is some(move)
      and offset + 1 < widths.size
      and widths[offset] == move.width
      and (if may_end { is_short_of_gap(code.margins, code.gap, move.width) })
      and code.is_on_course(sent, with_bit(bits, meaning), move.next)
  }

  if bits.size < sent.size { written_is_kept(code, sent, bits.size + 1) }
}

// Whether this is the reader that `before` becomes, by taking a sharp pulse for this move.
spec fn Reader.has_made(self, move: Move, duration: u32, before: Reader) -> Bool {
  @place == move.next
    and @last_width == move.width
    and @bits == with_bit(before.bits, move.bit)
    and @is_clean == (before.is_clean and duration == move.width)
    and every pace: Int {
      if before.clock.keeps_up_with(pace) and duration * 100 == move.width * pace {
        @clock.keeps_up_with(pace)
      }
    }
}

// Whether the next pulse is the move that the sender made there, at its pace.
spec fn Reader.is_at_move_of(self, code: Code, pulses: Pulses, sent: [Bool], pace: Int) -> Bool {
  @move(code, code.meaning_sent(sent, @bits.size, @at - @start, @place)) is some(move)
    and @at + 1 < pulses.durations.size
    and pulses.is_sharp(@at)
    and pulses.durations[@at] * 100 == move.width * pace
    and @clock.window(move.width).has(pulses.durations[@at])
    and code.is_on_course(sent, with_bit(@bits, move.bit), move.next)
}

proof fn steady_step(reader: Reader, code: Code, pulses: Pulses, sent: [Bool], pace: Int) {
  require reader.has_read(code, pulses), reader.is_reading(code, pulses, sent, pace)
  claim reader.is_placed_for(code, pulses, sent, pace)

  spec offset = reader.at - reader.start
  next_pulse(code, sent, reader.bits, offset, reader.place)
  spec meaning = code.meaning_sent(sent, reader.bits.size, offset, reader.place)
  if offset + 1 < code.waveform(sent).size and reader.move(code, meaning) is some(move) {
    clock.steady_pulse_fits(reader.clock, move.width, pulses.durations[reader.at], pace)
    prove code.margins.widest_window(move.width).has(pulses.durations[reader.at])
  }
}

// Whether the reader has all of a steady frame's bits at its gap, or else is at its next move.
spec fn Reader.is_placed_for(self, code: Code, pulses: Pulses, sent: [Bool], pace: Int) -> Bool {
  @at <= pulses.durations.size
    and if @is_at_end_of_frame(code, pulses) {
      @bits == sent and @at + 1 == @start + code.waveform(sent).size
    } else {
      @is_at_move_of(code, pulses, sent, pace)
    }
}

proof fn steady_frame_goes_on(reader: Reader, code: Code, pulses: Pulses) {
  require reader.has_read(code, pulses)
  claim every sent: List<Bool> {
    every pace: Int {
      if reader.is_reading(code, pulses, sent, pace) {
        reader.is_placed_for(code, pulses, sent, pace)
      }
    }
  } by {
    steady_step(reader, code, pulses, sent, pace)
  }
}

// Whether a clean frame at `start`, if there is one, has been read to its gap.
spec fn Attempt.reads_clean_frame(self, code: Code, pulses: Pulses, start: Size) -> Bool {
  every sent: List<Bool> {
    if code.is_sharp_and_clean_at(pulses, start, sent) and code.allows_bit_count(sent.size) {
      @failure is none
        and @reader.is_clean
        and @reader.bits == sent
        and @reader.at + 1 == start + code.waveform(sent).size
    }
  }
}

// Whether the readings are the first few of these messages, and the next one begins at `start`.
spec fn Code.has_received(self, messages: [List<Bool>], readings: [Reading], start: Int) -> Bool {
  readings.size <= messages.size
    and are_frames_of(readings, messages[..readings.size])
    and start == @total_size(messages[..readings.size])
}

// One half of a zero is a low that can be a pulse of its own, and the gap is longer than that.
proof fn gap_is_longer_than_a_half(alphabet: Alphabet, margins: Margins, gap: u32) {
  require every place in alphabet.places() { is_clear(alphabet, margins, gap, place) }
  claim gap > alphabet.shortest_half()
}
