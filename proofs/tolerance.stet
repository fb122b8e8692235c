// Why a clock that stays at the code's widths reads every frame that's within tolerance of them.

part of pulses

// Whether a reader with this timing stays at the code's widths.
spec fn Code.keeps_to_widths(self, timing: Timing) -> Bool {
  timing is :fixed or (timing is :from_widths and @margins.drift == 0)
}

// Whether no pulse so far can have moved the reader's clock.
spec fn Reader.has_kept_its_clock(self) -> Bool { @clock.stands_still() or @is_clean }

// Whether this reader is partway through a frame of these bits that's within tolerance, and is
// still at the code's widths.
spec fn Reader.is_reading_in_tolerance(self, code: Code, pulses: Pulses, sent: [Bool]) -> Bool {
  code.is_in_tolerance_at(pulses, @start, sent)
    and @clock.is_exact()
    and code.is_on_course(sent, @bits, @place)
}

// Whether the reader has all of the bits at the frame's end, or else the next pulse fits the move
// that the sender made there.
spec fn Reader.accepts_next_of(self, code: Code, pulses: Pulses, sent: [Bool]) -> Bool {
  @at <= pulses.durations.size
    and if @is_at_end_of_frame(code, pulses) {
      @bits == sent
    } else {
      @move(code, code.meaning_sent(sent, @bits.size, @at - @start, @place)) is some(move)
        and @is_at_whole_pulse(pulses)
        and pulses.is_sharp(@at)
        and @clock.window(move.width).has(pulses.durations[@at])
        and code.is_on_course(sent, with_bit(@bits, move.bit), move.next)
    }
}

// Whether there's a next pulse, and it isn't a low that the capture's end has cut off.
spec fn Reader.is_at_whole_pulse(self, pulses: Pulses) -> Bool {
  @at + 1 < pulses.durations.size or (@at < pulses.durations.size and @place.level is :high)
}

proof fn step_in_tolerance(reader: Reader, code: Code, pulses: Pulses, sent: [Bool]) {
  require reader.has_read(code, pulses), reader.is_reading_in_tolerance(code, pulses, sent)
  claim reader.accepts_next_of(code, pulses, sent)

  spec offset = reader.at - reader.start
  next_pulse(code, sent, reader.bits, offset, reader.place)
}

proof fn frame_in_tolerance_goes_on(reader: Reader, code: Code, pulses: Pulses) {
  require reader.has_read(code, pulses)
  claim every sent: List<Bool> {
    if reader.is_reading_in_tolerance(code, pulses, sent) {
      reader.accepts_next_of(code, pulses, sent)
    }
  } by {
    step_in_tolerance(reader, code, pulses, sent)
  }
}
