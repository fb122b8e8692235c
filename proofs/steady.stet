// Why one of the clocks that a frame is tried at keeps up with a steady sender.

part of pulses

// Whether a reader that starts with this timing is within tolerance of an allowed pace.
spec fn Code.finds_pace(self, timing: Timing, pace: Int) -> Bool {
  @margins.allows(pace)
    and if timing is :from_pulse(pulse) {
      pulse.duration * 100 == pulse.width * pace
    } else {
      100 - @margins.tolerance <= pace <= 100 + @margins.tolerance
    }
}

// Whether the next pulse is a sharp high that has no meaning at the reader's clock.
spec fn Reader.is_stuck(self, code: Code, pulses: Pulses) -> Bool {
  @at < pulses.durations.size
    and @place.level is :high
    and pulses.is_sharp(@at)
    and every meaning: Bool? { not @fits(code, meaning, pulses.durations[@at]) }
}

// Whether a duration could begin a frame at the code's own clock.
spec fn Code.opens_with(self, duration: u32) -> Bool {
  any meaning in meanings {
    @move(0, @starting_place(), meaning) is some(move)
      and Margins { ..@margins, drift: 0 }.is_near(move.width, duration)
  }
}

spec fn Attempt.is_frame_of(self, sent: [Bool]) -> Bool {
  @failure is none and @reader.bits == sent
}

// Whether nothing in this evidence departs from a pace.
spec fn Evidence.keeps_to(self, pace: Int) -> Bool {
  match self {
    :run(run) => run.width >= 0 and run.time.is_at_pace(run.width, pace)
    :second_is_misfit => false
    :nothing => true
  }
}

// A frame's first width is that of a move from the starting place.
proof fn first_width_is_a_move(code: Code, sent: [Bool]) {
  require sent.size <= 1 << 48, code.allows_bit_count(sent.size)
  claim code.waveform(sent).size > 1
  claim any meaning in meanings {
    code.move(0, code.starting_place(), meaning) is some(move)
      and move.width == code.waveform(sent)[0]
  }

  next_pulse(code, sent, [], 0, code.starting_place())
}

// Whether these are the first widths, of those with these meanings, that the duration is near.
spec fn Code.are_references_of(
  self,
  references: [Reference],
  tried: [Bool?],
  duration: u32,
) -> Bool {
  (every later in 0..references.size {
    every earlier in 0..later { references[earlier].width != references[later].width }
  })
    and (every reference in references {
      reference.duration == duration and any meaning in meanings {
        @move(0, @starting_place(), meaning) is some(move) and move.width == reference.width
      }
    })
    and every meaning in tried {
      if @move(0, @starting_place(), meaning) is some(move)
          and @margins.is_near(move.width, duration) {
        references.has(Reference { width: move.width, duration })
      }
    }
}

// Whether a first pulse that only one width explains has just one reference, which is for its pace.
spec fn Code.names_the_pace(self, references: [Reference], duration: u32) -> Bool {
  every meaning in meanings {
    every pace: Int { @names_this_pace(references, duration, meaning, pace) }
  }
}

spec fn Code.names_this_pace(
  self,
  references: [Reference],
  duration: u32,
  meaning: Bool?,
  pace: Int,
) -> Bool {
  if @move(0, @starting_place(), meaning) is some(move)
      and @margins.allows(pace)
      and duration * 100 == move.width * pace
      and @has_no_rival(move.width, duration) {
    references.size == 1 and @finds_pace(:from_pulse(references[0]), pace)
  }
}

proof fn one_reference_is_left(
  code: Code,
  in_reach: [Reference],
  kept: [Reference],
  duration: u32,
) {
  require code.are_references_of(in_reach, meanings, duration)
  require if in_reach.size <= 1 {
    kept == in_reach
  } else {
    (if kept.size > 1 { kept[0].width != kept[1].width })
      and (every each in kept {
        in_reach.has(each) and code.margins.light_jitter_window(each.width).has(duration)
      })
      and every each in in_reach {
        if code.margins.light_jitter_window(each.width).has(duration) { kept.has(each) }
      }
  }

  claim code.names_the_pace(kept, duration)

  prove every meaning in meanings {
    every pace: Int { code.names_this_pace(kept, duration, meaning, pace) }
  } by {
    if code.move(0, code.starting_place(), meaning) is some(move)
        and code.margins.allows(pace)
        and duration * 100 == move.width * pace
        and code.has_no_rival(move.width, duration) {
      prove code.margins.light_jitter_window(move.width).has(duration)
      prove kept.has(Reference { width: move.width, duration })
      prove every each in kept { each.width == move.width and each.duration == duration }
    }
  }
}

// The code's own clock either keeps up with a steady frame, or can't read its first pulse.
proof fn steady_frame_opens(code: Code, pulses: Pulses, start: Size) {
  require start < pulses.durations.size

  spec duration = pulses.durations[start]
  claim every sent: List<Bool> {
    every pace: Int {
      if code.is_plainly_steady_at(pulses, start, sent, pace) {
        pulses.is_sharp(start)
          and (code.finds_pace(:from_widths, pace) or not code.opens_with(duration))
          and any meaning in meanings {
            code.move(0, code.starting_place(), meaning) is some(move)
              and duration * 100 == move.width * pace
              and code.has_no_rival(move.width, duration)
          }
      }
    }
  } by {
    first_width_is_a_move(code, sent)
  }
}
