// Reads one frame, a pulse at a time.

part of pulses

// `start` and `at` are positions among the pulses. When reading stops, `at` is where it stopped:
// at the frame's gap, at the pulse that didn't fit or began a bit too many, or at the end of the
// pulses.
type Reader {
  start: Size,
  at: Size,
  place: Place,
  edge: KnownEdge,
  clock: SenderClock,
  bits: List<Bool>,
  total_deviation: F64 = 0.0,

  // The width that the latest pulse was read as.
  last_width: u32 = 0,

  // Whether every pulse so far had exactly its width, and sharp edges.
  is_clean: Bool = true,
} where start <= at

// Why a reader stopped short of a frame. These are the cases of `Reason`, except that a user gets
// both kinds of wrong count as `:wrong_bit_count`.
type Failure =
  | no_lead_in(Misfit)
  | out_of_tolerance(Misfit)
  | cut_off
  | ambiguous

  // The next pulse begins a bit past the code's largest count.
  | too_long

  // The frame has ended, with a count that the code doesn't allow.
  | ended_at_wrong_count

// Returns true if the pulse that the reader stopped at was a good one, so that the clock isn't to
// blame.
fn Failure.is_at_good_pulse(self) -> Bool { self is :too_long | :ended_at_wrong_count }

fn Failure.into_reason(take self) -> Reason {
  match take self {
    :no_lead_in(misfit) => :no_lead_in(misfit)
    :out_of_tolerance(misfit) => :out_of_tolerance(misfit)
    :cut_off => :cut_off
    :ambiguous => :ambiguous
    :too_long | :ended_at_wrong_count => :wrong_bit_count
  }
}

fn Reader.new(code: Code, pulses: Pulses, start: Size, timing: Timing = :from_widths) -> Reader {
  claim result.start == start and result.at == start and result.clock.margins == code.margins
  claim code.is_progress(result.bits, 0, result.place)
  claim every sent: List<Bool> {
    if code.allows_bit_count(sent.size) { code.is_on_course(sent, result.bits, result.place) }
  }

  claim result.is_clean and if timing is not :from_pulse(_) { result.clock.is_exact() }
  claim if code.keeps_to_widths(timing) { result.clock.stands_still() }
  claim every pace: Int {
    if code.finds_pace(timing, pace) { result.clock.keeps_up_with(pace) }
  }

  var sender = SenderClock(code.margins, code.alphabet.longest_bit())
  match timing {
    :from_widths => {}
    :from_pulse(reference) => sender.set_by(reference.width, reference.duration)
    :fixed => sender.is_fixed = true
  }

  Reader {
    start,
    at: start,
    place: code.starting_place(),
    edge: KnownEdge { possible: pulses.edge(start), likely: pulses.edge(start) },
    clock: sender,
    bits: [],
  }
}

// Reads the frame, and returns why it's broken if it is.
fn Reader.read_frame(edit self, code: Code, pulses: Pulses) -> Failure? {
  proved require @has_read(code, pulses)
  claim @start == old @start and @at <= pulses.durations.size
  claim if result is none {
    (@at - @start) % 2 == 1 and @is_at_end_of_frame(code, pulses)
  }

  claim if (old self).has_passed_no_gap(code, pulses) { @has_passed_no_gap(code, pulses) }
  claim if code.is_within_counts((old @bits).size) { code.is_within_counts(@bits.size) }
  claim if result is some(:no_lead_in(misfit) | :out_of_tolerance(misfit)) {
    @at < pulses.durations.size and is_misfit(pulses.span(@at), misfit)
  }

  claim if result is none {
    code.is_near_at(pulses, @start, @bits) and code.allows_bit_count(@bits.size)
  }

  // A first pulse that fits nothing is where it stops.
  claim if (old self).is_stuck(code, pulses) {
    result is some(failure) and failure is not :ambiguous
  }

  // A steady frame is read to its gap, as the bits that were sent.
  claim every sent: List<Bool> {
    every pace: Int {
      if (old self).is_reading(code, pulses, sent, pace) and code.allows_bit_count(sent.size) {
        result is none
          and @bits == sent
          and @at + 1 == @start + code.waveform(sent).size
          and (pace != 100 or @is_clean)
      }
    }
  }

  // So is one that's within tolerance, if the clock stays at the code's widths.
  claim every sent: List<Bool> {
    if (old self).is_reading_in_tolerance(code, pulses, sent) and @has_kept_its_clock() {
      result is none and @bits == sent
    }
  }

  while not @is_at_end_of_frame(code, pulses) {
    invariant if (old self).is_stuck(code, pulses) { identical(self, old self) }
    invariant every sent: List<Bool> {
      every pace: Int {
        if (old self).is_reading(code, pulses, sent, pace) { @is_reading(code, pulses, sent, pace) }
      }
    }

    invariant every sent: List<Bool> {
      if (old self).is_reading_in_tolerance(code, pulses, sent) and @has_kept_its_clock() {
        @is_reading_in_tolerance(code, pulses, sent)
      }
    }

    proof steady_frame_goes_on(self, code, pulses)
    proof frame_in_tolerance_goes_on(self, code, pulses)
    if @read_pulse(code, pulses) is some(failure) { return failure }
  }

  proof steady_frame_goes_on(self, code, pulses)
  proof frame_in_tolerance_goes_on(self, code, pulses)
  if code.allows_bit_count(@bits.size) { none } else { :ended_at_wrong_count }
}

// A capture that ends on a high is taken to be followed by a gap.
fn Reader.is_at_end_of_frame(self, code: Code, pulses: Pulses) -> Bool {
  require @at <= pulses.durations.size

  @place.level is :low
    and not code.is_before_bits(@at - @start)
    and (@at == pulses.durations.size or code.is_gap_at(pulses, @at))
}

// Reads one pulse, or returns why it can't be read.
fn Reader.read_pulse(edit self, code: Code, pulses: Pulses) -> Failure? {
  claim @start == old @start
  claim if result is none { @at == old @at + 1 } else { identical(self, old self) }
  claim if result is none and (old self).is_in_step(code) and old @place.level is :low {
    not code.is_gap_at(pulses, old @at)
  }

  claim if result is some(:no_lead_in(misfit) | :out_of_tolerance(misfit)) {
    @at < pulses.durations.size and is_misfit(pulses.span(@at), misfit)
  }

  claim if (old self).has_read(code, pulses) { @has_read(code, pulses) }
  claim if code.is_within_counts((old @bits).size) { code.is_within_counts(@bits.size) }
  claim if @has_kept_its_clock() {
    (old self).has_kept_its_clock() and if (old @clock).is_exact() { @clock.is_exact() }
  }

  claim if (old self).is_stuck(code, pulses) {
    result is some(failure) and failure is not :ambiguous
  }

  // A sharp pulse that fits a meaning is read as that, unless it's a bit too many.
  claim every meaning: Bool? {
    if (old self).has_read(code, pulses)
        and (old self).move(code, meaning) is some(move)
        and code.is_within_counts(with_bit(old @bits, move.bit).size)
        and (old self).is_at_whole_pulse(pulses)
        and pulses.is_sharp(old @at)
        and (old @clock).window(move.width).has(pulses.durations[old @at]) {
      result is none and @has_made(move, pulses.durations[old @at], old self)
    }
  }

  if @at >= pulses.durations.size { return :cut_off }

  // A low at the very end has no edge to end it, so only a gap is known to be long enough.
  is_last_low = @at == pulses.durations.size - 1 and @place.level is :low
  if is_last_low and not code.is_gap(pulses.span(@at).longest) { return :cut_off }

  var duration = pulses.durations[@at], end: KnownEdge? = none
  if not pulses.is_sharp(@at) {
    settled = @settle(code, pulses) else return :ambiguous
    duration = settled.duration
    end = settled.end
  }

  move = @move_for(code, duration) else return @misfit(code, duration)
  if code.is_overrun_by(move, @bits.size) { return :too_long }

  // The pulses read so far, with this one, still spell the reader's bits.
  proof if @has_read(code, pulses) {
    move_makes_progress(code, @bits, @at - @start, @place, move.bit, move)
  }

  if move.bit is some(bit) { @bits.push(bit) }
  @clock.follow(move.width, duration)
  @total_deviation += (F64(duration) / F64(move.width) - 1.0).abs()
  @is_clean = @is_clean and duration == move.width and end is none
  @place = move.next
  @last_width = move.width
  if end is some(edge) { @edge = edge }
  @at += 1
  none
}

fn Reader.move_for(self, code: Code, duration: u32) -> Move? {
  claim if result is some(move) { @move(code, move.bit) == result }
  claim if result is some(move) and @clock.margins == code.margins {
    code.margins.is_near(move.width, duration)
  }

  claim if result is none {
    every meaning: Bool? { not @fits(code, meaning, duration) }
  }

  // If any move fits, it's the one that's returned. So no other fits.
  claim every meaning: Bool? {
    if @is_in_step(code) and @fits(code, meaning, duration) { result == @move(code, meaning) }
  }

  proof only_one_fits(self, code, duration)
  for meaning in meanings {
    if @move(code, meaning) is some(move) and @clock.accepts(move.width, duration) { return move }
  }

  none
}

fn Reader.moves(self, code: Code) -> List<Move> { code.moves(@at - @start, @place) }

fn Reader.move(self, code: Code, meaning: Bool?) -> Move? {
  code.move(@at - @start, @place, meaning)
}

fn Reader.misfit(self, code: Code, duration: u32) -> Failure {
  claim result is :no_lead_in(misfit) | :out_of_tolerance(misfit)
    and misfit.duration == duration
    and if every meaning: Bool? { not @fits(code, meaning, duration) } {
      every window in misfit.expected { not window.has(duration) }
    }

  var expected = List<Window>()
  for meaning in meanings {
    if @move(code, meaning) is some(move) { expected.push(@clock.window(move.width)) }
  }

  expected.sort_by(window => window.shortest)
  misfit = Misfit { level: @place.level, duration, expected }
  if @at - @start < code.lead_in_size { :no_lead_in(misfit) } else { :out_of_tolerance(misfit) }
}

fn Reader.mean_deviation(self) -> F64 {
  if @at == @start { 0.0 } else { @total_deviation / F64(@at - @start) }
}
