// Reads a signal that's still arriving under one code. It takes the same steps as `decode`, each as
// soon as no later duration could change it.

part of pulses

// Fewer pulses than this aren't worth the copy that it takes to forget them.
const forgotten_together = 32

// One code's reading, before it's weighed against the other codes'. A frame ends where its gap
// begins.
data Candidate {
  reading: Reading,
  is_clean: Bool = false,

  // Whether this is a fault at a pulse that's still going on. Its positions are final, but its
  // reason isn't, since that gives the pulse's length.
  is_unfinished: Bool = false,
}

fn Candidate.start(self) -> Size {
  match @reading {
    :frame(frame) => frame.start
    :fault(fault) => fault.start
  }
}

// Where a frame began, and where and why it broke.
data Break { start: Int, at: Int, cause: Failure }

// Its positions are among the pulses that it hasn't forgotten.
type Listener {
  code: Code,
  line: LiveFilter,

  // No longer high is accepted anywhere in a frame, at any clock.
  longest_high: Int,

  // The next reading begins at this high. After a break, this is only the next high to try.
  at: Size = 0,
  broken: Break? = none,

  // A frame that's still going on is read again once there are this many pulses.
  retry_size: Size = 0,

  // Where each unfinished fault begins.
  unfinished: List<Size> = [],
} where at % 2 == 0 and (broken is none or at > 0)

fn Listener.new(take code: Code) -> Listener {
  widest = u32((code.opening.max() else 0) + code.alphabet.longest_bit())
  longest_high = code.margins.widest_window(widest).longest
  Listener { line: LiveFilter(code.filter), longest_high, code }
}

// Returns an index in the signal that no reading that's yet to be found begins before.
fn Listener.horizon(self) -> Size { @line.pulses.index_of(@at) }

// Adds time to the signal at this index, and adds the readings that it settles to `found`.
fn Listener.hear(edit self, duration: u32, index: Size, edit found: Deque<Candidate>) {
  size = @line.pulses.durations.size
  @line.add(duration, index)
  if @line.pulses.durations.size > size {
    @finish_faults(edit found)
    @forget()
  }

  @read_on(edit found, has_ended: false)
}

// Ends a signal of this size, and adds the rest of its readings to `found`.
fn Listener.finish(edit self, size: Size, edit found: Deque<Candidate>) {
  @line.finish(size)
  @finish_faults(edit found)
  @read_on(edit found, has_ended: true)
}

fn Listener.read_on(edit self, edit found: Deque<Candidate>, has_ended: Bool) {
  while @at < @line.pulses.durations.size {
    size = @line.pulses.durations.size
    is_sealed = has_ended or @is_sealed()
    if not is_sealed and (size < @retry_size or not @has_passed(@at + @opening_reach())) { return }

    if @broken is some(broken) {
      // This high may have to begin a whole clean frame, to outweigh the broken one.
      needs_frame = broken.cause is :ambiguous and @at - @code.lead_in_size < broken.start
      if needs_frame and not is_sealed and not @has_passed(@code.furthest_stop(@line.pulses, @at)) {
        return @put_off()
      }

      if @code.picks_up_at(@line.pulses, @at, broken.start, broken.at, broken.cause) {
        @broken = none
      } else {
        @at += 2
      }
    } else {
      attempt = @code.read_at(@line.pulses, @at)

      // An ambiguous fault may be located before some clock's reader stopped. Any other outcome is
      // that of the clock that got furthest.
      stop = if attempt.failure is some(:ambiguous) {
        @code.furthest_stop(@line.pulses, @at)
      } else {
        attempt.reader.at
      }

      if not is_sealed and not @has_passed(stop) { return @put_off() }

      is_unfinished = not has_ended and attempt.is_misfit_at(size - 1)
      if is_unfinished { @unfinished.push(@at) }
      @move_past(attempt)
      found.push_back(attempt.into_candidate(@line.pulses, is_unfinished))
    }
  }
}

// Returns true if the last pulse is already too long to be in a frame or a lead-in, so that nothing
// after it can matter at the next high.
fn Listener.is_sealed(self) -> Bool {
  require @at < @line.pulses.durations.size

  last = @line.pulses.durations.size - 1
  so_far = @line.pulses.span(last).shortest
  if level_at(last) is :low { return @code.is_gap(so_far) }
  if so_far <= @longest_high { return false }

  // The search for a pulse that sets the clock stops at a gap, but could go past a high.
  for at in @at..last {
    if @line.pulses.is_sharp(at) or at + 1 == @at + searched_pulses { return true }
  }

  @at == last
}

// Returns true if a reader that stops at this pulse has seen nothing that could still change. It
// may have looked at the pulse after it, and the last pulse is still going on.
fn Listener.has_passed(self, stop: Int) -> Bool { stop + 2 < @line.pulses.durations.size }

// Returns the furthest offset that's looked at to find a lead-in, to find the clocks to try, or to
// judge the first pulse.
fn Listener.opening_reach(self) -> Size {
  max(max(@code.lead_in_size, searched_pulses) - 1, judging_pulses)
}

// Waits until the frame has twice the pulses, so that reading it again and again takes linear time.
fn Listener.put_off(edit self) { @retry_size = 2 * @line.pulses.durations.size - @at }

fn Listener.move_past(edit self, attempt: Attempt) {
  @retry_size = 0
  if attempt.failure is some(cause) {
    start = @at
    @at += 2
    @broken = Break { start, at: attempt.reader.at, cause }
  } else {
    @at = attempt.reader.at + 1
  }
}

// Reads the unfinished faults again, now that their pulse has ended. Some may have left `found`.
fn Listener.finish_faults(edit self, edit found: Deque<Candidate>) {
  for start in @unfinished {
    finished = @finished_fault(start)
    var end = found.size
    while end > 0 and found[end - 1].start() > finished.start() { end -= 1 }
    if end > 0 and found[end - 1].start() == finished.start() { found[end - 1] = finished }
  }

  @unfinished.clear()
}

fn Listener.finished_fault(self, start: Size) -> Candidate {
  require start < @line.pulses.durations.size and start % 2 == 0

  @code.read_at(@line.pulses, start).into_candidate(@line.pulses, is_unfinished: false)
}

// Forgets the pulses that no reading needs, once they're half of those that are kept. The low
// before the next high is needed, since it may be a gap.
fn Listener.forget(edit self) {
  count = @at - 2
  if count < forgotten_together or 2 * count < @line.pulses.durations.size { return }

  @line.forget(count)
  @at -= count
  @retry_size = max(@retry_size - count, 0)
  if edit @broken is some(broken) {
    broken.start -= count
    broken.at -= count
  }
}

fn Attempt.is_misfit_at(self, at: Int) -> Bool {
  @reader.at == at and @failure is some(:no_lead_in(_) | :out_of_tolerance(_))
}

fn Attempt.into_candidate(take self, pulses: Pulses, is_unfinished: Bool) -> Candidate {
  Attempt { reader, failure } = take self
  if failure is some(cause) {
    return Candidate { reading: :fault(reader.into_fault(cause, pulses)), is_unfinished }
  }

  end = pulses.index_of(reader.at)
  is_clean = reader.is_clean
  Candidate { reading: :frame(Frame { ..reader.into_frame(pulses), end }), is_clean }
}
