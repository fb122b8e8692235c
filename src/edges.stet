// Works out how long a pulse is when glitches have blurred its edges.

part of pulses

// What the pulses so far say of where an edge is. Bits are read only from what's `possible`, which
// keeps those pulses in tolerance. The clock follows what's `likely`, which gives them the
// durations that it was told, so a glitch neither jolts it nor hides a drift from it.
data KnownEdge { possible: Blur, likely: Blur }

data Settled { duration: u32, end: KnownEdge }

// Returns the duration to read a blurred pulse as, or none if it could have two meanings. If it can
// have none, the duration is a misfit.
fn Reader.settle(self, code: Code, pulses: Pulses) -> Settled? {
  require @at < pulses.durations.size

  // Wherever the edges really are, the pulse keeps its meaning, and its end stays possible.
  claim every meaning: Bool? {
    every shift: Int {
      if result is some(settled)
          and @move(code, meaning) is some(sent)
          and @could_end_at(pulses, sent, shift)
          and @next_could_begin_at(code, pulses, sent, shift) {
        @clock.window(sent.width).has(settled.duration) and settled.end.possible.has(shift)
      }
    }
  }

  whole = pulses.span(@at)
  if @place.level is :low and code.is_gap(whole.longest) and not code.is_gap(whole.shortest) {
    return none
  }

  merged = pulses.durations[@at]
  end = pulses.edge(@at + 1)
  span = @edge.possible.span_to(end, merged)
  var fitting = @moves(code).filter(move => @clock.window(move.width).overlaps(span))
  if fitting.is_empty() {
    unchanged = KnownEdge { possible: end, likely: end }
    return Settled { duration: duration_in(whole, span.nearest_to(merged)), end: unchanged }
  }

  if fitting.size > 1 { fitting.retain(move => @can_go_on(code, pulses, move)) }
  [move] = fitting else return none

  window = @clock.window(move.width)
  possible = end.narrowed(@edge.possible, merged, window)
  on_time = @edge.likely.span_to(possible, merged).nearest_to(@clock.duration_of(move.width))
  duration = duration_in(whole, window.nearest_to(on_time))
  likely = possible.narrowed(@edge.likely, merged, Window { shortest: duration, longest: duration })
  Settled { duration, end: KnownEdge { possible, likely } }
}

// Returns true if this move leaves the pulse after it a duration that fits too.
fn Reader.can_go_on(self, code: Code, pulses: Pulses, move: Move) -> Bool {
  require @at < pulses.durations.size
  claim every shift: Int {
    if @could_end_at(pulses, move, shift) and @next_could_begin_at(code, pulses, move, shift) {
      result
    }
  }

  next = @at + 1
  if next == pulses.durations.size { return true }
  if move.next.level is :low and code.is_gap(pulses.span(next).longest) { return true }

  end = pulses.edge(next).narrowed(@edge.possible, pulses.durations[@at], @clock.window(move.width))
  span = end.span_to(pulses.edge(next + 1), pulses.durations[next])
  meanings.any(meaning => {
    code.move(next - @start, move.next, meaning) is some(after)
      and @clock.window(after.width).overlaps(span)
  })
}

fn duration_in(span: Window, wanted: Int) -> u32 {
  u32(span.nearest_to(wanted).clamp(0, u32.max_value()))
}

// Whether the next pulse could be this move, if its end were really at `shift`.
spec fn Reader.could_end_at(self, pulses: Pulses, move: Move, shift: Int) -> Bool {
  @at < pulses.durations.size and pulses.edge(@at + 1).has(shift) and any start: Int {
    pulses.edge(@at).has(start)
      and @edge.possible.has(start)
      and @clock.window(move.width).has(pulses.durations[@at] - start + shift)
  }
}

// Whether the pulse after that move could begin at `shift`, and fit or end the frame.
spec fn Reader.next_could_begin_at(
  self,
  code: Code,
  pulses: Pulses,
  move: Move,
  shift: Int,
) -> Bool {
  next = @at + 1
  next >= pulses.durations.size
    or (pulses.edge(next).has(shift) and any end: Int {
      pulses.edge(next + 1).has(end)
        and @could_follow(code, move, pulses.durations[next] - shift + end)
    })
}

spec fn Reader.could_follow(self, code: Code, move: Move, duration: Int) -> Bool {
  if @at >= 1 << 55 or not (0 <= duration <= 1 << 40) { return false }
  (move.next.level is :low and code.is_gap(duration)) or any meaning in meanings {
    code.move(@at + 1 - @start, move.next, meaning) is some(after)
      and @clock.window(after.width).has(duration)
  }
}
