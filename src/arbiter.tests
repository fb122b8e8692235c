import random { Rng }
import ../tests/mixing { Heard }

const names: List<Text> = ["a", "b", "c"]

fn fault_at(start: Size, index: Size, reason: Reason) -> Candidate {
  Candidate { reading: :fault(Fault { reason, start, index, bits_so_far: [true], deviation: 0.5 }) }
}

fn frame_at(start: Size, end: Size, is_clean: Bool) -> Candidate {
  frame = Frame { bits: [true], start, end, clock: 1.0, deviation: 0.0 }
  Candidate { reading: :frame(frame), is_clean }
}

// Draws one code's readings. The one after a fault may begin before the fault is located.
fn draw_candidates(edit rng: Rng) -> List<Candidate> {
  var candidates = List<Candidate>(), start = rng.below(4)
  while start < 24 {
    last = start + rng.below(7)
    kind = rng.below(6)
    candidates.push(match kind {
      0 | 1 => frame_at(start, last + 1, is_clean: kind == 0)
      2 => fault_at(start, last, :ambiguous)
      else => fault_at(start, last, :wrong_bit_count)
    })

    start = (if kind < 2 { last } else { start }) + 1 + rng.below(8)
  }

  candidates
}

test "readings are weighed as the model says, whenever they're found" (seed: u64) {
  var rng = random.new(seed)
  for _ in 0..100 {
    var arbiter = Arbiter(names), reports = List<Report>(), heard = List<Heard>()
    var unfound = names.map(_ => draw_candidates(edit rng))
    while unfound.any(candidates => not candidates.is_empty()) {
      code_index = rng.below(names.size)
      if unfound[code_index].is_empty() { continue }

      next = unfound[code_index].remove(0)
      source = Source { code_index, name: names[code_index] }
      heard.push(Heard { source, reading: next.reading, is_clean: next.is_clean })
      arbiter.waiting[code_index].push_back(next)
      starts = unfound.filter_map(candidates => candidates.first().map(first => first.start()))
      arbiter.settle(starts.min() else 100, edit reports)
    }

    expect reports == mixing.weigh(heard)
  }
}

test "an unfinished fault holds up what follows, unless it's dropped" {
  is_dropped = each(false, true)
  var arbiter = Arbiter(names), reports = List<Report>()
  arbiter.waiting[0].push_back(Candidate { ..fault_at(2, 3, :cut_off), is_unfinished: true })
  arbiter.waiting[1].push_back(frame_at(0, if is_dropped { 3 } else { 1 }, is_clean: true))
  arbiter.waiting[1].push_back(frame_at(4, 5, is_clean: true))
  arbiter.settle(6, edit reports)
  expect reports.size == if is_dropped { 2 } else { 1 }
}

test "frames that overlap without end are held as one" {
  var arbiter = Arbiter(names), reports = List<Report>()
  for start in 0..1000 {
    arbiter.waiting[start % 2].push_back(fault_at(start, start + 1, :ambiguous))
    arbiter.settle(start + 1, edit reports)
    expect arbiter.waiting.sum(candidates => candidates.size) <= 1
    expect arbiter.lineup.groups.sum(group => group.members.size) <= 2
  }

  arbiter.settle(2000, edit reports)
  expect reports is [report] and report.sources.map(source => source.name) == ["a", "b"]
}
