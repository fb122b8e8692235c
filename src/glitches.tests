import random { Rng }

const filter = GlitchFilter { glitch: 100, shortest_pulse: 300, shortest_gap: 5000 }

fn merged(capture: [u32]) -> List<u32> { filter.apply(capture).durations }

test "a glitch inside a pulse becomes part of it" {
  expect merged([200, 100, 200, 900]) == [500, 900]
  expect merged([500, 400, 20, 30, 20, 430, 500]) == [500, 900, 500]
  expect merged([200, 101, 200, 900]) == [200, 101, 200, 900]
}

test "a bouncing edge is shared out by level" {
  expect merged([500, 90, 5, 805, 500]) == [505, 895, 500]
  expect merged([500, 10, 20, 30, 40, 800]) == [560, 840]
}

test "a duration of zero joins its neighbors" { expect merged([200, 0, 300, 900]) == [500, 900] }

test "a 0 blurs no edge, and glitches are judged once its neighbors are joined" {
  expect spans([500, 0, 50, 850, 400]) == [(550, 550), (850, 850), (400, 400)]
  expect merged([500, 60, 0, 40, 500]) == [1100]
  expect merged([500, 60, 0, 41, 500]) == [500, 101, 500]
}

test "noise as long as a pulse is left alone" {
  expect merged([500, 100, 99, 100, 500]) == [1299]
  expect merged([500, 100, 100, 100, 500]) == [500, 100, 100, 100, 500]
}

test "glitches and quiet before the first pulse are dropped" {
  expect merged([0, 9000, 50, 9000, 500]) == [500]
  expect merged([50, 10, 450]) == [500]
  expect merged([50]).is_empty()
}

test "glitches at the end don't start a pulse" {
  expect merged([500, 10, 20]) == [520]
  expect merged([500, 4989, 10]) == [500]
  expect merged([500, 4990, 10]) == [500, 5000]
}

test "a low at either end isn't a glitch" {
  expect merged([500, 10]) == [500, 10]
  expect merged([500, 9000, 10, 20]) == [500, 9030]
  expect spans([0, 10, 0, 10, 500, 10, 0]) == [(500, 500), (10, 10)]
}

test "a pulse too long to count stays at the limit" {
  expect merged([500, 0xffff_fff0, 1, 0xffff_fff0]) == [500, 0xffff_ffff]
}

test "each pulse knows where it began" {
  pulses = filter.apply([0, 9000, 200, 10, 290, 20, 20, 900, 500])
  expect pulses.durations == [520, 920, 500]
  expect [0, 1, 2, 3].map(position => pulses.index_of(position)) == [2, 5, 8, 9]
}

test "no time is gained or lost between the first pulse and the last" (middle: List<u8>) {
  capture: List<u32> = [500] + middle.map(duration => u32(duration)) + [500]
  pulses = filter.apply(capture)
  expect pulses.durations.sum() == capture.sum()
  expect pulses.durations.size % 2 == capture.size % 2
  expect pulses.indexes.is_sorted()
  for position, index in pulses.indexes { expect level_at(position) == level_at(index) }
}

fn spans(capture: [u32]) -> List<(Int, Int)> {
  pulses = filter.apply(capture)
  List.filled_by(pulses.durations.size, at => (pulses.span(at).shortest, pulses.span(at).longest))
}

test "an edge may be anywhere in the glitches that are on it" {
  expect spans([500, 90, 5, 805, 500]) == [(500, 595), (805, 900), (500, 500)]
  expect spans([50, 10, 450, 900]) == [(450, 510), (900, 900)]
  expect spans([0, 9000, 50, 10, 450, 10, 20]) == [(450, 540)]
}

test "a glitch inside a pulse blurs nothing" {
  pulses = filter.apply([200, 100, 200, 900, 10, 10, 500])
  expect [0, 1, 2].map(position => pulses.is_sharp(position)) == [true, false, false]
}

test "wherever one glitch falls, each pulse's real duration is at an end of its span" {
  clean: List<u32> = [500, 900, 400]
  for index, width in clean {
    for glitch in [u32(1), 50, 100] {
      for before in 1..width - glitch {
        cut: List<u32> = [before, glitch, width - glitch - before]
        found = spans([1, 9000] + clean[..index] + cut + clean[index + 1..] + [9000])
        expect found.size == clean.size + 1
        for at, (shortest, longest) in found[..clean.size] {
          expect clean[at] == if at == index { longest } else { shortest }
        }
      }
    }
  }
}

const edge_cases: [u32] = [0, 0, 1, 50, 99, 100, 101, 300, 4990, 5000, 0xffff_ffff]

fn draw_signal(edit rng: Rng) -> List<u32> {
  size = rng.below(24)
  List.filled_by(size, _ => edge_cases[rng.below(edge_cases.size)])
}

// Returns all that a reader can learn of these pulses.
fn described(pulses: Pulses, from: Size, to: Int) -> List<(Size, u32, Blur, Blur)> {
  List.filled_by(max(to - from, 0), offset => {
    at = from + offset
    (pulses.index_of(at), pulses.durations[at], pulses.edge(at), pulses.edge(at + 1))
  })
}

test "a live filter ends with the pulses of the whole capture" (seed: u64) {
  var rng = random.new(seed)
  for _ in 0..300 {
    signal = draw_signal(edit rng)
    var live = LiveFilter(filter)
    for index, duration in signal { live.add(duration, index) }
    live.finish(signal.size)
    expect live.pulses == filter.apply(signal)
  }
}

test "only a live filter's last pulse changes, whatever it has forgotten" (seed: u64) {
  var rng = random.new(seed)
  for _ in 0..100 {
    signal = draw_signal(edit rng)
    whole = filter.apply(signal)
    var live = LiveFilter(filter), forgotten = 0
    for index, duration in signal {
      live.add(duration, index)
      if live.pulses.durations.size > 2 and rng.below(3) == 0 {
        live.forget(2)
        forgotten += 2
      }

      size = live.pulses.durations.size
      expect described(live.pulses, 0, size - 1)
        == described(whole, forgotten, forgotten + size - 1)
      expect live.pulses.index_of(size) <= whole.index_of(forgotten + size)
    }
  }
}
