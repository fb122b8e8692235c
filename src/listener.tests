import random
import ../tests/readings { without_end }
import ../tests/samples { nec, rc5, send, sony }
import ../tests/signals { draw_code, draw_signal }

// Returns what a listener has found once it has heard these durations.
fn found_in(description: Description, signal: [u32]) -> List<Candidate> {
  var listener = Listener(Code(description)), found = Deque<Candidate>()
  for index, duration in signal { listener.hear(duration, index, edit found) }
  found.into_list()
}

test "a frame is found once its gap is long enough, and ends where that begins" {
  expect found_in(sony(), [2400, 600, 1200, 8639]).is_empty()
  expect found_in(sony(), [2400, 600, 1200, 8640]) is [found]
    and found.is_clean
    and found.reading is :frame(frame)
    and (frame.start, frame.end) == (0, 3)
}

test "a fault at a gap is unfinished until the gap ends" {
  expect found_in(nec(), [9000, 20_000, 30, 5000]) is [found] and found.is_unfinished
  expect found_in(nec(), [9000, 20_000, 30, 5000, 9000]) is [found]
    and not found.is_unfinished
    and found.reading is :fault(Fault { reason: :no_lead_in(misfit), .. })
    and misfit.duration == 25_030
}

// Returns the start of each reading that a listener has found, and whether it's a frame.
fn starts_in(description: Description, signal: [u32]) -> List<(Size, Bool)> {
  found_in(description, signal).map(each => (each.start(), each.reading is :frame(_)))
}

test "a lead-in with no gap before it is waited for, however long it is" {
  lead_in = List.filled(2 * each(1..=6), Width(600)) + [600, 3000]
  description = Description { ..sony(), lead_in }
  expect starts_in(description, [5000, 600] + send(description, "01")) == [(0, false), (2, true)]
}

test "a frame that overlaps an ambiguous one's lead-in is waited for, to see if it's clean" {
  description = Description { ..sony(), lead_in: [1600, 600, 1400, 600], drift: 0, gap: 1100 }
  var signal: List<u32> = [1600, 100, 100, 700] + send(description, "0".repeat(each(1..=8)))
  expect starts_in(description, signal) == [(0, false), (4, true)]

  signal[signal.size - 2] += 1
  expect starts_in(description, signal) == [(0, false)]
}

test "a listener finds what decoding does, and nothing before its horizon" (seed: u64) {
  var rng = random.new(seed)
  for _ in 0..30 {
    description = draw_code(edit rng)
    code = Code(description)
    signal = draw_signal(edit rng, [description])
    readings = code.decode(signal)
    var listener = Listener(code), found = Deque<Candidate>()
    for index, duration in signal {
      listener.hear(duration, index, edit found)
      if readings.get(found.size) is some(reading) {
        expect Candidate { reading }.start() >= listener.horizon()
      }
    }

    listener.finish(signal.size, edit found)
    expect found.map(each => without_end(each.reading)) == readings.map(without_end)
    expect not found.any(each => each.is_unfinished)
  }
}

test "a listener keeps few pulses, however long it listens" {
  pattern: List<u32> = each([200, 250], [10], [0], [9000, 4500], [300, 10], send(nec(), "1011"))
  var listener = Listener(Code(each(nec(), sony(), rc5()))), found = Deque<Candidate>()
  for index in 0..1000 {
    listener.hear(pattern[index % pattern.size], index, edit found)
    expect listener.line.pulses.durations.size <= 64
  }
}

test "with bit counts, a listener keeps few pulses of a frame that never ends" (seed: u64) {
  var rng = random.new(seed)
  description = Description { ..draw_code(edit rng), bit_counts: [] }
  endless = Code(description).encode(List.filled_by(500, _ => rng.below(2) == 1))
  var listener = Listener(Code(Description { ..description, bit_counts: [13, 4] }))
  var found = Deque<Candidate>()
  for index, duration in endless {
    listener.hear(duration, index, edit found)
    expect listener.line.pulses.durations.size <= 128
  }
}
