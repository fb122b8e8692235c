import pulses { Code, Description, Fit, GapWidths, PulseWidths }
import random { Rng }
import ./generated { Message, Recipe, draw_bit_like_lead_in, draw_description, draw_message }
import ./model
import ./samples { fob, nec, rc5, repeat, samples, send, sony }
import ./senders { jittered, one_percent }

fn ranked(descriptions: [Description], capture: [u32]) -> List<Fit> {
  pulses.rank(descriptions.map(description => Code(description)), capture)
}

test "the code that sent a capture comes first" (rest: Message) {
  for index, description in samples() {
    frame = send(description, "0110" + pulses.format_bits(rest))
    best = ranked(samples(), frame + frame)[0]
    expect best == Fit {
      code_index: index,
      name: description.name,
      matched: 2 * frame.size,
      in_frames: 2 * frame.size,
      frames: 2,
      faults: 0,
      deviation: 0.0,
    }
  }
}

test "of two codes that both read a capture, the one with the closer widths comes first" {
  slower = Description {
    name: "slower",
    lead_in: [9900, 4950],
    scheme: :gap_width(GapWidths { pulse: 616, zero: 616, one: 1859 }),
  }

  fits = ranked([slower, nec()], send(nec(), "0110"))
  expect fits.map(fit => (fit.code_index, fit.frames)) == [(1, 1), (0, 1)]
  expect (fits[1].deviation - 1.0 / 11.0).abs() < 0.000_001
  expect ranked([nec(), slower], send(slower, "0110"))[0].name == "slower"
}

test "codes that differ only in their number of bits are told apart" {
  variants = [2, 3, 4].map(count => Description { ..sony(), name: "{count}", bit_counts: [count] })
  expect ranked(variants, send(sony(), "101"))[0].name == "3"
}

test "a stray pulse that's a frame outranks a damaged frame, unless bit counts rule it out" {
  var damaged = send(nec(), "01100101")
  damaged[13] = 1000
  fits = ranked([fob(), nec()], [350, 30_000] + damaged)
  expect fits.map(fit => (fit.code_index, fit.matched, fit.frames)) == [(0, 3, 1), (1, 18, 0)]

  counted = ranked([Description { ..fob(), bit_counts: [24] }, nec()], [350, 30_000] + damaged)
  expect counted.map(fit => (fit.code_index, fit.matched, fit.frames)) == [(1, 18, 0), (0, 2, 0)]
}

test "of two codes that match as much, the one with fewer faults comes first" {
  // The short gap makes a separate burst of each pulse that isn't a lead-in.
  short_gap = Description { ..sony(), gap: 2000 }
  fits = ranked([short_gap, sony()], send(sony(), "1") + [800, 3000, 800, 3000, 800])
  expect fits.map(fit => (fit.code_index, fit.matched, fit.faults)) == [(1, 4, 1), (0, 4, 3)]
}

test "a duration is counted once, even if two frames tried to read it" {
  description = Description { ..sony(), lead_in: [600, 3000, 600, 600] }
  capture = send(description, "111")[..6] + send(description, "01")
  expect ranked([description], capture)[0].matched == capture.size
}

test "a slow code gets no credit for frames that it merges away as glitches" {
  slow = Description {
    name: "slow",
    scheme: :gap_width(GapWidths { pulse: 100_000, zero: 100_000, one: 300_000 }),
  }

  fits = ranked([slow, sony()], [100_000, 2_000_000] + send(sony(), "0110"))
  expect fits.map(fit => (fit.code_index, fit.matched)) == [(1, 10), (0, 1)]
}

test "codes that tie keep their order" {
  expect ranked(samples(), []).map(fit => fit.code_index) == [0, 1, 2, 3, 4]
  expect ranked([], [500]).is_empty()
}

test "every code is listed once, in order of fit" (recipes: List<Recipe>, durations: List<u16>) {
  codes = recipes.filter_map(recipe => recipe.code())
  fits = pulses.rank(codes, durations.map(duration => u32(duration)))
  expect fits.map(fit => fit.code_index).sorted() == List.filled_by(codes.size, index => index)
  expect fits.map(fit => (-fit.in_frames, -fit.matched)).is_sorted()
  expect fits.all(
    fit => fit.in_frames <= fit.matched <= durations.size and fit.deviation.is_finite()
  )
}

test "the pulses before a fault count toward the deviation, and can settle a tie" {
  slower = Description { ..sony(), name: "slower", lead_in: [2640, 660] }
  fits = ranked([sony(), slower], [2640, 660, 5000])
  expect fits.map(fit => (fit.code_index, fit.matched, fit.faults)) == [(1, 2, 1), (0, 2, 1)]
  expect fits[0].deviation == 0.0
  expect (fits[1].deviation - 0.1).abs() < 0.000_001
}

test "a fit's numbers are those of the frames that were sent, whole or broken" (seed: u64) {
  var rng = random.new(seed)
  for description in samples() {
    var capture = List<u32>(), matched = 0, faults = 0, total_deviation = 0.0
    for _ in 0..4 {
      clean = Code(description).encode(draw_message(edit rng))
      var frame = jittered(clean, 100, 8 * one_percent, :half_at_limits, edit rng)
      is_broken = rng.below(2) == 0
      good = if is_broken { rng.below(frame.size - 1) } else { frame.size - 1 }
      if is_broken {
        frame[good] = 200
        faults += 1
      }

      // A whole frame's gap is matched too, and counts as an average pulse of that frame.
      count = if is_broken { good } else { good + 1 }
      for at in 0..good {
        total_deviation += (F64(frame[at]) / F64(clean[at]) - 1.0).abs() * F64(count) / F64(good)
      }

      // The pulses between a fault and the gap are still within tolerance of their widths.
      for at in good + 1..frame.size - 1 {
        if clean[at] == 4500 { continue }  // NEC's lead-in has the only one that's like no bit's.
        total_deviation += (F64(frame[at]) / F64(clean[at]) - 1.0).abs()
        matched += 1
      }

      matched += count
      capture += frame
    }

    fit = ranked([description], capture)[0]
    expect (fit.matched, fit.frames, fit.faults) == (matched, 4 - faults, faults)
    expect (fit.deviation * F64(matched) - total_deviation).abs() < 0.000_001
  }
}

test "codes that are much alike are ordered by all four measures, and then as given" (seed: u64) {
  var rng = random.new(seed)
  alike = List.filled_by(12, _ => Description {
    ..sony(),
    lead_in: [2000 + 400 * rng.below(4), 600],
    bit_counts: [1 + rng.below(3)],
    gap: u32(2000 + 10_000 * rng.below(2)),
  })

  capture = send(sony(), "10") + [600, 3000, 600, 20_000] + send(sony(), "011")
  keys = ranked(alike, capture)
    .map(fit => (-fit.in_frames, -fit.matched, fit.faults, fit.deviation, fit.code_index))
  for at in 1..keys.size { expect keys[at - 1] < keys[at] }
}

test "a frame whose lead-in was clipped still puts its code first" {
  expect ranked([rc5(), sony()], [1200, 600, 1200, 600, 600, 600, 1200, 600, 600]) == [
    Fit {
      code_index: 1,
      name: "Sony",
      matched: 8,
      in_frames: 0,
      frames: 0,
      faults: 1,
      deviation: 0.0,
    },
    Fit {
      code_index: 0,
      name: "RC-5",
      matched: 0,
      in_frames: 0,
      frames: 0,
      faults: 1,
      deviation: 0.0,
    },
  ]
}

test "after a fault, the pulses that are within tolerance of a bit's are matched" {
  fit = ranked([sony()], [2400, 600, 600, 2000, 1320, 600, 800, 600, 600, 30_000])[0]
  expect (fit.matched, fit.frames, fit.faults) == (7, 0, 1)
  expect (fit.deviation - 0.1 / 7.0).abs() < 0.000_001
}

test "a pulse that's passed over is measured from the nearest width, or the longer of two" {
  widths = PulseWidths { zero: 600, one: 1200, after_zero: 500, after_one: 600 }
  description = Description { ..sony(), scheme: :pulse_width(widths) }
  expect ranked([description], [5000, 548, 5000])[0].deviation == 48.0 / 500.0
  expect ranked([description], [5000, 550, 5000])[0].deviation == 50.0 / 600.0
}

test "a blurred pulse that's passed over may have any duration that its glitches allow" {
  fit = ranked([Description { ..sony(), tolerance: 5 }], [5000, 600, 50, 100, 450])[0]
  expect (fit.matched, fit.deviation) == (2, 0.0)
}

test "wherever a frame has one bad duration, only a frame that damage made outranks its code" (
  rest: Message,
) {
  for index, description in samples() {
    frame = send(description, "01100101" + pulses.format_bits(rest))
    for at in 0..frame.size - 1 {
      var damaged = copy frame
      damaged[at] *= 3
      for fit in ranked(samples(), damaged) {
        if fit.code_index == index { break }
        expect Code(samples()[fit.code_index])
          .decode(damaged)
          .any(reading => { reading is :frame(made) and made.start <= at < made.end })
      }
    }
  }
}

// Draws three frames with no glitches. Some are cut short, and some durations are far too long.
fn draw_damaged(edit rng: Rng, code: Code) -> List<u32> {
  var capture = List<u32>()
  for _ in 0..3 {
    frame = code.encode(draw_message(edit rng))
    size = if rng.below(2) == 0 { frame.size } else { 2 * rng.below(frame.size / 2) }
    for width in frame[..size] {
      percent = match rng.below(8) {
        0 => 300
        1 | 2 => 65 + rng.below(71)
        else => 100
      }

      capture.push(u32(Int(width) * percent / 100))
    }
  }

  capture
}

test "under any code, each pulse is matched once if it was read, or is passed over and like a bit's" (
  seed: u64,
) {
  var rng = random.new(seed)
  for _ in 0..50 {
    for description in [draw_description(edit rng), draw_bit_like_lead_in(edit rng)] {
      code = Code(description)
      capture = draw_damaged(edit rng, code)
      readings = code.decode(capture)

      // Each step overrules the one before, and the first reading of a pulse overrules the rest.
      var deviations = List.filled_by(capture.size, at => {
        model.deviation_from_bits(description, at % 2 == 0, capture[at])
      })

      for reading in readings {
        if reading is :fault(fault) and fault.index < capture.size {
          deviations[fault.index] = none
        }
      }

      for reading in readings.reversed() {
        match reading {
          :frame(frame) => for at in frame.start..frame.end { deviations[at] = frame.deviation }
          :fault(fault) => for at in fault.start..fault.index { deviations[at] = fault.deviation }
        }
      }

      matched = deviations.filter_map(deviation => deviation)
      fit = ranked([description], capture)[0]
      expect fit.matched == matched.size
      expect fit.in_frames == readings.sum(reading => if reading is :frame(frame) {
        frame.end - frame.start
      } else {
        0
      })

      expect (fit.deviation * F64(fit.matched) - matched.sum()).abs() < 0.000_001
    }
  }
}

test "glitches don't put a code that reads nothing first" {
  capture: List<u32> = [889, 889, 400, 90, 399, 889, 400, 90, 399, 889, 400, 90, 399, 14_224]
  fits = ranked([fob(), rc5()], capture)
  expect fits.map(fit => (fit.name, fit.in_frames, fit.matched, fit.frames, fit.faults))
    == [("RC-5", 8, 8, 1, 0), ("fob", 0, 9, 0, 1)]
}

test "noise after a frame doesn't put a code that reads nothing first" {
  capture = send(sony(), "10") + List.filled_by(60, at => u32(1000 - 100 * (at % 2)))
  best = ranked([rc5(), sony()], capture)[0]
  expect (best.name, best.in_frames, best.matched, best.frames, best.faults)
    == ("Sony", 6, 35, 1, 1)
}

test "whatever noise follows a frame, codes that read a frame come before those that don't" (
  seed: u64,
) {
  var rng = random.new(seed)
  for description in samples() {
    frame = Code(description).encode(draw_message(edit rng))
    capture = frame + List.filled_by(200, _ => u32(rng.below(3000)))
    fits = ranked(samples() + [draw_description(edit rng)], capture)
    expect fits[0].frames > 0 and fits.map(fit => fit.frames == 0).is_sorted()
  }
}

test "a key that's held for long puts its repeats ahead of its frame" {
  held: List<u32> = [9000, 2250, 560, 96_000]
  capture: List<u32> = [9000, 4500, 560, 1690, 560, 560, 560, 40_000] + held + held + held
  fits = ranked([nec(), repeat()], capture)
  expect fits.map(fit => (fit.name, fit.in_frames, fit.matched, fit.frames, fit.faults))
    == [("Repeat", 12, 18, 3, 1), ("NEC", 8, 14, 1, 3)]
}

test "a damaged frame from a slow sender can put another code first" {
  fits = ranked([sony(), rc5()], [2880, 720, 4320, 760, 760, 760, 760, 760, 760, 17_280])
  expect fits.map(fit => (fit.name, fit.matched, fit.frames)) == [("RC-5", 7, 0), ("Sony", 2, 0)]
}
