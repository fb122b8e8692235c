import pulses { Code, Description, Fit, GapWidths }
import ./generated { Message, Recipe }
import ./samples { fob, nec, samples, send, sony }

fn ranked(descriptions: [Description], capture: [u32]) -> List<Fit> {
  pulses.rank(descriptions.map(description => Code(description)), capture)
}

test "the code that sent a capture comes first" (rest: Message) {
  for index, description in samples() {
    frame = send(description, "0110" + pulses.format_bits(rest))
    best = ranked(samples(), frame + frame)[0]
    expect best == Fit {
      code_index: index,
      name: description.name,
      matched: 2 * frame.size,
      frames: 2,
      faults: 0,
      deviation: 0.0,
    }
  }
}

test "of two codes that both read a capture, the one with the closer widths comes first" {
  slower = Description {
    name: "slower",
    lead_in: [9900, 4950],
    scheme: :gap_width(GapWidths { pulse: 616, zero: 616, one: 1859 }),
  }

  fits = ranked([slower, nec()], send(nec(), "0110"))
  expect fits.map(fit => (fit.code_index, fit.frames)) == [(1, 1), (0, 1)]
  expect (fits[1].deviation - 1.0 / 11.0).abs() < 0.000_001
  expect ranked([nec(), slower], send(slower, "0110"))[0].name == "slower"
}

test "codes that differ only in their number of bits are told apart" {
  variants = [2, 3, 4].map(count => Description { ..sony(), name: "{count}", bit_counts: [count] })
  expect ranked(variants, send(sony(), "101"))[0].name == "3"
}

test "a damaged frame counts for more than a stray pulse that another code can read" {
  var damaged = send(nec(), "01100101")
  damaged[13] = 1000
  fits = ranked([fob(), nec()], [350, 30_000] + damaged)
  expect fits.map(fit => (fit.code_index, fit.matched, fit.frames)) == [(1, 13, 0), (0, 2, 1)]
}

test "of two codes that match as much, the one with fewer faults comes first" {
  // The short gap makes a separate burst of each pulse that isn't a lead-in.
  short_gap = Description { ..sony(), gap: 2000 }
  fits = ranked([short_gap, sony()], send(sony(), "1") + [600, 3000, 600, 3000, 600])
  expect fits.map(fit => (fit.code_index, fit.matched, fit.faults)) == [(1, 4, 1), (0, 4, 3)]
}

test "a duration is counted once, even if two frames tried to read it" {
  description = Description { ..sony(), lead_in: [600, 3000, 600, 600] }
  capture = send(description, "111")[..6] + send(description, "01")
  expect ranked([description], capture)[0].matched == capture.size
}

test "a slow code gets no credit for frames that it merges away as glitches" {
  slow = Description {
    name: "slow",
    scheme: :gap_width(GapWidths { pulse: 100_000, zero: 100_000, one: 300_000 }),
  }

  fits = ranked([slow, sony()], [100_000, 2_000_000] + send(sony(), "0110"))
  expect fits.map(fit => (fit.code_index, fit.matched)) == [(1, 10), (0, 1)]
}

test "codes that tie keep their order" {
  expect ranked(samples(), []).map(fit => fit.code_index) == [0, 1, 2, 3, 4]
  expect ranked([], [500]).is_empty()
}

test "every code is listed once, in order of fit" (recipes: List<Recipe>, durations: List<u16>) {
  codes = recipes.filter_map(recipe => recipe.code())
  fits = pulses.rank(codes, durations.map(duration => u32(duration)))
  expect fits.map(fit => fit.code_index).sorted() == List.filled_by(codes.size, index => index)
  expect fits.map(fit => -fit.matched).is_sorted()
  expect fits.all(fit => 0 <= fit.matched <= durations.size and fit.deviation.is_finite())
}
