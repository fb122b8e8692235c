// When a receiver returns its readings, and what it makes of a low that's still going on.

import pulses { Code, Description, GapWidths, Receiver, Report }
import random
import ./alone
import ./mixing { start_of }
import ./readings { shown, without_end }
import ./samples { codes_of, nec, repeat, sony }
import ./signals { draw_codes, draw_signal }

test "a frame comes as soon as the line is said to have been low for a gap" {
  var receiver = Receiver([Code(sony())])
  expect receiver.feed([2400, 600, 1200]).is_empty()
  expect receiver.feed([600, 600]).is_empty()
  expect receiver.low_for(8639).is_empty()
  expect shown(receiver.low_for(8640)) == "Sony: '10' from 0 to 5"
  expect receiver.feed([30000, 2400, 600, 600]).is_empty()
  expect shown(receiver.finish()) == "Sony: '0' from 6 to 9"
}

test "a low that turns out shorter counts as the longest that was said" {
  var receiver = Receiver([Code(sony())])
  expect receiver.feed([2400, 600, 1200]).is_empty()
  expect shown(receiver.low_for(9000)) == "Sony: '1' from 0 to 3"
  reports = receiver.feed([each(600, 0), 2400, 600, 600])
  expect shown(reports + receiver.finish()) == "Sony: '0' from 4 to 7"
}

test "a low that never comes counts as the longest that was said" {
  var receiver = Receiver([Code(sony())])
  _ = receiver.feed([2400, 600, 1200])
  expect receiver.low_for(1000).is_empty() and receiver.low_for(0).is_empty()
  expect shown(receiver.finish()) == "Sony: cut off at 3 from 0"
}

test "saying that the line is low does nothing while a high is due" {
  var receiver = Receiver([Code(sony())])
  expect receiver.low_for(50_000).is_empty()
  _ = receiver.feed([2400, 600, 1200, 600])
  expect receiver.low_for(50_000).is_empty()
  expect shown(receiver.feed([600, 9000])) == "Sony: '10' from 0 to 5"
}

test "a fault at a low waits for it to end, and gives its whole length" {
  var receiver = Receiver([Code(nec())])
  _ = receiver.feed([9000])
  expect receiver.low_for(20_000).is_empty()
  expect receiver.feed(each([25_000], [300, 0, 24_700], [20_000, 40, 4960])).is_empty()
  expect receiver.feed([9000]) is [Report { reading: :fault(fault), .. }]
    and "{fault}" == "duration 1 isn't part of a lead-in: a low of 25000, expected 3375 to 5625"
}

test "a fault at a low that's dropped doesn't hold up the frame that drops it" {
  longer = Description { ..nec(), name: "longer", lead_in: [9000, 2250, 560, 2250, 9000, 4500] }
  var receiver = Receiver(codes_of([longer, repeat()]))
  _ = receiver.feed([9000, 2250, 560])
  expect shown(receiver.low_for(50_000)) == "Repeat: '' from 0 to 3"
}

test "the longest gap, and lows too long to count, are read as in a capture" {
  description = Description { ..nec(), gap: u32.max_value(), tolerance: 0, drift: 0 }
  before: List<u32> = each([9000], [9000, 4500, 560, 1690, 560])
  low: List<u32> = each([0xffff_ffff, 0, 9], [0xffff_ffff, 9, 9], [9, 9, 0xffff_ffff])
  capture = before + low + each([], [9], [9, 9, 9000], [9000])
  expect pulses.receive([Code(description)], capture).map(report => without_end(report.reading))
    == Code(description).decode(capture).map(without_end)
}

// What a receiver has been told, as a capture.
type Told { durations: List<u32> = [], said: Map<Size, u32> = Map() }

// Returns the capture in which each low is whole, and is at least as long as was said.
fn Told.capture(self) -> List<u32> {
  var capture = copy @durations
  if @said.has(capture.size) { capture.push(0) }

  var first: Size? = none
  for at in 0..capture.size {
    if at % 2 == 0 {
      if capture[at] > 0 { first = none }
    } else if capture[at] > 0 or @said.has(at) {
      low = first else at
      first = low
      given = @durations[low..min(at + 1, @durations.size)].sum()
      length = max(given, max(@said.get(at) else 0, capture[low]))
      capture[at] = 0
      capture[low] = u32(length)
    }
  }

  capture
}

// Returns how many of a signal's readings are due once this much of it has been told.
fn count_due(descriptions: [Description], told: [u32], reports: [Report]) -> Size {
  low = told.find_last_where(duration => duration > 0) else return 0
  if low % 2 == 0 or descriptions.any(each => told[low] < alone.least_gap(each)) { return 0 }

  reports.find_where(report => {
    merged = alone.pulses_of(descriptions[report.sources[0].code_index], told)
    start_of(report.reading) > low
      or (report.reading is :fault(fault) and merged.last()?.index == fault.index)
  }) else reports.size
}

test "readings are returned once they're due, and no later duration changes them" (seed: u64) {
  var rng = random.new(seed)
  for _ in 0..10 {
    descriptions = draw_codes(edit rng)
    var receiver = Receiver(codes_of(descriptions)), told = Told {}
    var reports = List<Report>(), moments = List<(List<u32>, Size)>()
    for index, duration in draw_signal(edit rng, descriptions) {
      while rng.below(4) == 0 {
        said = u32(if rng.below(8) == 0 { rng.below(200_000) } else { rng.below(duration + 1) })
        if index % 2 == 1 and said > (told.said.get(index) else 0) { told.said[index] = said }
        reports.append(receiver.low_for(said))
        moments.push((told.capture(), reports.size))
      }

      if rng.below(100) == 0 { break }
      told.durations.push(duration)
      reports.append(receiver.feed([duration]))
      moments.push((told.capture(), reports.size))
    }

    reports.append(receiver.finish())
    expect reports == alone.reports_of(descriptions, told.capture())
    for (so_far, returned) in moments {
      expect returned >= count_due(descriptions, so_far, reports)
    }
  }
}

// To this code, NEC's lows are glitches, and so is a whole frame of Sony's.
fn slow() -> Description {
  Description {
    name: "slow",
    lead_in: [400_000, 200_000],
    scheme: :gap_width(GapWidths { pulse: 40_000, zero: 40_000, one: 120_000 }),
  }
}

test "a high that never ends under one code doesn't hold up another's readings" {
  var receiver = Receiver(codes_of([slow(), nec()]))
  before: List<u32> = each([], [9000, 20_000, 9000, 20_000])
  var count = receiver.feed(before).size
  for _ in 0..1000 { count += receiver.feed([9000, 4500]).size }
  expect count > 990
}

test "a fault that's kept holds up later readings until its pulse ends under its own code" {
  var receiver = Receiver(codes_of([slow(), sony()]))
  expect receiver.feed([400_000, 900_000, 2400, 600, 600, 900_000]).is_empty()
  expect shown(receiver.feed([400_000])) == "slow: no lead-in at 1 from 0, Sony: '0' from 2 to 5"
}
