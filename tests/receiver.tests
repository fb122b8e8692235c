// A receiver that listens under several codes.

import pulses { Code, Description, Receiver, Report, Source }
import random
import ./alone
import ./mixing { start_of }
import ./readings { shown }
import ./samples { bits, codes_of, fob, jvc, nec, rc5, repeat, send, sony }
import ./signals { draw_codes, draw_signal }

fn received(descriptions: [Description], capture: [u32]) -> Text {
  shown(pulses.receive(codes_of(descriptions), capture))
}

test "pieces join into one signal, even through glitches and zeros" {
  var receiver = Receiver([Code(sony())])
  pieces: List<List<u32>> = [
    [2400, 600, 500],
    [40],
    [],
    [660, 600, 300, 0],
    [300, 9000, 30],
    [20000],
  ]
  expect pieces.map(piece => shown(receiver.feed(piece)))
    == ["", "", "", "", "Sony: '10' from 0 to 9", ""]
  expect receiver.finish().is_empty()
}

test "a held key gives its frame and its repeats, with no fault" {
  var receiver = Receiver(codes_of([nec(), repeat()]))
  reports = receiver.feed([
    9000, 4500, 560, 1690, 560, 560, 560, 40000, 9000, 2250, 560, 96000, 9000, 2250, 560, 96000,
  ])

  expect shown(reports)
    == "NEC: '10' from 0 to 7, Repeat: '' from 8 to 11, Repeat: '' from 12 to 15"
  expect reports.map(report => report.sources[0].code_index) == [0, 1, 1]
  expect receiver.finish().is_empty()
}

test "a damaged frame gets only the fault of the code that read furthest" {
  var receiver = Receiver(codes_of([rc5(), sony(), nec()]))
  reports = receiver.feed([9000, 4500, 560, 1690, 560, 1000, 560, 40000, 2400, 600, 1200, 40000])
  expect shown(reports) == "NEC: misfit at 5 from 0, Sony: '1' from 8 to 11"
  expect reports[0].reading is :fault(fault) and fault.bits_so_far == bits("1")
}

test "a frame that another code's interrupts keeps its fault" {
  capture: List<u32> = [2400, 600, 1200, 600, 9000, 4500, 560, 560, 560]
  reports = pulses.receive(codes_of([nec(), sony()]), capture)
  expect shown(reports) == "Sony: misfit at 4 from 0, NEC: '0' from 4 to 9"
  expect reports[0].reading is :fault(fault) and fault.bits_so_far == bits("1")
}

test "a frame that two codes read is ambiguous, unless it's clean under one" {
  capture: List<u32> = [8700, 4350, 540, 1640, 540, 40000, 9000, 4500, 560, 1690, 560]
  reports = pulses.receive(codes_of([nec(), jvc()]), capture)
  expect shown(reports) == "NEC and JVC: ambiguous at 0 from 0, NEC: '1' from 6 to 11"
  expect reports[0].reading is :fault(fault) and fault.bits_so_far.is_empty()
  expect reports[0].sources
    == [Source { code_index: 0, name: "NEC" }, Source { code_index: 1, name: "JVC" }]
}

test "noise gets one fault, from the first code, and doesn't hide the frame after it" {
  var receiver = Receiver(codes_of([sony(), nec()])), reports = List<Report>()
  for index in 0..10_000 { reports.append(receiver.feed([u32(200 + index % 2 * 50)])) }
  for duration in send(nec(), "1") { reports.append(receiver.feed([duration])) }
  expect shown(reports) == "Sony: no lead-in at 0 from 0, NEC: '1' from 10000 to 10005"
}

test "a damaged frame can spell another code's message, unless bit counts rule it out" {
  clipped = send(sony(), "000000000000")[2..]
  expect received([sony(), rc5()], clipped) == "RC-5: '11111111111' from 0 to 23"
  expect received([sony(), Description { ..rc5(), bit_counts: [13] }], clipped)
    == "RC-5: wrong count at 23 from 0"
}

test "one code's gap can be too short for the next code" {
  first: List<u32> = [350, 1050, 1050]
  second = send(rc5(), "01")
  expect received([fob(), rc5()], first + [8535] + second)
    == "fob: '01' from 0 to 3, RC-5: '01' from 4 to 7"
  expect received([fob(), rc5()], first + [8534] + second)
    == "fob: '01' from 0 to 3, fob: misfit at 4 from 4"
}

test "a spike in a gap can cost the next code its frame, unless both codes merge it" {
  capture: List<u32> = [2400, 600, 1200, 10_000, 100, 9900, 1050, 350, 350, 20_000]
  same_gap = [sony(), fob()].map(each => Description { ..each, gap: 20_000 })
  expect received(same_gap, capture) == "Sony: '1' from 0 to 3, Sony: no lead-in at 6 from 6"
  expect received(same_gap.map(each => Description { ..each, glitch: 100 }), capture)
    == "Sony: '1' from 0 to 3, fob: '10' from 6 to 9"
}

test "a glitch just before a frame can be another code's fault" {
  capture: List<u32> = [2400, 600, 1200, 20_000, 10, 150, 2400, 600, 600, 20_000]
  expect received([sony(), rc5()], capture)
    == "Sony: '1' from 0 to 3, RC-5: misfit at 4 from 4, Sony: '0' from 6 to 9"
}

test "a code that's given twice can't be told from itself" {
  expect received([sony(), sony()], send(sony(), "1")) == "Sony and Sony: ambiguous at 0 from 0"
}

test "a frame with only a glitch after it has no gap, so it ends with the signal" {
  expect received([sony()], [2400, 600, 1200, 3000, 40]) == "Sony: '1' from 0 to 5"
  expect received([sony()], [2400, 600, 1200, 9000, 40]) == "Sony: '1' from 0 to 3"
}

test "with no codes, or no pulses, there's nothing to report" {
  expect received([], send(sony(), "1")) == ""
  expect received([sony(), nec()], each([], [0], [0, 50_000], [10])) == ""
}

test "ending the signal leaves the receiver as new" {
  var receiver = Receiver(codes_of([nec(), sony()]))
  _ = receiver.feed(each([9000], [9000, 50_000], [2400, 600, 1200, 10, 10], [700, 700, 700]))
  _ = receiver.finish()
  expect receiver.finish().is_empty()
  expect shown(receiver.feed(send(sony(), "01"))) == "Sony: '01' from 0 to 5"
}

test "however a signal is cut, its readings are the model's" (seed: u64) {
  var rng = random.new(seed)
  for _ in 0..20 {
    descriptions = draw_codes(edit rng)
    signal = draw_signal(edit rng, descriptions)
    var receiver = Receiver(codes_of(descriptions)), reports = List<Report>(), at = 0
    while at < signal.size {
      piece = signal[at..].first_items(rng.below(12))
      reports.append(receiver.feed(piece))
      at += piece.size
    }

    reports.append(receiver.finish())
    expect reports == alone.reports_of(descriptions, signal)
    expect reports == pulses.receive(codes_of(descriptions), signal)
  }
}

test "readings are in order, and no pulse is in two frames" (seed: u64) {
  var rng = random.new(seed)
  for _ in 0..20 {
    descriptions = draw_codes(edit rng)
    var last_start = -1, last_end = 0
    for report in pulses.receive(codes_of(descriptions), draw_signal(edit rng, descriptions)) {
      expect start_of(report.reading) > last_start
      last_start = start_of(report.reading)
      if report.reading is :frame(frame) {
        expect last_end <= frame.start < frame.end
        last_end = frame.end
      }
    }
  }
}

test "any durations at all get the model's readings" (signal: List<u32>) {
  descriptions = [rc5(), sony(), nec(), repeat(), jvc()]
  expect pulses.receive(codes_of(descriptions), signal) == alone.reports_of(descriptions, signal)
}
