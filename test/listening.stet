// Gives a receiver millions of durations, one at a time. Work that grew faster than the signal
// would keep this from finishing. A number as its argument sets how many durations each signal has,
// so that memory can be measured. It then leaves out the last two signals, whose long frames do
// take memory.

import pulses { Code, Description, GapWidths, PulseWidths, Receiver, Report, Transitions }
import random

const size = 2_000_000

// How many reports there were, and the first and last of them.
data Tally { count: Size = 0, first: Report? = none, last: Report? = none }

fn Tally.add(edit self, reports: [Report]) {
  for report in reports {
    @count += 1
    if @first is none { @first = report }
    @last = report
  }
}

// Feeds the pattern until there are `count` durations, and then the ending, but never finishes.
fn listen(name: Str, codes: [Code], pattern: [u32], count: Int, ending: [u32]) -> Tally {
  started = Clock.monotonic()
  var receiver = Receiver(codes), tally = Tally {}
  for index in 0..count {
    duration = pattern[index % pattern.size]
    tally.add(receiver.low_for(duration / 2))
    tally.add(receiver.feed([duration]))
  }

  for duration in ending { tally.add(receiver.feed([duration])) }
  Console.print("{name}: {Clock.monotonic() - started}")
  tally
}

fn ensure(is_right: Bool) {
  if not is_right { panic("a long signal was misread") }
}

fn main() {
  nec = Code(Description {
    name: "NEC",
    lead_in: [9000, 4500],
    scheme: :gap_width(GapWidths { pulse: 560, zero: 560, one: 1690 }),
  })

  sony = Code(Description {
    name: "Sony",
    lead_in: [2400, 600],
    scheme: :pulse_width(PulseWidths { zero: 600, one: 1200, after_zero: 600, after_one: 600 }),
  })

  rc5 = Code(Description {
    name: "RC-5",
    scheme: :mid_bit(Transitions { half_bit: 889, one: :rising }),
  })

  asked = Env.args().first().map(argument => argument.to_int() else panic("expected a number"))
  noise_size = asked else 10_000_000
  one: List<u32> = [9000, 4500, 560, 1690, 560, 40_000]
  idle = listen("an idle radio", [sony, nec], [200, 250], noise_size, one)
  ensure(idle.count == 2)
  ensure(
    idle.first is some(Report { reading: :fault(fault), sources: [source] })
      and source.name == "Sony"
      and fault.index == 0
      and fault.reason is :no_lead_in(_)
  )
  ensure(
    idle.last is some(Report { reading: :frame(frame), sources: [source] })
      and source.name == "NEC"
      and frame.bits == [true]
      and (frame.start, frame.end) == (noise_size, noise_size + 5)
  )

  codes = [rc5, sony, nec]
  count = asked else size
  gap: List<u32> = [560, 40_000]
  ensure(listen("only lead-ins", codes, [9000, 4500], count, []).count > count / 2 - 10)
  ensure(listen("only glitches", codes, [10], count, gap).count == 1)
  ensure(listen("only zeros", codes, [0], count, gap).count <= 1)
  ensure(listen("one endless high", codes, [0xffff_ffff, 1], count, gap).count == 1)
  ensure(listen("one endless low", codes, [10, 0xffff_ffff], count, one).count == 1)

  counted = Code(Description {
    name: "RC-5",
    scheme: :mid_bit(Transitions { half_bit: 889, one: :rising }),
    bit_counts: [13],
  })

  tone = listen("a steady tone", [counted], [1000], asked else 3_000_000, [])
  ensure(tone.count == 1 and tone.first?.reading is some(:fault(overrun)) and overrun.index == 27)

  var rng = random.new(1)
  noise = List.filled_by(10_000, _ => u32(rng.below(3000)))
  _ = listen("random noise", codes, noise, count, gap)

  bits = List.filled_by(size / 2, _ => rng.below(2) == 1)
  ensure(listen("many frames", codes, nec.encode(bits[..38]), count, []).count == count / 80)
  if asked is not none { return }

  jittered = nec.encode(bits).map(width => u32(Int(width) * (90 + rng.below(21)) / 100))
  long = listen("one long frame", codes, jittered, jittered.size, [])
  ensure(long.count == 1 and long.last?.reading is some(:frame(frame)) and frame.bits == bits)

  // The second code's frames are all held until the first code's one frame ends.
  patient = Code(Description {
    name: "patient",
    scheme: :pulse_width(PulseWidths { zero: 2400, one: 600, after_zero: 600, after_one: 15_000 }),
  })

  inside =
    listen("frames inside a long one", [patient, sony], sony.encode([false]), size, [600, 1 << 30])
  ensure(inside.count >= size / 4)
}
