# pulses
Remote controls, tags and simple wires carry bits as the lengths of high and low pulses. This Stet
package turns bits into those lengths, and turns measured lengths back into bits. It merges brief
glitches, follows a sender whose clock is off, and says where a frame broke instead of guessing. It
can also work out which of your codes a capture is in, or listen to a live line under several at once.

Add it to a program with `stet add DIR you/pulses`, where DIR is this folder. Before you rely on it,
read its [limits](#limits), and [what's proved](#whats-proved).

## Sending and decoding
You describe a *code*, which says how bits become pulses. One message in that code is a *frame*. It
may begin with a fixed *lead-in*, and it ends with a long low, which is its *gap*. A *capture* is a
list of measured durations, which may hold many frames.

```stet
import you/pulses { Code, Description, GapWidths }

fn main() {
  code = Code(Description {
    name: "NEC",
    lead_in: [9000, 4500],
    scheme: :gap_width(GapWidths { pulse: 560, zero: 560, one: 1690 }),
    bit_counts: [2],
  })

  // This prints [9000, 4500, 560, 1690, 560, 560, 560, 18000].
  Console.print("{code.encode([true, false])}")

  // This prints 10.
  for reading in code.decode([9400, 4610, 610, 1720, 570, 540, 600]) {
    match reading {
      :frame(frame) => Console.print(pulses.format_bits(frame.bits))
      :fault(fault) => Console.print("{fault}")
    }
  }
}
```

Durations are `u32`s that alternate between high and low, **starting with a high**. Use any unit, as
long as the code uses it too. If your capture starts with a low, put a 0 in front. If your line rests
high, as an infrared receiver's output does, read "high" as "active". A 0 inside a capture is no time
at all, so its two neighbors are one duration.

- `Code(description)` checks a description. It fails with a `BadCode` if, for instance, a duration
  could mean two things.
- `code.encode(bits)` returns one frame and the gap after it, so frames can be joined with `+`. It
  fails if the code doesn't allow that many bits.
- `code.decode(capture)` returns a `:frame` or a `:fault` for each frame, in order. A frame has its
  bits, its place in the capture and the sender's clock. A fault has a reason and the index of the
  duration that caused it. Pulses that could be either of two messages are an `:ambiguous` fault.
  After a fault, decoding picks up at the next valid lead-in or gap.
- `parse_bits(text)` and `format_bits(bits)` convert between bits and text such as "1011".

## Describing a code
A description needs a `name` and one of three schemes.

| `scheme` | Each bit is | For example |
|-|-|-|
| `:pulse_width(PulseWidths { zero, one, after_zero, after_one })` | a high whose width gives its value, and then a low | Sony, radio key fobs |
| `:gap_width(GapWidths { pulse, zero, one })` | a low whose width gives its value, between two highs | NEC |
| `:mid_bit(Transitions { half_bit, one })` | a transition in its middle, where a one is `:rising` or `:falling` | RC-5, Manchester |

Its other fields are optional.

| Field | Default | Meaning |
|-|-|-|
| `lead_in` | none | The durations before the bits, starting with a high. |
| `bit_counts` | one or more | The sizes that a frame may have. |
| `tolerance` | 25 | How many percent a duration may be from its width, either as you gave it or at the sender's current clock. |
| `drift` | 20 | How many percent the sender's clock may be from your widths. With 0, the clock is fixed. |
| `gap` | eight bits, or more after a long lead-in | The low that ends a frame. Tolerance and drift apply, so by default 60% of it is enough. |
| `glitch` | a third of the shortest pulse accepted | The longest duration that's merged into its neighbors. With 0, none is. |
| `period` | none | The time from the start of one frame that you send to the start of the next. |

**Set `bit_counts` if you know them,** since nothing else can show that a frame lost whole bits from
one end. A frame that goes past the largest count ends at the duration that begins the first bit too
many, as a `:wrong_bit_count` fault with `is_too_long` set. Any other wrong count is a fault at the
frame's end.

A mid-bit code with no lead-in opens with a high of one half bit, since a first bit that starts low
would otherwise be lost in the quiet. In RC-5 that's the first start bit, so a frame has 13 more.

Every frame has to end with a gap, or with the end of the capture. Some key fobs repeat a frame with
only a short high and a long low in between. Describe those with no lead-in, that low as the `gap`,
and one more bit for that high.

## Finding a capture's code
`rank(codes, capture)` returns a `Fit` for each code, with the best first.

```stet
import you/pulses { Code, Description, GapWidths, PulseWidths }

fn main() {
  nec = Code(Description {
    name: "NEC",
    lead_in: [9000, 4500],
    scheme: :gap_width(GapWidths { pulse: 560, zero: 560, one: 1690 }),
    bit_counts: [2],
  })

  sony = Code(Description {
    name: "Sony",
    lead_in: [2400, 600],
    scheme: :pulse_width(PulseWidths { zero: 600, one: 1200, after_zero: 600, after_one: 600 }),
    bit_counts: [3],
  })

  // This prints "Sony: frames 1, faults 0", and then "NEC: frames 0, faults 1".
  for fit in pulses.rank([nec, sony], [2450, 580, 1230, 610, 590, 620, 1180, 20_000]) {
    Console.print("{fit.name}: frames {fit.frames}, faults {fit.faults}")
  }
}
```

The best code has the most pulses in its frames (`in_frames`). Ties go to the most pulses `matched` in
all, then the fewest `faults`, and then the closest widths. Pulses after a fault are matched if they
have a bit's width. Some code comes first even if none fits, so look at its `frames`.

demo/main.stet ranks three codes against a damaged recording, and then decodes it. Build it with
`stet build demo/main.stet -o tmp/demo`, and run tmp/demo.

## Sending at a fixed period
While a key is held, a Sony remote starts a frame every 45 ms, whatever its bits. With a `period`, a
frame's last low is the rest of that time. Decoding, ranking and receivers take no notice of it.

```stet
import you/pulses { Code, Description, PulseWidths }

fn main() {
  sony = Code(Description {
    name: "Sony",
    lead_in: [2400, 600],
    scheme: :pulse_width(PulseWidths { zero: 600, one: 1200, after_zero: 600, after_one: 600 }),
    period: 45_000,
    gap: 6000,  // Sony's longest frame, of twenty ones, leaves only 6600.
  })

  // This prints [2400, 600, 1200, 600, 600, 39600], which add up to 45000.
  Console.print("{sony.encode([true, false])}")
}
```

## Listening to a live line
A `Receiver` is made from a list of codes, and reports frames as they happen.

```stet
import you/pulses { Code, Description, PulseWidths, Receiver, Report }

fn main() {
  sony = Code(Description {
    name: "Sony",
    lead_in: [2400, 600],
    scheme: :pulse_width(PulseWidths { zero: 600, one: 1200, after_zero: 600, after_one: 600 }),
    bit_counts: [2],
  })

  // Each time that you poll your driver, feed the durations that have ended since the last time.
  var receiver = Receiver([sony])
  show(receiver.feed([2400, 600, 1200]))
  show(receiver.feed([600, 600]))

  // Then give the time since the last edge, or a frame would wait for the pulse that ends its gap.
  // This prints "Sony: 10".
  show(receiver.low_for(10_000))

  show(receiver.finish())
}

fn show(reports: [Report]) {
  for report in reports {
    names = report.sources.map(source => source.name).join(" or ")
    match report.reading {
      :frame(frame) => Console.print("{names}: {pulses.format_bits(frame.bits)}")
      :fault(fault) => Console.print("{names}: {fault}")
    }
  }
}
```

- `receiver.feed(durations)` adds any number of durations. Levels alternate across calls, and positions
  count from the first duration.
- `receiver.low_for(duration)` says how long the line has been low since its last high. That takes no
  position, so feed the whole low when it ends. It counts as at least the longest that you said. While
  a high is due, this does nothing.
- `receiver.finish()` reads the signal's end as a capture's, and leaves the receiver as new.
- `receive(codes, capture)` does all of that for a whole capture.

Each returns a `Report` for each newly settled reading, in order of their starts. Its `sources` give
the code's position and name. A frame's `end` is where its gap begins, or else the signal's end.

Each code reads the signal as it would alone. Between different codes, these steps then apply in
order. An `:ambiguous` fault counts as a frame that isn't clean, and runs through its `index`.
1. A fault that begins inside another code's frame is dropped.
2. Of the rest, one is dropped if another code's begins no later and is located no earlier. If both
   positions are the same, the earlier code's is kept.
3. An exactly clean frame displaces any frame that overlaps it and isn't clean.
4. Frames that still overlap, directly or through others, become one `:ambiguous` fault at their
   earliest start. It has no bits, and its `sources` have each of their codes.

Once a low with no glitch in it is long enough to be a gap under every code, you have every reading
that began before it, with one exception: a fault waits for its pulse to end under its own code, and
later readings wait with it. Memory grows only with those, and with a frame that's still being read.

## Limits
NOTES.md has the finer rules behind these.

### Jitter and the clock
- **A sender that's off your clock may jitter by only a quarter of `tolerance`,** such as exactly 3.75%
  for 15. More can lose its frame, or rarely change its bits, so allow four times the jitter that you
  expect. A sender that keeps to your widths may jitter by all of it.
- **The clock's memory is eight of the code's longest bit,** so a sliding clock can be lost in a run of
  much shorter bits.
- **A bad first pulse can be missed.** It has to be within tolerance at the code's own clock, or at the
  clock of the next four pulses, which is their time over the sum of their widths. Otherwise the fault
  is there, even if the bits would have been right. If the frame ends or breaks sooner, fewer pulses
  judge it, and a frame of one pulse may be at any allowed clock. It's also accepted if those pulses
  jitter the same way, or pass for other widths at its clock.
- **A bad second pulse can be reported one duration early,** if the sender is further off your clock
  than the tolerance. When the first two disagree, the fault is at the first, unless the second
  couldn't be a low in any frame.
- **A mid-bit frame that's too long at one clock may be a shorter frame at another.** You then get
  that clock's frame, or its later fault.

### Glitches
- **A glitch can make a frame `:ambiguous`.** One on an edge *blurs* it, so that the edge could be in
  several places. At any allowed clock, the frame gets its bits unless it could be read in another way.
- **With `tolerance: 0`, a frame whose first five pulses are all blurred is always `:ambiguous`,**
  unless `drift` is 0 too. So is a shorter frame that's all blurred. Such a frame's clock has to be
  searched for, in steps of half the tolerance.
- **Raising `glitch` can lose frames that the default reads.** Both pieces of a pulse that a spike has
  split may then be glitches too.
- **A glitch on a fast sender's lead-in can hide a frame that cuts in** with no gap before it.

### Damage can make a lead-in
After a fault, decoding picks up at any valid lead-in, even one that damage made. If Sony loses a low
beside a one, the two highs join into a lead-in, and the rest of the frame is read as a message. With
`bit_counts: [12, 15, 20]`, **one lost low turns about 8% of 20-bit Sony frames into a fault and a
shorter message.** With no `bit_counts`, it's about 70%.

Such a frame has no gap before it. To spot one, look for a frame that comes right after a fault, and
whose `capture[frame.start - 1]` is too short for a gap. By default that's less than 60% of `gap`, or
8640 for Sony. If a glitch or a 0 has split that low, add up its pieces first. A real frame that
interrupted another looks the same.

### Ranking
- **Any frame outranks none,** even one that's made of a stray pulse, or by damage. One stray high of
  350 is a key fob's 0, and puts the fob ahead of NEC if NEC's only frame is broken. So set
  `bit_counts` on the codes that you rank, above all on those with no lead-in.
- **A ranking can miss a damaged frame from a sender that's off the code's clock,** since the pulses
  after a fault are matched with no allowance for drift.
- **A long-held key ranks NEC's repeat code ahead of NEC,** once the repeats have more pulses than the
  frame.

### Periods
**A frame that doesn't fit in its period ends with the code's `gap`, so the next one starts late.** To
fit, it has to leave a low that's still read as a gap through all of `tolerance` at the code's own
clock, and through a quarter of it at the fastest. A whole `gap` is always enough, and with the default
margins so is 80% of it. With Sony's default `gap` of 14400, every frame of 12 or 15 bits fits in
45000, but one of 20 doesn't if it has twelve ones or more. So give a `gap` that your longest frame
leaves room for, and use the same one wherever the frames are read.

### Mixing codes in a receiver
- **A damaged frame can spell another code's message.** A Sony frame of zeros that loses its lead-in
  is a row of RC-5 ones. You then get that message, and step 1 drops Sony's fault. Set `bit_counts`,
  above all for a code with no lead-in.
- **One code's gap may be too short for the next.** A code with no lead-in, or with one that doesn't
  stand out from its bits, picks up only after a gap of its own. RC-5 needs a low of 8535, so its
  frame is lost if it comes sooner after a key fob's, which needs only 6720. Nor does a frame end
  without its own gap. A `period` can leave less than the sender's `gap`, too. Give your codes the same
  `gap` if their lows allow it.
- **Codes that share a `gap` should share a `glitch` too.** Otherwise a spike can split a gap for just
  one of them, which then loses its next frame.
- **A glitch just before a frame can give you another code's fault,** as well as the frame.
- **Codes within tolerance of each other,** such as NEC and JVC, make nearly every measured frame
  `:ambiguous`, unless `bit_counts` tell them apart.
- **A much slower code can hold up the others.** If their frames are only glitches to it, its last
  pulse goes on through them. A fault at that pulse waits for it to end, and so do later readings,
  even past their gaps. They take memory meanwhile. Give such a code a shorter `glitch`, or a receiver
  of its own.

### Time and memory
- **With no `bit_counts`, a steady tone that spells bits takes a receiver's memory for as long as it
  lasts.** Under RC-5, durations of 1000 take about 44 MB an hour, and you get no reading until they
  end. With `bit_counts`, they're one fault, and take no more memory after it.
- **A lead-in of thousands of pulses makes a steady tone slow to read,** since it's looked for again
  at every high.

## What's proved
In short, it's proved that clean frames decode to exactly the bits that were sent, that each pulse of
a decoded frame is within tolerance at some allowed clock, and that decoding never panics or hangs.
Reading through glitches, or through jitter from a sender that's off your clock, is only tested. So is
nearly all that a receiver does.

The rules below hold for every code that `Code(…)` accepts.

### Sending
- Any number of frames from `encode`, joined, decode to exactly the bits sent, with no faults, whatever
  the period.
- A period changes nothing that's sent but a frame's last low, and gets no code or frame refused.
- A frame that fits in the period lasts exactly that long, and any other ends with the code's gap. One
  that leaves room for that gap always fits. Any low within tolerance of the last one sent is long
  enough to end the frame.

### Frames that `decode` reads
These rules, and those in the next list, are about a capture once its zeros and glitches are merged.
The merging is only tested, and so is that a receiver reads as `decode` does.

This list is about frames with no blurred edge. A *clean* frame is exactly what `encode` returns, and
ends with any low that's long enough for a gap.
- A clean frame that follows a gap is read, whatever came before.
- So is one from a sender that's fast or slow, anywhere in the drift, if every pulse is exactly the same
  whole percentage of its width, with no jitter or rounding. This leaves out a first pulse that could
  pass for another width, given the drift and a quarter of the tolerance. That can't happen with gap
  widths, or with a lead-in of two or more pulses.
- A frame whose pulses are all within tolerance of the code's own widths gets its bits or an
  `:ambiguous` fault, if it's first or follows a gap. The capture may end in place of its gap. That
  it's ambiguous only if it could be another message is only tested.
- A clean frame with no gap before it is read if one of its lead-in's pulses couldn't be among the
  code's bits, unless that lead-in was read as part of an earlier frame. A frame of no bits needs its
  whole lead-in for this.

**For other frames, it isn't proved that you get the bits that were sent.** That includes a sender that
both jitters and is off your clock, and any frame with a blurred edge. Those are only tested.

### What `decode` says of any capture
A pulse is *near* a width if it's within tolerance of it at some allowed clock, which may differ from
pulse to pulse. By default that's from 60% to 150% of the width, so a Sony high of 800 is near both a
zero and a one. A pulse beside a blurred edge counts as having any length that the glitches allow.
- Each pulse of a decoded frame is near the one that `encode` sends for those bits.
- The first pulses of a capture, and those after each gap, get either such a frame or a fault. Each
  pulse before the fault is near the one for the bits read so far.
- No frame or fault has more bits than the largest of `bit_counts`.
- A reading begins only at the first pulse, after a gap, or where a lead-in would have a pulse that
  couldn't be among the code's bits.
- A fault for a duration that doesn't fit reports the pulse at its position, and that duration is in
  none of the windows that the fault lists. That it lists the right ones is only tested.
- At any one clock, no duration is within tolerance of two widths that could come next, and no low
  that's accepted inside a frame is long enough to be a gap.
- One blurred pulse keeps its meaning or is refused, if it and the next pulse really are within
  tolerance of the clock that's being tried, and the pulses before it haven't ruled out its real start.
  That doesn't show that the right clock is tried.

### The rest
- A ranking lists each code once, in order of its counts of pulses in frames, of pulses matched and
  then of faults.
- No pulse is in two of a receiver's frames, in one call or across calls, going by their `start` and
  `end`. That those are right is only tested. The step between codes is proved. That a code's own
  frames are apart, and that none is found too late, is checked on every call, which would panic.
- Checking a code, encoding, decoding and ranking always end and never panic, given enough memory.

## What's only tested
The tests use real codes, such as NEC, Sony and RC-5, and codes that are drawn at random. Drawn codes
have any scheme, up to five pulses of lead-in, and a tolerance and a drift of up to 30. Those that are
given glitches have the default `glitch`. The tests check the following, and no proof does.
- That a code's pulses, gap, margins and bit counts are those of its description, and which
  descriptions are refused.
- Jitter at other clocks, and a clock that changes. Drawn codes are read at any allowed clock through
  jitter of a quarter of their tolerance, such as 3.75% for 15, unless the pulses also spell another
  message. With the default margins, five sample codes are read through 10% jitter. Those with a
  lead-in are read through that at any allowed clock, and those without through 6%. Under those five,
  a clock that slides by half over 200 bits is followed, given a `drift` that allows it.
- That the tolerance is applied at the sender's current clock or the code's own, and not just at some
  allowed one. That includes the rule for a frame's first pulse.
- That a period changes nothing in decoding, ranking or a receiver, and loses no frame to a fast clock.
- Merging glitches, how far they blur an edge, and mapping positions back to the capture.
- That splitting a duration with a 0 changes nothing but positions, in readings and in rankings.
- How a capture's ends are read, including that any last frame is read without its gap.
- Where a frame that's too long ends, and that a receiver then forgets it.
- A frame's `end`, and that a damaged capture's readings are in order, with none repeated.
- That glitches don't change a frame's bits, under drawn codes at any allowed clock, from one glitch
  to the longest run on every edge, and with the promised jitter. They can make it an `:ambiguous`
  fault, which one glitch does to fewer than one frame in 200, averaged over those codes with their
  default gaps.
- Picking up with no gap at a lead-in that isn't clean, and which reason a fault gives.
- The numbers in a `Fit`, and ties settled by width. That they put a code that reads a frame ahead of
  one that reads none. That the right code is first even if its frame has a bad duration, if the sender
  is on its clock and that duration makes no frame under another code.
- All else about a receiver, including that it never panics. Under up to four drawn codes, damaged
  signals in any pieces, with lows said ahead, are compared with a model that decodes the whole capture
  under each code and takes the four steps. Each reading has to come by the time that it's due. So
  what's proved of decoding is only tested of a receiver.

All of the tests' signals are synthetic. test/large.stet decodes captures of four million durations,
each in about half a second or less in an optimized build. test/listening.stet gives a receiver ten
million durations of noise, one at a time, in about as long. Measured by hand, that program takes
1.2 MB for one million durations, and the same for a hundred million.
