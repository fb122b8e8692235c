# pulses
A Stet package that converts bits to timed high and low pulses and back, as remote controls, tags
and simple wires carry them. It merges brief glitches, follows a drifting clock, says where a frame
broke, and ranks your codes against an unknown capture.

Add it to a program with `stet add DIR you/pulses`, where DIR is this folder.

```stet
import you/pulses { Code, Description, GapWidths }

fn main() {
  code = Code(Description {
    name: "NEC",
    lead_in: [9000, 4500],
    scheme: :gap_width(GapWidths { pulse: 560, zero: 560, one: 1690 }),
    bit_counts: [2],
  })

  // This prints [9000, 4500, 560, 1690, 560, 560, 560, 18000].
  Console.print("{code.encode([true, false])}")

  // This prints 10.
  for reading in code.decode([9400, 4610, 610, 1720, 570, 540, 600]) {
    match reading {
      :frame(frame) => Console.print(pulses.format_bits(frame.bits))
      :fault(fault) => Console.print("{fault}")
    }
  }
}
```

demo/main.stet goes on to rank three codes against a damaged recording. Build it with
`stet build demo/main.stet -o tmp/demo`, and run tmp/demo.

## Signals
A signal is a list of `u32` durations that alternate between high and low, **starting with a high**.
Use any unit, as long as the code uses it too. If your capture starts with a low, put a 0 in front.
If your line rests high, as an infrared receiver's output does, read "high" as "active".
A 0 inside a capture is no time at all, so its two neighbors are one duration.

| Call | What it does |
|-|-|
| `Code(description)` | Checks a description. It fails with a `BadCode` if, for instance, a duration could mean two things. |
| `code.encode(bits)` | Returns one frame and the gap after it, so frames can be joined with `+`. It fails if the code doesn't allow that many bits. |
| `code.decode(capture)` | Returns a `:frame` or a `:fault` for each frame, in order. A frame has its bits, its place in the capture and the sender's clock. A fault has a reason and the index of the duration that caused it. Pulses that could be read as either of two messages are an `:ambiguous` fault. |
| `rank(codes, capture)` | Returns a `Fit` for each code, best first: by the most pulses matched, then the fewest faults, then the closest widths. Pulses after a fault are matched if they have a bit's width. Some code is first even if none fits, so look at its `frames`. |
| `parse_bits(text)`, `format_bits(bits)` | Convert between bits and text such as "1011". |

## Describing a code
| `scheme` | Each bit is | For example |
|-|-|-|
| `:pulse_width(PulseWidths { zero, one, after_zero, after_one })` | a high whose width gives its value, and then a low | Sony, radio key fobs |
| `:gap_width(GapWidths { pulse, zero, one })` | a low whose width gives its value, between two highs | NEC |
| `:mid_bit(Transitions { half_bit, one })` | a transition in its middle, where a one is `:rising` or `:falling` | RC-5, Manchester |

| Field | Default | Meaning |
|-|-|-|
| `lead_in` | none | The durations before the bits, starting with a high. |
| `bit_counts` | one or more | The sizes that a frame may have. **Set it if you know it,** since nothing else can show that a frame lost whole bits from one end. |
| `tolerance` | 25 | How many percent a duration may be from its width, either as you gave it or at the sender's current clock. A sender that keeps to your widths may jitter by all of it. Any other's clock is estimated from the same durations, so **if it's off your clock, allow about four times the jitter that you expect.** More jitter can lose its frame, or rarely change its bits. |
| `drift` | 20 | How many percent the sender's clock may be from your widths. With 0, the clock is fixed. |
| `gap` | eight bits, or more after a long lead-in | The low that ends a frame. Tolerance and drift apply, so by default 60% of it is enough. |
| `glitch` | a third of the shortest pulse accepted | The longest duration that's merged into its neighbors. With 0, none is. |

A mid-bit code with no lead-in opens with a high of one half bit, since a first bit that starts low
would otherwise be lost in the quiet. In RC-5 that's the first start bit, so a frame has 13 more.

Every frame has to end with a gap, or with the end of the capture. Some key fobs repeat a frame with
only a short high and a long low in between. Describe those with no lead-in, that low as the `gap`,
and one more bit for that high.

## Damage can make a lead-in
After a fault, decoding picks up at any valid lead-in, even one that damage made. If Sony loses a low
beside a one, the two highs join into a lead-in, and the rest of the frame is read as a message. With
`bit_counts: [12, 15, 20]`, **one lost low turns about 8% of 20-bit Sony frames into a fault and a
shorter message.** With no `bit_counts`, it's about 70%.

Such a frame has no gap before it. To spot one, look for a frame that comes right after a fault, and
whose `capture[frame.start - 1]` is too short for a gap. By default that's less than 60% of `gap`, or
8640 for Sony. If a glitch or a 0 has split that low, add up its pieces first. A real frame that
interrupted another looks the same.

## What's proved
These hold for every code that `Code(…)` accepts. Those about a capture are about its pulses once
zeros and glitches are merged. Glitches on an edge *blur* it, and a pulse beside that edge counts as
having any duration that they allow. A *clean* frame is exactly what `encode` returns. A clean or
*steady* frame has no blurred edge, and includes its gap.
- Any number of frames from `encode`, joined, decode to exactly the bits sent, with no faults.
- Bits are never made up. Each pulse of a decoded frame is within tolerance, at some allowed clock,
  of the pulse that `encode` sends for those bits.
- Damage is reported. The first pulses of a capture, and those after each gap, get either such a
  frame or a fault. Each pulse before the fault is within tolerance, at some allowed clock, of the
  pulse for the bits read so far.
- A fault for a duration that doesn't fit reports the pulse at its position, and that duration is in
  none of the windows that the fault lists. That it lists the right ones is only tested.
- At any one clock, no duration is within tolerance of two widths that could come next, and no low
  that's accepted inside a frame is long enough to be a gap.
- A clean frame that follows a gap is read, whatever came before.
- So is a steady frame, whose pulses are all exactly the same whole percentage of their widths,
  anywhere in the drift. This leaves out a frame whose first pulse is also within the drift, and a
  quarter of the tolerance, of another first width. That can't happen with gap widths, or with a
  lead-in of two or more pulses.
- A frame whose pulses are all within tolerance of the code's own widths gets its bits or an
  `:ambiguous` fault, if it's first or follows a gap, and has no blurred edge. The capture may end in
  place of its gap. That it's ambiguous only if it could be another message is only tested.
- A clean frame with no gap before it is read if one of its lead-in's pulses is like no bit's, unless
  an earlier valid frame was read through it. A frame of no bits needs its whole lead-in for this.
  A reading begins only at the first pulse, after a gap, or where a lead-in would have such a pulse.
- A blurred pulse isn't given another meaning, provided that its real duration and the next pulse's
  are within tolerance of the reader's clock, and its real start hasn't been ruled out. It may be
  refused instead. This is proved for one pulse at a time. For whole frames it's only tested.
- A ranking lists each code once, in order of pulses matched and then of faults.
- Checking a code, encoding, decoding and ranking always end and never panic, given enough memory.

## What's only tested
Drawn codes have any scheme, up to five pulses of lead-in, and a tolerance and a drift of up to 30.
- That a code's pulses, margins and bit counts are those of its description, and which descriptions
  are refused.
- Jitter at other clocks, and a clock that changes. Drawn codes are read at any allowed clock through
  jitter of a quarter of their tolerance, unless the pulses also spell another message (see NOTES.md).
  With the default margins, five sample codes are read through 10% jitter. Those with a lead-in are
  read through that at any allowed clock, and those without through 4%. A clock that slides by half
  over 200 bits is followed, given a `drift` that allows it.
- That the tolerance is applied at the sender's current clock or the code's own, and not just at some
  allowed one.
- Merging glitches, how far they blur an edge, and mapping positions back to the capture.
- That splitting a duration with a 0 changes nothing but positions, in readings and in rankings.
- How a capture's ends are read, including that any last frame is read without its gap.
- A frame's `end`, and that a damaged capture's readings are in order, with none repeated.
- That glitches don't change a frame's bits, under drawn codes at any allowed clock, from one glitch
  to one on every edge. They can make it an `:ambiguous` fault, which one glitch does to fewer than
  one frame in 200, averaged over those codes with their default gaps.
- Picking up with no gap at a lead-in that isn't clean, and which reason a fault gives.
- The numbers in a `Fit`, that they put the right code first even if its frame has a bad duration, and
  ties settled by width.

All of the tests' signals are synthetic. test/large.stet decodes captures of four million durations,
each in about half a second or less in an optimized build.
