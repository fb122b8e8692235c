# Reviews

## 2027-01-08, after the period was added
NEC, Sony, RC-5, fob and tag are the tests' sample codes. Each bug's cases give the same answers from
`decode` and from a receiver. The program wasn't changed.

### Bug 1: jitter within a quarter of the tolerance changes bits, or loses the frame
Rule 5 says that jitter doesn't change my bits. NOTES.md and README.md promise a sender that's off the
code's clock a quarter of `tolerance`.

**Wrong bits.** Take a pulse-width code with no lead-in, `zero: 500, after_zero: 500, one: 700,
after_one: 700` and `tolerance: 15`. A sender at a clock of 1.2, which the default drift allows, sends
0000. Its first pulse is 3.3% long, and a quarter of the tolerance is 3.75%.
- Input: `[620, 600, 600, 600, 600, 600, 600, 13440]`.
- Right: an `:ambiguous` fault, since it's 0000 at one allowed clock and 1111 at another, and isn't
  clean. That's the answer if the first pulse is 618.
- Got: the frame **1111**, with no fault, even with `bit_counts: [4]`.

Of 20,000 four-bit frames at that clock, with jitter of up to 3.75%, 107 had wrong bits and 762 more
got a fault other than `:ambiguous`. It happens at a clock of 0.8 too, and with a tolerance of 3, 7
or 10.

**A lost frame, with the default margins.** RC-5 sends 11 at a clock of 1.2. Its first pulse is 6.1%
long, and a quarter of the tolerance is 6.25%.
- Input: `[1132, 1067, 1067, 1067, 1067, 17069]`.
- Right: the frame 11, as it is if the first pulse is 1130.
- Got: "duration 0 is out of tolerance, after 0 bits: a high of 1132, expected 667 to 1111 or 1334 to
  2222". At that clock, jitter of up to 6.25% lost 204 of 20,000 frames of 13 bits.

### Bug 2: brief glitches change the bits of an off-clock sender, or lose its frame
Rule 5 says that brief glitches don't change my bits, and README.md says that at any allowed clock
they can only make a frame `:ambiguous`.

Take RC-5 with `tolerance: 15`. Its default `glitch` is 201, and a run of glitches is merged if it's
under 605. At a clock of 0.8, 10 is `[712, 712, 1423, 11380]`, which is read rightly. Put one glitch in
each of the three pulses, of 20, 200 and 200, and leave their edges where they are.
- Input: `[532, 20, 160,  150, 200, 362,  200, 200, 1023,  11380]`.
- Right: the frame 10, or an `:ambiguous` fault. Every glitch and every run is within those limits.
- Got: the frame **1**, at a clock of 1.04, with no fault.

The same frame with four glitches, `[332, 190, 190,  110, 40, 342, 30, 190,  1423,  11380]`, gets
"duration 1 is out of tolerance, after 0 bits: a low of 668, expected 745 to 1006". Such faults also
came from the fob at a tolerance of 15 or 10, and from Sony at 5. I saw wrong bits only in RC-5 frames
of up to four bits with no `bit_counts`, and neither failure in the samples at a tolerance of 20 or 25.

### For the owner to decide
These follow the written rules, but could hurt a user.
- **A frame with room in its period can start the next one late, with no warning.** Under Sony with a
  period of 45000, twelve ones and eight zeros last 48000. The rest would have been 11400, which
  decodes if it's clean. This is the open question in NOTES.md.
- **Noise puts the wrong code first in a ranking.** Take Sony's 101010101010, and then 1000 and 900
  thirty times. RC-5 is first, with no frames and two faults, and Sony, which reads the frame, is
  second. With 200 random durations after one good frame, as from an idle radio, the first of the five
  samples had no frame in over 99% of Sony's and the fob's captures, and in half of NEC's. A user who
  looks at the first fit's `frames` would think that nothing fits.
- **Raising `glitch` can lose frames that the default reads.** Sony's
  `[2400, 600, 290, 20, 290, 600, 1200, 14400]` is 01 by default, and a fault with `glitch: 300`. With
  `glitch: 359`, one spike of 20 loses 18% of 12-bit frames. Under a few drawn codes, the leftover
  pieces also made a lead-in, and so a shorter message. README.md's table doesn't warn of either.
- **A long lead-in makes a steady tone slow to read.** With a lead-in of 8064 equal pulses and a sync,
  as on a tape, 100,000 durations of that tone take about 10 s. With 64, they take 0.08 s.

These limits have been settled or are in README.md, and are still as described.
- A 20-bit Sony frame that's cut during its twelfth bit's high is a 12-bit message with no fault, even
  with `bit_counts: [12, 15, 20]`. One lost low can make it a fault and a 12-bit message.
- With no `bit_counts`, Sony's zeros without their lead-in are RC-5 ones, and a stray high of 900 is
  the fob's 1.
- A sender that's 10% or 20% off the clock, with 20% of jitter, loses 13% to 48% of the samples' frames.
  At the ends of the drift, one glitch of the longest size makes about 2% of Sony's or RC-5's ambiguous.
- Twenty Sony ones that are sent at a period with `gap: 6000` are all lost to a reader with the default
  gap, and an RC-5 frame right after them is lost too.
- A much slower code's fault held back 1000 Sony frames until `finish`.

### What else was tried, with no bug found
- README.md's three examples from an importing project, its key fob recipe, and the demo.
- 150,000 damaged signals through a receiver, against the tests' model, with codes that the tests don't
  draw: any `glitch`, a tolerance up to 59, a drift up to 89, lead-ins of up to 12 pulses, and frames of
  no bits. They were fed one duration at a time, with lows said ahead. None differed or panicked, and
  in the tenth that were checked for it, no reading was late.
- Frames of known bits under those codes, within tolerance of their own widths, with and without
  glitches. Clocks that slide over frames of 12 to 5000 bits, under the samples.
- Times at two sizes, up to 2.4 million durations: a bounce on every edge, zeros in every pulse, a code
  given twice, frames held inside a long one, and 100 codes. All grew in proportion to the signal.
