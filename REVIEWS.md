# Reviews

Each review describes the program as it was then. Bugs 1 to 4 have since been fixed, and so have the
ranking of a frame with noise after it and a tone's memory under `bit_counts`. Bug 5 is still open.

## 2027-01-08, after the period was added
NEC, Sony, RC-5, fob and tag are the tests' sample codes. Each bug's cases give the same answers from
`decode` and from a receiver. The program wasn't changed.

### Bug 1: jitter within a quarter of the tolerance changes bits, or loses the frame
Rule 5 says that jitter doesn't change my bits. NOTES.md and README.md promise a sender that's off the
code's clock a quarter of `tolerance`.

**Wrong bits.** Take a pulse-width code with no lead-in, `zero: 500, after_zero: 500, one: 700,
after_one: 700` and `tolerance: 15`. A sender at a clock of 1.2, which the default drift allows, sends
0000. Its first pulse is 3.3% long, and a quarter of the tolerance is 3.75%.
- Input: `[620, 600, 600, 600, 600, 600, 600, 13440]`.
- Right: an `:ambiguous` fault, since it's 0000 at one allowed clock and 1111 at another, and isn't
  clean. That's the answer if the first pulse is 618.
- Got: the frame **1111**, with no fault, even with `bit_counts: [4]`.

Of 20,000 four-bit frames at that clock, with jitter of up to 3.75%, 107 had wrong bits and 762 more
got a fault other than `:ambiguous`. It happens at a clock of 0.8 too, and with a tolerance of 3, 7
or 10.

**A lost frame, with the default margins.** RC-5 sends 11 at a clock of 1.2. Its first pulse is 6.1%
long, and a quarter of the tolerance is 6.25%.
- Input: `[1132, 1067, 1067, 1067, 1067, 17069]`.
- Right: the frame 11, as it is if the first pulse is 1130.
- Got: "duration 0 is out of tolerance, after 0 bits: a high of 1132, expected 667 to 1111 or 1334 to
  2222". At that clock, jitter of up to 6.25% lost 204 of 20,000 frames of 13 bits.

### Bug 2: brief glitches change the bits of an off-clock sender, or lose its frame
Rule 5 says that brief glitches don't change my bits, and README.md says that at any allowed clock
they can only make a frame `:ambiguous`.

Take RC-5 with `tolerance: 15`. Its default `glitch` is 201, and a run of glitches is merged if it's
under 605. At a clock of 0.8, 10 is `[712, 712, 1423, 11380]`, which is read rightly. Put one glitch in
each of the three pulses, of 20, 200 and 200, and leave their edges where they are.
- Input: `[532, 20, 160,  150, 200, 362,  200, 200, 1023,  11380]`.
- Right: the frame 10, or an `:ambiguous` fault. Every glitch and every run is within those limits.
- Got: the frame **1**, at a clock of 1.04, with no fault.

The same frame with four glitches, `[332, 190, 190,  110, 40, 342, 30, 190,  1423,  11380]`, gets
"duration 1 is out of tolerance, after 0 bits: a low of 668, expected 745 to 1006". Such faults also
came from the fob at a tolerance of 15 or 10, and from Sony at 5. I saw wrong bits only in RC-5 frames
of up to four bits with no `bit_counts`, and neither failure in the samples at a tolerance of 20 or 25.

### For the owner to decide
These follow the written rules, but could hurt a user.
- **A frame with room in its period can start the next one late, with no warning.** Under Sony with a
  period of 45000, twelve ones and eight zeros last 48000. The rest would have been 11400, which
  decodes if it's clean. This is the open question in NOTES.md.
- **Noise puts the wrong code first in a ranking.** Take Sony's 101010101010, and then 1000 and 900
  thirty times. RC-5 is first, with no frames and two faults, and Sony, which reads the frame, is
  second. With 200 random durations after one good frame, as from an idle radio, the first of the five
  samples had no frame in over 99% of Sony's and the fob's captures, and in half of NEC's. A user who
  looks at the first fit's `frames` would think that nothing fits.
- **Raising `glitch` can lose frames that the default reads.** Sony's
  `[2400, 600, 290, 20, 290, 600, 1200, 14400]` is 01 by default, and a fault with `glitch: 300`. With
  `glitch: 359`, one spike of 20 loses 18% of 12-bit frames. Under a few drawn codes, the leftover
  pieces also made a lead-in, and so a shorter message. README.md's table doesn't warn of either.
- **A long lead-in makes a steady tone slow to read.** With a lead-in of 8064 equal pulses and a sync,
  as on a tape, 100,000 durations of that tone take about 10 s. With 64, they take 0.08 s.

These limits have been settled or are in README.md, and are still as described.
- A 20-bit Sony frame that's cut during its twelfth bit's high is a 12-bit message with no fault, even
  with `bit_counts: [12, 15, 20]`. One lost low can make it a fault and a 12-bit message.
- With no `bit_counts`, Sony's zeros without their lead-in are RC-5 ones, and a stray high of 900 is
  the fob's 1.
- A sender that's 10% or 20% off the clock, with 20% of jitter, loses 13% to 48% of the samples' frames.
  At the ends of the drift, one glitch of the longest size makes about 2% of Sony's or RC-5's ambiguous.
- Twenty Sony ones that are sent at a period with `gap: 6000` are all lost to a reader with the default
  gap, and an RC-5 frame right after them is lost too.
- A much slower code's fault held back 1000 Sony frames until `finish`.

### What else was tried, with no bug found
- README.md's three examples from an importing project, its key fob recipe, and the demo.
- 150,000 damaged signals through a receiver, against the tests' model, with codes that the tests don't
  draw: any `glitch`, a tolerance up to 59, a drift up to 89, lead-ins of up to 12 pulses, and frames of
  no bits. They were fed one duration at a time, with lows said ahead. None differed or panicked, and
  in the tenth that were checked for it, no reading was late.
- Frames of known bits under those codes, within tolerance of their own widths, with and without
  glitches. Clocks that slide over frames of 12 to 5000 bits, under the samples.
- Times at two sizes, up to 2.4 million durations: a bounce on every edge, zeros in every pulse, a code
  given twice, frames held inside a long one, and 100 codes. All grew in proportion to the signal.

## 2027-01-08, a second look at the same code
This looks where the review above didn't: at a frame's first pulse, at rankings of glitched and
off-clock frames, and at sliding clocks under codes other than the samples. The program wasn't changed.

### Bug 3: a first pulse that's far out of tolerance is guessed at
Rule 2 says that a duration outside every tolerance ends the frame, with an error that says where.
README.md says that the tolerance is applied at the sender's current clock or the code's own, "and not
just at some allowed one". Each sender here is on the code's clock, and the margins are the defaults.
`decode` and a receiver give the same answers. NOTES.md does let a first pulse set the clock, so if
these answers are meant, README.md and rule 2 need to say so.

**A wrong bit.** Take a pulse-width code with no lead-in, `zero: 500, one: 1500`, lows of 500 and
`bit_counts: [4]`. 1011 is sent, and a recorder that starts late clips its first high.
- Input: `[740, 500, 500, 500, 1500, 500, 1500, 16000]`.
- Right: a fault at duration 0, since 740 is 48% from a zero and 51% from a one. At duration 4, it gets
  "a high of 740, expected 375 to 625 or 1125 to 1875".
- Got: the frame **0011**, with no fault. Its `clock` is 1.03, at which 740 is still 43% too long.

**A message that wasn't sent.** Sony sends 101 with its first one 20% long, which is within tolerance,
and the recorder misses the lead-in.
- Input: `[1440, 600, 600, 600, 1200, 14400]`.
- Right: `:no_lead_in` at duration 0. With 1439, it gets that fault, and "expected 1800 to 3000".
- Got: the frame **01**, with no fault. In the same way, the last 16 bits of a 20-bit frame are a
  15-bit message, even with `bit_counts: [12, 15, 20]`.

**A fault in the wrong place.** Take RC-5's 1111111111110, and change its first duration to 2300.
- Right: a fault at duration 0, which is the only one that isn't exact.
- Got: "duration 24 is out of tolerance, after 12 bits: a high of 1778, expected 684 to 1139".

### Bug 4: brief glitches put a code that reads nothing ahead of one that reads the whole capture
Rule 6 says that the best fit is first. Take RC-5's 111, with a glitch of 90 in the middle of three of
its highs. That's half of RC-5's default `glitch`. Rank RC-5 and the fob, with or without `bit_counts`.
- Input: `[889, 889,  400, 90, 399,  889,  400, 90, 399,  889,  400, 90, 399,  14224]`.
- Right: RC-5 first. It reads all 14 durations as one frame, with no fault and a deviation of 0.
- Got: **the fob** first, with 9 matched, no frames, one fault and a deviation of 0.15. RC-5 has 8
  matched. Three such glitches do the same to a frame of thirteen ones.

The order follows README.md's counts, but unlike the idle noise above, this capture has nothing that
the right code fails to explain. It's rare among the five samples: under 0.2% of RC-5 frames with up to
ten random glitches. It's common once the list has a fast code, such as a mid-bit tag with
`half_bit: 64`. With a bounce of 50 to 70 on half of a frame's edges, 32% to 44% of each sample's frames
were read whole and still not ranked first. With one on every edge, all were.

### Bug 5: a slowly changing clock isn't followed if one bit is much longer than the other
Rule 5 says that a slowly changing clock doesn't change my bits, and NOTES.md says that the estimate
follows about the last eight bits. Take a gap-width code with no lead-in, `pulse: 500, zero: 500,
one: 6000` and `tolerance: 10`. It sends 200 zeros with no jitter, as its clock slides from 1.2 to 0.8.
- Input: the 401 durations `[600, 600, 599, 599, …, 401, 401, 400]`.
- Right: the frame of 200 zeros. An average of the last eight bits is never more than about 2% behind.
  The same durations are read if the code's one, which isn't in the frame, is 1500.
- Got: "duration 314 is out of tolerance, after 157 bits: a high of 443, expected 444 to 541".

It happens at the default tolerance too. With `one: 10000`, `drift: 40` and 6% of jitter, README.md's
slide by half over 200 bits, from 1.15 to 0.65, lost 976 of 1000 frames of zeros. I saw only lost
frames, and no wrong bits.

### For the owner to decide
These follow the written rules, but could hurt a user.
- **A steady tone takes a receiver's memory without limit, even with `bit_counts`.** Under RC-5 with
  `bit_counts: [13]`, durations of 1000 are one frame that's "still being read". An hour of them takes
  44 MB, and ten hours 450 MB, with no report.
- **One bad duration from a slow sender puts the wrong code first.** At a clock of 1.2, with 6% of jitter
  and one duration tripled, RC-5 was first for 73% of Sony's frames. At 1.1, Sony always was.
- **A spike in a gap can cost the next code its frame, even if the codes have the same `gap`,** as
  README.md advises. With `gap: 20000` for Sony and the fob, the fob's 10 is lost from
  `[2400, 600, 1200, 10000, 100, 9900, 1050, 350, 350, 20000]`. It's read if their `glitch` is the same too.
- **A glitch just before a good frame can give a receiver another code's fault.** Under Sony and RC-5,
  `[2400, 600, 1200, 20000, 10, 150, 2400, 600, 600, 20000]` gives both frames, and RC-5's fault at 4.
- **A glitch on a fast sender's lead-in can hide a frame that cuts in.** Sony's
  `[1920, 480, 960, 480, 1920, 480, 960, 480, 480, 11520]` is a fault and then 10. With `110, 20, 1790`
  for the second 1920, it's only the fault.
- **A held key ranks Repeat ahead of NEC,** once the capture has two repeats for its one frame.

### What else was tried, with no bug found
- 200,000 sample frames with one duration out of tolerance. Past the first pulse, each was a fault at
  just that duration.
- 25,000 pairs of damaged frames under drawn codes read the same joined as apart, and each frame's
  `capture[start..end]` decoded to its bits again.
- Tens of thousands of sample frames that cut in on a broken one, with jitter, drift or a glitch in the
  lead-in. None had wrong bits, and nine were lost, all of them Sony's with a glitch.
- 11,000 frames of 150 bits under drawn codes, with a sliding clock, jitter and glitches together, in
  units up to 10,000 times as fine. None had wrong bits.
- A receiver under six codes, with frames of known bits at any allowed clock. None had wrong bits.
- Times at two sizes, up to 1.2 million durations: endless lead-ins, one long ambiguous frame, a long
  frame that waits for another code, only glitches, and 65,000 `bit_counts`. All grew in proportion.
