# Notes

## Open questions about the spec
- **What if the same pulses could be two messages?** Rule 5 can't hold for both. If `drift` lets one
  first width reach another, as 500 reaches 600 with no lead-in, zeros at one clock can be ones at
  another. Here that's an `:ambiguous` fault. But pulses that are exactly clean are read as that
  message, by rule 1, even if a sender at another clock meant the other. Only refusing such codes
  would close this, and that would refuse RC-5 at a drift of 40. A lead-in of two pulses avoids it.
- **What if a glitch could belong to either of two bits?** That's an `:ambiguous` fault too, even if
  one reading is closer. It takes glitches on an edge that reach from one width's window to another's.
- **How much of a pulse may be glitches?** Here there's no limit if they're apart, so Sony's
  `121, 120, 121, 120, 121` is one high, and a zero. A smaller `glitch` refuses it.
- **What ends a frame?** The spec doesn't say. Here it's a long low, the code's `gap`. So a frame
  that runs straight into the next lead-in is a fault, and the next frame is read.
- **Is the end of a capture the end of a frame?** Most recorders stop at the last falling edge, so a
  capture that ends on a high, even a glitch, is taken to be followed by quiet. One that ends on a
  low shorter than the gap is cut off. The line is also taken to be quiet before a capture. Only
  `bit_counts` can catch a capture that was cut during a high, or a dropout as long as a gap.
- **Where does decoding pick up if a code has no lead-in,** or has one that its own bits could
  spell? After the next gap, since anywhere sooner would be a guess. Pulses are judged one at a time
  and at any clock, so with no gap before them these are missed too: a lead-in of bits' widths in an
  order that no bits have, Sony's at 75% of its width, and a frame of no bits whose gap replaces its
  lead-in's last low.
- **Is a lead-in valid if damage made it?** Here it is, so the rest of a broken frame can follow its
  fault as a shorter message, as when Sony loses the low between two ones. `bit_counts` refuses that,
  unless the rest has an allowed size. The alternative is always to wait for a gap.

## Rules that must always hold
1. Clean pulses decode to exactly the bits that I sent, under every code that the package accepts.
2. A duration outside every tolerance is never read as a bit. It ends the frame, and the error says
   where in my capture it is.
3. No duration can mean two things. A code that would allow it is refused when I describe it.
4. A damaged frame doesn't cost me the next one: decoding picks up at the next valid lead-in.
5. Jitter, a slowly changing clock and brief glitches don't change the bits that I get.
6. A ranking lists each of my codes once, with the best fit first.
7. No capture crashes or hangs my program.
8. If every duration of my frame is within tolerance of the width that was sent, I get my bits or an
   `:ambiguous` fault.
9. Splitting a duration with a 0 changes nothing but positions.

## Other rules that a user would notice
- Each frame finds its own clock. The estimate starts at the code's widths, and follows an average of
  about the last eight bits. It never goes past `drift`, so a sender that does ends in a fault.
- A frame is also tried from each clock that its first pulse could set, or if glitches blur that pulse,
  the next one that they don't. Where two widths are in reach, each counts only within `drift` and a
  quarter of `tolerance`.
- Last, it's tried at a clock that's fixed at the code's widths, as is a lead-in with no gap before
  it. So a sudden change of clock is a fault only if it leaves their tolerance. If no other clock
  reads the frame, its `clock` is 1.
- If no clock reads a frame, the fault is from the one that got furthest, or the first that did.
- With no gap before it, a lead-in is valid only if one of its pulses couldn't be among the code's
  bits at any allowed clock. Of two valid ones that overlap, the first is taken, and the second only
  if that frame breaks. If the second could be the first one's end and its bits, it mustn't be
  blurred, and after an `:ambiguous` fault its whole frame has to be clean.
- Pulses after a gap that don't begin with the lead-in get one fault. After any fault, nothing more is
  reported until the next valid lead-in or gap.
- A 0 inside a capture is no time at all. Its neighbors are one duration before glitches are judged,
  so it blurs no edge. That duration is located at its first piece that isn't 0.
- Glitches in a row are merged only if together they're shorter than any pulse that could be accepted.
  Longer noise is a fault. Glitches on an edge blur it: the edge may be anywhere among them, and is
  put where the pulses on both sides fit.
- A blurred low that could be a gap, or any low inside a frame, is an `:ambiguous` fault.
- A low at either end of a capture is never a glitch, and zeros at its end are ignored.
- A gap-width lead-in that ends on a high serves as the pulse before the first bit. A pulse-width
  lead-in has to end on a low. A mid-bit lead-in joins the first half bit if their levels match.
- A frame of no bits needs a 0 in `bit_counts`. NEC's repeat also needs a code of its own, since its
  lead-in differs.
- A width is at most 2^27 units, so that the default gap fits in a u32.
- In a ranking, a pulse that's passed over after a fault is matched if it's within tolerance, with no
  drift, of a width that bits have at its level. Its deviation is from the nearest such width, or the
  longer of two that are as near. A blurred one has the nearest duration that its glitches allow.
- The pulse at a fault is matched only if another reading read it, and no pulse counts twice.
- Codes that tie in a ranking stay in the order given.
