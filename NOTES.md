# Notes

## Open questions about the spec
None.

## Rules that must always hold
1. Clean pulses decode to exactly the bits that I sent, under every code that the package accepts.
2. A duration outside every tolerance is never read as a bit or a lead-in, even if it's my frame's
   first. It ends the frame, and the error says where in my capture it is.
3. No duration can mean two things. A code that would allow it is refused when I describe it.
4. A damaged frame doesn't cost me the next one: decoding picks up at the next valid lead-in.
5. Jitter, a slowly changing clock and brief glitches don't change the bits that I get. If every
   duration is within tolerance of the width that was sent, I get my bits or an `:ambiguous` fault.
   So I do at any allowed clock, with the jitter and glitches that I'm promised, unless the pulses are
   exactly another message's. There, rule 1 comes first.
6. A ranking lists each of my codes once, with the best fit first.
7. No capture crashes or hangs my program.
8. Splitting a duration with a 0 changes nothing but positions.
9. However I cut a signal into pieces, a receiver gives me the same readings. Each code reads what
   decoding the whole capture would, except for where frames end. With several codes, rules 1 to 7
   are about that reading.
10. No pulse is in two of the frames that a receiver gives me.
11. A receiver returns readings in order of their starts, and never while later durations could change
    them. Once a low with no glitch in it is a gap under every code, I have every reading that began
    before it, with one exception: a fault waits for its pulse to end under its own code, and later
    readings wait with it, even past their gaps.
12. A receiver's memory grows only with readings that wait with such a fault, or with a frame that's
    still being read, which is never read past my largest bit count. Its time is in proportion to the
    signal.
13. A period changes only the last low of a frame that I send, and nothing that's read. Frames that fit
    in it start exactly one period apart when I join them. Any other ends with the code's gap.

## Other rules that a user would notice

### Clocks
- Each frame finds its own clock. The estimate starts at the code's widths, and follows an average of
  the pulses, weighted by their widths, over about as long as eight of the code's longest bit. It never
  goes past `drift`, so a sender that does ends in a fault.
- A frame is also tried from each clock that its first pulse could set, or if glitches blur that pulse,
  the next one that they don't. Where two widths are in reach, each counts only within `drift` and a
  quarter of `tolerance`. A search through blur leaves out the clocks that the code's own covers.
- Last, it's tried at a clock that's fixed at the code's widths, as is a lead-in with no gap before
  it. So a sudden change of clock is a fault only if it leaves their tolerance. If no other clock
  reads the frame, its `clock` is 1.
- Pulses that are two messages at two of those clocks are an `:ambiguous` fault, unless they're exactly
  clean. A code that allows this isn't refused.
- If no clock reads a frame, the fault is from the one that got furthest, or the first that did. At
  the same duration, a bit too many comes before a misfit.

### Where frames begin and end
- A frame that runs straight into the next lead-in is a fault, and the next is read.
- The line is taken to be quiet before a capture, and after one that ends on a high, even a glitch.
  One that ends on a low shorter than the gap is cut off. Only `bit_counts` can catch a capture that
  was cut during a high, or a dropout as long as a gap.
- With no gap before it, a lead-in is valid only if one of its pulses couldn't be among the code's
  bits at any allowed clock. Any other counts only after a gap. That includes a lead-in of bits' widths
  in an order that no bits have, Sony's at 75% of its width, and a frame of no bits whose gap replaces
  its lead-in's last low.
- Of two valid lead-ins that overlap, the first is taken, and the second only if that frame breaks. If
  the second could be the first one's end and its bits, it mustn't be blurred, and after an
  `:ambiguous` fault its whole frame has to be clean.
- Pulses after a gap that don't begin with the lead-in get one fault. After any fault, nothing is
  reported of the pulses that are passed over.

### Glitches and zeros
- A 0's neighbors are joined before glitches are judged, so it blurs no edge. The joined duration is
  located at its first piece that isn't 0. Zeros at a capture's end are ignored.
- Glitches in a row are merged only if together they're shorter than any pulse that could be accepted,
  and longer noise is a fault. A pulse may have any number that are apart. A low at either end of a
  capture is never a glitch.
- A blurred edge may be anywhere among its glitches, and is put where the pulses on both sides fit. If
  that gives two bits, it's an `:ambiguous` fault, even if one reading is closer. That holds at any
  clock that's tried, including the fixed one, and even if one of those readings would break later.
- A blurred low that could be a gap, or any low inside a frame, is an `:ambiguous` fault, even if it
  ends the capture.

### Describing a code
- A gap-width lead-in that ends on a high serves as the pulse before the first bit. A pulse-width
  lead-in has to end on a low. A mid-bit lead-in joins the first half bit if their levels match.
- A frame of no bits needs a 0 in `bit_counts`. NEC's repeat also needs a code of its own, since its
  lead-in differs.
- A width is at most 2^27 units, so that the default gap fits in a u32.

### Ranking
- A pulse that's passed over after a fault is matched if it's within tolerance, with no drift, of a
  width that bits have at its level. Its deviation is from the nearest such width, or the longer of two
  that are as near. A blurred one has the nearest duration that its glitches allow.
- The pulse at a fault is matched only if another reading read it, and no pulse counts twice.
- A fit's `in_frames` counts each frame's gap, and any of its pulses that a fault read first.
- Codes that tie stay in the order given.

### Receivers
- A low that I say has lasted so long is counted from the last high that isn't 0, even if that's a
  glitch. If zeros split that low, it's their sum that counts as at least what I said. It's located at
  its first piece that isn't 0, or where a low was due when I said so, if that's sooner.
- If a signal ends on a glitch after a low that's too short for a gap, the last frame has no gap, so it
  ends at the signal's end.
- Between codes, a frame is exactly clean if each pulse before its gap has just its width once glitches
  are merged, and no edge is blurred. The gap may have any length, or be missing.
- Only readings of different codes drop, displace or join each other. A code's `:ambiguous` fault and
  its own next frame may overlap, and are joined only if other codes' frames link them.
- A reading that a step removes still counts in that step and those before it. So a frame that's
  displaced has already dropped the faults that begin inside it.
- A code that's given to a receiver twice is two codes, so all of its frames are `:ambiguous`.
