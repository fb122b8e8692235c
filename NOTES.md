# Notes

## Open questions about the spec
None.

## Rules that must always hold
1. Clean pulses decode to exactly the bits that I sent, under every code that the package accepts.
2. A duration outside every tolerance is never read as a bit or a lead-in, even if it's my frame's
   first. It ends the frame, and the error says where in my capture it is.
3. No duration can mean two things. A code that would allow it is refused when I describe it.
4. A damaged frame doesn't cost me the next one: decoding picks up at the next valid lead-in.
5. Jitter, a slowly changing clock and brief glitches don't change the bits that I get. The jitter and
   glitches that I'm promised never give me other bits, at any allowed clock, unless the pulses are
   exactly another message's.
6. A ranking lists each of my codes once, with the best fit first.
7. No capture crashes or hangs my program.
8. If every duration of my frame is within tolerance of the width that was sent, I get my bits or an
   `:ambiguous` fault.
9. Splitting a duration with a 0 changes nothing but positions.
10. However I cut a signal into pieces, a receiver gives me the same readings.
11. With one code, they're what decoding the whole capture gives, except for where frames end. With
    several, each code reads the signal as it would alone, and rules 1 to 8 are about that reading.
12. No pulse is in two of the frames that a receiver gives me.
13. A receiver returns readings in order of their starts, and never while later durations could change
    them. Once a low with no glitch in it is a gap under every code, I have every reading that began
    before it, with one exception: a fault waits for its pulse to end under its own code, and later
    readings wait with it, even past their gaps.
14. A receiver's memory grows only with a frame that's still being read, or with readings that wait
    with such a fault. Its time is in proportion to the signal.
15. A period changes nothing that I send but a frame's last low.
16. Frames that fit in the period start exactly one period apart when I join them. Any other frame is
    still sent, and ends with the code's gap.
17. A period is only for sending. Decoding, ranking and receivers read every signal as they would
    without it.
18. A receiver never keeps reading a frame past my largest bit count.

## Other rules that a user would notice
- Each frame finds its own clock. The estimate starts at the code's widths, and follows an average of
  about the last eight bits. It never goes past `drift`, so a sender that does ends in a fault.
- A frame is also tried from each clock that its first pulse could set, or if glitches blur that pulse,
  the next one that they don't. Where two widths are in reach, each counts only within `drift` and a
  quarter of `tolerance`. If the first five are all blurred, it's tried at every clock that the first
  could have, in steps of half of `tolerance`, apart from those that the code's own clock covers.
- Last, it's tried at a clock that's fixed at the code's widths, as is a lead-in with no gap before
  it. So a sudden change of clock is a fault only if it leaves their tolerance. If no other clock
  reads the frame, its `clock` is 1.
- Pulses that are two messages at two of those clocks are an `:ambiguous` fault, and a code that
  allows this isn't refused. Exactly clean pulses are read as they are, whatever a sender at another
  clock meant by them, so there rule 1 outranks rule 5.
- A sender that's off the code's clock is promised only a quarter of `tolerance` in jitter. That's
  exact, such as 3.75% for 15. Its frame gets its bits, or is `:ambiguous` if it spells another too.
- If no clock reads a frame, the fault is from the one that got furthest, or the first that did. At
  the same duration, a bit too many comes before a misfit. A mid-bit frame that's too long at one clock
  may have fewer bits at another, and then gets that one's frame or later fault.
- A gap ends a frame. One that runs straight into the next lead-in is a fault, and the next is read.
- The line is taken to be quiet before a capture, and after one that ends on a high, even a glitch.
  One that ends on a low shorter than the gap is cut off. Only `bit_counts` can catch a capture that
  was cut during a high, or a dropout as long as a gap.
- With no gap before it, a lead-in is valid only if one of its pulses couldn't be among the code's
  bits at any allowed clock. Of two valid ones that overlap, the first is taken, and the second only
  if that frame breaks. If the second could be the first one's end and its bits, it mustn't be
  blurred, and after an `:ambiguous` fault its whole frame has to be clean.
- Any other lead-in counts only after a gap, which is also where a code with none picks up. That
  includes a lead-in of bits' widths in an order that no bits have, Sony's at 75% of its width, and a
  frame of no bits whose gap replaces its lead-in's last low.
- A lead-in is valid even if damage made it, so the rest of a broken frame can be a shorter message.
- Pulses after a gap that don't begin with the lead-in get one fault. After any fault, nothing more is
  reported until the next valid lead-in or gap.
- A 0 inside a capture is no time at all. Its neighbors are one duration before glitches are judged,
  so it blurs no edge. That duration is located at its first piece that isn't 0.
- Glitches in a row are merged only if together they're shorter than any pulse that could be accepted.
  Longer noise is a fault. Glitches on an edge blur it: the edge may be anywhere among them, and is
  put where the pulses on both sides fit.
- There's no limit on how much of a pulse may be glitches, if they're apart.
- A glitch that fits two bits is an `:ambiguous` fault, even if one reading is closer. That holds at
  any clock that's tried, including the fixed one, and even if one of those readings would break later.
- A blurred low that could be a gap, or any low inside a frame, is an `:ambiguous` fault, even if it
  ends the capture.
- A low at either end of a capture is never a glitch, and zeros at its end are ignored.
- A gap-width lead-in that ends on a high serves as the pulse before the first bit. A pulse-width
  lead-in has to end on a low. A mid-bit lead-in joins the first half bit if their levels match.
- A frame of no bits needs a 0 in `bit_counts`. NEC's repeat also needs a code of its own, since its
  lead-in differs.
- A width is at most 2^27 units, so that the default gap fits in a u32.
- In a ranking, a pulse that's passed over after a fault is matched if it's within tolerance, with no
  drift, of a width that bits have at its level. Its deviation is from the nearest such width, or the
  longer of two that are as near. A blurred one has the nearest duration that its glitches allow.
- The pulse at a fault is matched only if another reading read it, and no pulse counts twice.
- A fit's `in_frames` counts each frame's gap, and any of its pulses that a fault read first.
- Codes that tie in a ranking stay in the order given.
- A low that I say has lasted so long is counted from the last high that isn't 0, even if that's a
  glitch. If zeros split that low, it's their sum that counts as at least what I said. It's located at
  its first piece that isn't 0, or where a low was due when I said so, if that's sooner.
- If a signal ends on a glitch after a low that's too short for a gap, a receiver's last frame has no
  gap, so it ends at the signal's end.
- Between codes, a frame is exactly clean if each pulse before its gap has just its width once glitches
  are merged, and no edge is blurred. The gap may have any length, or be missing.
- Only readings of different codes drop, displace or join each other. A code's `:ambiguous` fault and
  its own next frame may overlap, and are joined only if other codes' frames link them.
- A reading that a step removes still counts in that step and those before it. So a frame that's
  displaced has already dropped the faults that begin inside it.
- A code that's given to a receiver twice is two codes, so all of its frames are `:ambiguous`.
- A frame fits in its period if the rest would still be read as a gap through all the jitter and drift
  that are promised: all of `tolerance` at the code's own clock, or a quarter of it at the fastest.
  A rest that's at least `gap` always is.
