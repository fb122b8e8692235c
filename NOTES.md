# Notes

## Open questions about the spec
- **What ends a frame?** The spec doesn't say. Here it's a long low, the code's `gap`. So a frame
  that runs straight into the next lead-in is a fault, and the next frame is read.
- **Is the end of a capture the end of a frame?** Most recorders stop at the last falling edge, so a
  capture that ends on a high is taken to be followed by quiet. One that ends on a low shorter than
  the gap is cut off. The line is also taken to be quiet before a capture. Only `bit_counts` can
  catch a capture that was cut at a pulse's edge, or a dropout as long as a gap.
- **Where does decoding pick up if a code has no lead-in,** or has one that its own bits could
  spell? After the next gap, since anywhere sooner would be a guess.

## Rules that must always hold
1. Clean pulses decode to exactly the bits that I sent, under every code that the package accepts.
2. A duration outside every tolerance is never read as a bit. It ends the frame, and the error says
   where in my capture it is.
3. No duration can mean two things. A code that would allow it is refused when I describe it.
4. A damaged frame doesn't cost me the next one: decoding picks up at the next valid lead-in.
5. Jitter, a slowly changing clock and brief glitches don't change the bits that I get.
6. A ranking lists each of my codes once, with the best fit first.
7. No capture crashes or hangs my program.

## Other rules that a user would notice
- Each frame finds its own clock. The estimate starts at the code's widths, and follows an average of
  about the last eight bits. It never goes past `drift`, so a sender that does ends in a fault.
- A frame's first pulse may be at any allowed clock, if only one width could explain it.
- With no gap before it, a lead-in is valid only if one of its pulses couldn't be among the code's
  bits at any allowed clock.
- Pulses after a gap that don't begin with the lead-in get one fault. After any fault, nothing more is
  reported until the next valid lead-in or gap.
- Glitches in a row are merged only if together they're shorter than any pulse that could be accepted.
  Longer noise is a fault. Glitches on an edge are shared between the two pulses by level.
- A gap-width lead-in that ends on a high serves as the pulse before the first bit. A pulse-width
  lead-in has to end on a low. A mid-bit lead-in joins the first half bit if their levels match.
- A frame of no bits, such as NEC's repeat, needs a 0 in `bit_counts`.
- A width is at most 2^27 units, so that the default gap fits in a u32.
- Codes that tie in a ranking stay in the order given.
