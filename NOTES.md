# Notes

## Open questions about the spec
- **What ends a frame?** The spec doesn't say. Here it's a long low, the code's `gap`. So a frame
  that runs straight into the next lead-in is a fault, and the next frame is read.
- **Is the end of a capture the end of a frame?** Most recorders stop at the last falling edge, so a
  capture that ends on a high is taken to be followed by quiet. One that ends on a low shorter than
  the gap is cut off. The line is also taken to be quiet before a capture. Only `bit_counts` can
  catch a capture that was cut at a pulse's edge, or a dropout as long as a gap.
- **Where does decoding pick up if a code has no lead-in,** or has one that its own bits could
  spell? After the next gap, since anywhere sooner would be a guess.

## Rules that must always hold
1. Clean pulses decode to exactly the bits that I sent, under every code that the package accepts.
2. A duration outside every tolerance is never read as a bit. It ends the frame, and the error says
   where in my capture it is.
3. No duration can mean two things. A code that would allow it is refused when I describe it.
4. A damaged frame doesn't cost me the next one: decoding picks up at the next valid lead-in.
5. Jitter, a slowly changing clock and brief glitches don't change the bits that I get.
6. A ranking lists each of my codes once, with the best fit first.
7. No capture crashes or hangs my program.
