// Laws about several calls. This file is only here for its proofs, and users can't import it.

import ./pulses { Code, Reading }

// Clean pulses always decode to exactly the bits sent, for any code and any number of frames.
pub fn send_and_receive(code: Code, messages: [List<Bool>]) -> List<Reading> {
  claim fails == messages.any(bits => not code.allows_bit_count(bits.size))
  claim if succeeds { pulses.are_frames_of(result, messages) }

  var capture = List<u32>()
  for done, bits in messages {
    invariant code.is_transmission(capture, messages[..done]) and code.has_no_glitch(capture)

    capture.append(code.encode(bits))
  }

  code.decode(capture)
}
