// Laws about several calls. This file is only here for its proofs, and users can't import it.

import ./pulses { Code, Description, Reading }

// Clean pulses always decode to exactly the bits sent, for any code and any number of frames.
pub fn send_and_receive(code: Code, messages: [List<Bool>]) -> List<Reading> {
  claim fails == messages.any(bits => not code.allows_bit_count(bits.size))
  claim if succeeds { pulses.are_frames_of(result, messages) }

  var capture = List<u32>()
  for done, bits in messages {
    invariant code.is_transmission(capture, messages[..done]) and code.has_no_glitch(capture)

    capture.append(code.encode(bits))
  }

  code.decode(capture)
}

// A period changes nothing that's sent but a frame's last low. A frame that leaves room for the
// code's gap lasts exactly the period that was described.
pub fn send_with_and_without(
  description: Description,
  period: u32,
  bits: [Bool],
) -> ProofOnly<Bool> {
  claim if succeeds { result }

  plain = Code(Description { ..description, period: none })
  before = plain.encode(bits)

  // A period is never the reason that a code or a frame is refused.
  periodic = Code(Description { ..description, period }) catch _ { return proof_only(false) }
  after = periodic.encode(bits) catch _ { return proof_only(false) }

  // The two codes have the same opening and bits, which are all that's written before the last low.
  proof pulses.period_is_not_written(plain, periodic, bits)
  prove after[..after.size - 1] == before[..before.size - 1]
  proof_only(
    after[..after.size - 1] == before[..before.size - 1]
      and (before.sum() > period or after.sum() == period)
  )
}
