// Bits as text, in the order that they're sent.

part of pulses

// Reads text such as "1010 0001". Returns none if it has anything but zeros, ones and spaces.
pub fn parse_bits(text: Str) -> List<Bool>? {
  var bits = List<Bool>()
  for byte in text.bytes {
    match byte {
      '0' => bits.push(false)
      '1' => bits.push(true)
      ' ' => {}
      else => return none
    }
  }

  bits
}

pub fn format_bits(bits: [Bool]) -> Text {
  var text = ""
  for bit in bits {
    text.push(if bit { '1' } else { '0' })
  }

  text
}
