// What decoding finds in a capture. Every position is an index into the capture as it was passed.

part of pulses

pub type Reading = frame(Frame) | fault(Fault)

pub data Frame {
  bits: List<Bool>,

  // The frame is `capture[start..end]`, which includes its gap. A receiver's leaves the gap out,
  // since it may still be going on.
  start: Size,
  end: Size,

  // The sender's clock at the end of the frame. At 1.1, its durations are a tenth too long. It's 1
  // if the frame could only be read at the code's own widths.
  clock: F64,

  // How far its pulses are from the code's widths, on average, by jitter and drift together.
  deviation: F64,
}

// A frame, or something in place of one, that couldn't be read.
pub data Fault {
  reason: Reason,

  // Where the frame began.
  start: Size,

  // The duration that ended it, or the first of them if glitches were merged. This is the capture's
  // size if the capture ran out.
  index: Size,

  // What had been read by then. This is for finding the trouble, and isn't a message.
  bits_so_far: List<Bool>,

  // As in a Frame, for the pulses before the fault.
  deviation: F64,

  // Whether this is a `:wrong_bit_count` at a duration that begins a bit past the largest count.
  is_too_long: Bool = false,
}

pub type Reason =
  // The pulses after a gap don't begin with the code's lead-in.
  | no_lead_in(Misfit)
  | out_of_tolerance(Misfit)

  // The capture ends before the frame does.
  | cut_off

  // The frame ended with a number of bits that the code doesn't allow, or went past the largest.
  | wrong_bit_count

  // The pulses could be read in two ways that give different bits, so either would be a guess.
  | ambiguous

// A pulse that is in none of the windows that were expected at its place in the frame.
pub data Misfit { level: Level, duration: u32, expected: List<Window> }

Misfit is Shown {
  fn text(self) -> Text {
    windows = @expected.map(window => "{window.shortest} to {window.longest}")
    "a {@level.name} of {@duration}, expected {windows.join(" or ")}"
  }
}

Fault is Shown {
  fn text(self) -> Text {
    so_far = @bits_so_far.size.with_noun("bit", "bits")
    match @reason {
      :no_lead_in(misfit) => "duration {@index} isn't part of a lead-in: {misfit}"
      :out_of_tolerance(misfit) => "duration {@index} is out of tolerance, after {so_far}: {misfit}"
      :cut_off => "the capture is cut off at duration {@index}, after {so_far}"
      :wrong_bit_count if @is_too_long =>
        "the frame is too long: duration {@index} begins another bit, after {so_far}"
      :wrong_bit_count => "the code has no frame of {so_far}, but one ends at duration {@index}"
      :ambiguous => "duration {@index} could be read in two ways, after {so_far}"
    }
  }
}

// One of a receiver's codes, and its position among them.
pub data Source { code_index: Size, name: Text }

// A receiver's reading, and the code that it's from. Only the `:ambiguous` fault that stands for
// overlapping frames has several, which are in the order that the codes were given.
pub data Report { reading: Reading, sources: List<Source> }
