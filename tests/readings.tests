// Writes readings as text, judges them, and changes their positions so that they can be compared.

import pulses { Code, Description, Fault, Frame, Reading, Report }
import ./model

// Decodes a capture, and writes each frame as its bits and each fault as its kind and index.
pub fn decoded(description: Description, capture: [u32]) -> Text {
  Code(description).decode(capture).map(summary).join(", ")
}

// The same, where a receiver with that one code has to agree.
pub fn decoded_both_ways(description: Description, capture: [u32]) -> Text {
  code = Code(description)
  expect pulses.receive([code], capture).map(report => without_end(report.reading))
    == code.decode(capture).map(without_end)

  decoded(description, capture)
}

// A receiver's frames end where their gaps begin, and a capture's include them.
pub fn without_end(reading: Reading) -> Reading {
  if reading is :frame(frame) { :frame(Frame { ..frame, end: 0 }) } else { reading }
}

pub fn summary(reading: Reading) -> Text {
  match reading {
    :frame(frame) => pulses.format_bits(frame.bits)
    :fault(fault) => match fault.reason {
      :no_lead_in(_) => "no lead-in at {fault.index}"
      :out_of_tolerance(_) => "misfit at {fault.index}"
      :cut_off => "cut off at {fault.index}"
      :wrong_bit_count => "wrong count at {fault.index}"
      :ambiguous => "ambiguous at {fault.index}"
    }
  }
}

pub fn shown(reports: [Report]) -> Text {
  lines = reports.map(report => {
    names = report.sources.map(source => source.name).join(" and ")
    match report.reading {
      :frame(frame) => "{names}: '{summary(report.reading)}' from {frame.start} to {frame.end}"
      :fault(fault) => "{names}: {summary(report.reading)} from {fault.start}"
    }
  })

  lines.join(", ")
}

// Returns true if the only reading is a frame of this message.
pub fn is_message(readings: [Reading], message: [Bool]) -> Bool {
  readings is [:frame(frame)] and frame.bits == message
}

pub fn is_message_or_ambiguous(readings: [Reading], message: [Bool]) -> Bool {
  is_message(readings, message) or readings is [:fault(Fault { reason: :ambiguous, .. })]
}

// Returns true if the only reading is a frame, and the capture is exactly its pulses and then a
// low. Such pulses are read as they are, whatever a sender at another clock meant by them.
pub fn is_clean_frame(readings: [Reading], description: Description, capture: [u32]) -> Bool {
  readings is [:frame(frame)]
    and model.waveform(description, frame.bits)
      == capture[..capture.size - 1].map(duration => Int(duration))
}

// Returns a reading as it would be with two more durations before `index`.
pub fn moved(reading: Reading, index: Size) -> Reading {
  match reading {
    :frame(frame) =>
      :frame(Frame { ..frame, start: shifted(frame.start, index), end: shifted(frame.end, index) })
    :fault(fault) => :fault(Fault {
      ..fault,
      start: shifted(fault.start, index),
      index: shifted(fault.index, index),
    })
  }
}

fn shifted(position: Size, index: Size) -> Size {
  if position < index { position } else { position + 2 }
}
