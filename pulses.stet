// Converts bits to timed high and low pulses and back, as remote controls, tags and simple wires
// carry them.
//
// A signal is a list of durations that alternate between high and low, starting with a high. They
// can be in any unit, such as microseconds, as long as a code and its signals use the same one.

pub module

part src/code, src/encode, src/readings, src/reader, src/edges
part src/timings, src/clock_search, src/first_pulse, src/attempts, src/decode
part src/rank, src/listener, src/arbiter, src/lineup, src/receiver, src/text, src/waveform
part proofs/reading, proofs/clean, proofs/steady, proofs/tolerance

import ./src/clock { Margins, Run, SenderClock }
import ./src/glitches { Blur, GlitchFilter, LiveFilter, Pulses }
import ./src/symbols { Alphabet, Move, Place, Symbol, level_at, meanings }

pub type Level = symbols.Level
pub type Percent = clock.Percent
pub type Width = symbols.Width
pub type Window = clock.Window
