// The one form that every pulse code is reduced to: a bit is a stretch of one level followed by a
// stretch of the other. Stretches of the same level that meet are a single pulse on the line.

pub type Level = high | low

// A length of time in a code. The limit lets a default gap, of up to 16 widths, fit in a u32.
pub type Width = Int where 1 <= it <= 1 << 27

// A bit's shape. It stays at `level` for `first`, and then at the other level for `second`.
pub data Symbol { level: Level, first: Width, second: Width }

pub data Alphabet { zero: Symbol, one: Symbol }

// Returns the level of the duration at this position in a signal.
pub fn level_at(position: Int) -> Level {
  if position % 2 == 0 { :high } else { :low }
}

pub fn Alphabet.symbol(self, bit: Bool) -> Symbol {
  if bit { @one } else { @zero }
}

pub fn Alphabet.longest_bit(self) -> Int {
  max(@zero.first + @zero.second, @one.first + @one.second)
}
