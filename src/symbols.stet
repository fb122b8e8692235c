// The one form that every pulse code is reduced to: a bit is a stretch of one level followed by a
// stretch of the other. Stretches of the same level that meet are a single pulse on the line.

pub type Level = high | low

// A length of time in a code. The limit lets a default gap, of up to 16 widths, fit in a u32.
pub type Width = Int where 1 <= it <= 1 << 27

// A bit's shape. It stays at `level` for `first`, and then at the other level for `second`.
pub data Symbol { level: Level, first: Width, second: Width }

pub data Alphabet { zero: Symbol, one: Symbol }

// Where a reader is, as a pulse begins. `carried` is how much of that pulse belongs to what came
// before, which is the previous bit or the frame's opening.
pub data Place { level: Level, carried: Int } where 0 <= carried <= 1 << 27

// One way to read a pulse: the width that it would have, the bit that it would start, if any, and
// where that leaves the reader.
pub data Move { width: u32, bit: Bool?, next: Place } where width > 0

// A pulse starts a zero, starts a one, or only finishes what came before.
pub const meanings: [Bool?; 3] = [false, true, none]

pub fn Level.other(self) -> Level {
  if self is :high { :low } else { :high }
}

// Returns the level of the duration at this position in a signal.
pub fn level_at(position: Int) -> Level {
  if position % 2 == 0 { :high } else { :low }
}

pub fn Alphabet.symbol(self, bit: Bool) -> Symbol {
  if bit { @one } else { @zero }
}

pub fn Alphabet.longest_bit(self) -> Int {
  max(@zero.first + @zero.second, @one.first + @one.second)
}

pub fn Alphabet.shortest_half(self) -> Width {
  min(min(@zero.first, @zero.second), min(@one.first, @one.second))
}

// Returns the move that gives the pulse at this place this meaning, if it can have it.
pub fn Alphabet.move(self, place: Place, meaning: Bool?) -> Move? {
  if meaning is some(bit) {
    symbol = @symbol(bit)
    if symbol.level != place.level { return none }
    return Move { width: u32(place.carried + symbol.first), bit, next: symbol.middle() }
  }

  // A pulse can end with what was carried only if a bit can start at the other level.
  next = Place { level: place.level.other(), carried: 0 }
  if place.carried == 0 or not @can_start_at(next.level) { return none }
  Move { width: u32(place.carried), bit: none, next }
}

pub fn Alphabet.moves(self, place: Place) -> List<Move> {
  meanings.filter_map(meaning => @move(place, meaning))
}

// Returns every place that a move can lead to.
pub fn Alphabet.places(self) -> [Place; 4] {
  [
    @zero.middle(),
    @one.middle(),
    Place { level: :high, carried: 0 },
    Place { level: :low, carried: 0 },
  ]
}

pub fn Alphabet.can_start_at(self, level: Level) -> Bool {
  @zero.level == level or @one.level == level
}

fn Symbol.middle(self) -> Place { Place { level: @level.other(), carried: @second } }
