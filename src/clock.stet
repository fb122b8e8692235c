// Which measured durations can stand for a width, when the sender's clock isn't exact.

pub type Percent = Int where 0 <= it < 100

// How long a sender's durations are, in millionths of the code's widths.
type Stretch = Int where 0 < it < 2 * nominal

const nominal = 1_000_000

// The durations that are accepted for a width. Both ends are included.
pub data Window { shortest: Int, longest: Int }

pub fn Window.has(self, duration: Int) -> Bool { @shortest <= duration <= @longest }

// `tolerance` is how far one duration may be from the clock, and `drift` is how far the clock may
// be from the code's widths.
pub data Margins { tolerance: Percent, drift: Percent }

// Returns the durations that are within tolerance of a width at some clock that's allowed.
pub fn Margins.widest_window(self, width: u32) -> Window {
  Window {
    shortest: @window(width, @fastest()).shortest,
    longest: @window(width, @slowest()).longest,
  }
}

// Returns true if no duration is within tolerance of both widths, whatever the clock.
pub fn Margins.separates(self, a: u32, b: u32) -> Bool {
  Int(min(a, b)) * (100 + @tolerance) < Int(max(a, b)) * (100 - @tolerance)
}

fn Margins.window(self, width: u32, stretch: Stretch) -> Window {
  center = Int(width) * stretch
  Window {
    shortest: (center * (100 - @tolerance)).ceil_div(100 * nominal),
    longest: center * (100 + @tolerance) / (100 * nominal),
  }
}

fn Margins.fastest(self) -> Stretch { (100 - @drift) * (nominal / 100) }

fn Margins.slowest(self) -> Stretch { (100 + @drift) * (nominal / 100) }

// What a reader knows of the sender's clock.
pub type SenderClock { margins: Margins, stretch: Stretch }

pub fn SenderClock.new(margins: Margins) -> SenderClock {
  SenderClock { margins, stretch: nominal }
}

// Returns the durations that are within tolerance of a width at this clock.
pub fn SenderClock.window(self, width: u32) -> Window { @margins.window(width, @stretch) }
