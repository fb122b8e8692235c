// Which measured durations can stand for a width, when the sender's clock isn't exact.
//
// A sender that's off the code's clock is promised only *light jitter*, which is a quarter of the
// tolerance. A *steady* sender has no jitter at all.

pub type Percent = Int where 0 <= it < 100

// How long a sender's durations are, in millionths of the code's widths.
type Millionths = Int where 0 < it < 2 * nominal

const nominal = 1_000_000

// A whole, in quarters and in halves of a percent. So `tolerance / quarter_percents` is light
// jitter as a fraction, and `tolerance / half_percents` is half of the tolerance.
const quarter_percents = 4 * 100
const half_percents = 2 * 100

type BitTime = Int where 2 <= it <= 1 << 28

// More would smooth out more jitter, and fewer would keep up with a faster drift.
const remembered_bits = 8

// The durations that are accepted for a width. Both ends are included.
pub data Window { shortest: Int, longest: Int }

pub fn Window.has(self, duration: Int) -> Bool { @shortest <= duration <= @longest }

pub fn Window.overlaps(self, other: Window) -> Bool {
  max(@shortest, other.shortest) <= min(@longest, other.longest)
}

pub fn Window.nearest_to(self, duration: Int) -> Int { min(max(duration, @shortest), @longest) }

// `tolerance` is how far one duration may be from the clock, and `drift` is how far the clock may
// be from the code's widths.
pub data Margins { tolerance: Percent, drift: Percent }

// Whether a duration is within tolerance of a width at some clock that's allowed.
pub spec fn Margins.is_near(self, width: Int, duration: Int) -> Bool {
  width * (100 - @drift) * (100 - @tolerance)
    <= duration * 10_000
    <= width * (100 + @drift) * (100 + @tolerance)
}

// Whether a duration is within a quarter of the tolerance, at some clock that's allowed. This
// shares no constant with the code that it checks.
pub spec fn Margins.is_in_light_jitter(self, width: Int, duration: Int) -> Bool {
  width * (100 - @drift) * (4 * 100 - @tolerance)
    <= duration * 100 * 4 * 100
    <= width * (100 + @drift) * (4 * 100 + @tolerance)
}

// Whether a duration is within tolerance of a width, with no allowance for drift.
pub spec fn Margins.is_in_tolerance(self, width: Int, duration: Int) -> Bool {
  width * (100 - @tolerance) <= duration * 100 <= width * (100 + @tolerance)
}

pub fn Margins.widest_window(self, width: u32) -> Window {
  claim every duration in -(1 << 40)..1 << 40 { result.has(duration) == @is_near(width, duration) }
  claim result.has(width)

  Window {
    shortest: @window(width, @fastest()).shortest,
    longest: @window(width, @slowest()).longest,
  }
}

// Returns the durations that the clock alone explains, give or take light jitter.
pub fn Margins.light_jitter_window(self, width: u32) -> Window {
  claim every duration: u32 { result.has(duration) == @is_in_light_jitter(width, duration) }

  (short, long) = (quarter_percents - @tolerance, quarter_percents + @tolerance)
  Window {
    shortest: (Int(width) * (100 - @drift) * short).ceil_div(100 * quarter_percents),
    longest: Int(width) * (100 + @drift) * long / (100 * quarter_percents),
  }
}

// Returns durations that are half the tolerance apart, across those in a span that a sender with
// light jitter could give a width. So one of them is as near to that sender's clock as a sharp
// pulse would be. With no tolerance, no steps are fine enough, and none are returned.
pub fn Margins.steps_across(self, width: u32, span: Window) -> List<u32> {
  allowed = @light_jitter_window(width)
  if @tolerance == 0 or not allowed.overlaps(span) { return [] }

  last = min(allowed.longest, span.longest)
  var steps = List<u32>(), duration = max(allowed.shortest, span.shortest)
  while duration < last {
    steps.push(u32(duration))
    duration += max(duration * @tolerance / half_percents, 1)
  }

  steps.push(u32(last))
  steps
}

// Returns true if the code's own clock reads every sender with light jitter that could give a width
// this duration.
pub fn Margins.own_clock_covers(self, width: u32, duration: u32) -> Bool {
  // Light jitter takes a pulse to anywhere from `short` to `long`, in quarters of a percent.
  (short, long) = (quarter_percents - @tolerance, quarter_percents + @tolerance)

  // The fastest such sender's shortest pulses have to be within tolerance. Its clock is no less
  // than the drift allows, and no less than if this pulse were `long`, which makes its shortest
  // `duration / width * short / long` of their widths. Either limit is enough.
  least = 100 - @tolerance
  covers_fastest = (100 - @drift) * short >= quarter_percents * least
    or Int(duration) * short * 100 >= Int(width) * long * least

  // So do the slowest one's longest pulses, by the drift or as if this pulse were `short`.
  most = 100 + @tolerance
  covers_slowest = (100 + @drift) * long <= quarter_percents * most
    or Int(duration) * long * 100 <= Int(width) * short * most

  covers_fastest and covers_slowest
}

// Returns the least that a width can shrink to, from a sender whose frames have to be read. One may
// jitter by all of the tolerance at the code's own clock, or have light jitter at any other.
pub fn Margins.shortest_promised(self, width: u32) -> Int {
  jittered = (Int(width) * (100 - @tolerance)).ceil_div(100)
  min(jittered, @light_jitter_window(width).shortest)
}

// The widths of some pulses in a row, and how long they may have lasted, which give a clock.
pub data Run { width: Int, time: Window }

// Whether this is just the one duration that's `pace` percent of a width.
pub spec fn Window.is_at_pace(self, width: Int, pace: Int) -> Bool {
  @shortest * 100 == width * pace and @longest == @shortest
}

// Returns true if a pulse could be within tolerance of its width, at the clock that a run keeps.
pub fn Margins.agrees_with(self, run: Run, width: u32, span: Window) -> Bool {
  // A steady sender's pulse always could.
  claim every pace: Int {
    if pace >= 0
        and run.width >= 0
        and run.time.is_at_pace(run.width, pace)
        and span.is_at_pace(width, pace) {
      result
    }
  }

  i128(width) * run.time.shortest * (100 - @tolerance) <= i128(span.longest) * run.width * 100
    and i128(span.shortest) * run.width * 100 <= i128(width) * run.time.longest * (100 + @tolerance)
}

// Returns true if no duration is within tolerance of both widths, whatever the clock.
pub fn Margins.separates(self, a: u32, b: u32) -> Bool {
  Int(min(a, b)) * (100 + @tolerance) < Int(max(a, b)) * (100 - @tolerance)
}

// Returns a width whose widest window starts just past the end of this one's.
pub fn Margins.first_width_clear_of(self, width: u32) -> Int {
  ((@widest_window(width).longest + 1) * 10_000).ceil_div((100 - @drift) * (100 - @tolerance))
}

fn Margins.window(self, width: u32, clock: Millionths) -> Window {
  center = Int(width) * clock
  Window {
    shortest: (center * (100 - @tolerance)).ceil_div(100 * nominal),
    longest: center * (100 + @tolerance) / (100 * nominal),
  }
}

fn Margins.fastest(self) -> Millionths { (100 - @drift) * (nominal / 100) }

fn Margins.slowest(self) -> Millionths { (100 + @drift) * (nominal / 100) }

// A clock at which `width` lasts just `duration`.
data Fraction { duration: u32, width: u32 } where duration < 2 * Int(width)

// Returns the one duration that a width has at this clock, or an empty window if it isn't whole.
fn Fraction.window(self, width: u32) -> Window {
  claim every duration: Int {
    result.has(duration) == (duration * @width == width * @duration)
  }

  claim 0 <= result.longest <= result.shortest <= 2 * width

  center = u64(width) * @duration
  Window { shortest: Int(center.ceil_div(@width)), longest: Int(center / @width) }
}

// How long a sender's durations are, for the code's widths. Tolerance absorbs the rounding of an
// estimate, so a clock is left unrounded only if there's none, and rounding would lose its pulses.
type Ratio = rounded(Millionths) | unrounded(Fraction)

// Returns the nearest millionth, which is for reporting and aiming, and not for judging a pulse.
fn Ratio.in_millionths(self) -> Int {
  match self {
    :rounded(clock) => clock
    :unrounded(clock) => (nominal * Int(clock.duration) + clock.width / 2) / clock.width
  }
}

// What a reader knows of the sender's clock. The estimate is an average of the pulses so far,
// weighted by their widths, so a receiver that lengthens highs at the cost of lows doesn't move it.
pub type SenderClock {
  pub readonly margins: Margins,
  ratio: Ratio,

  // How much time the estimate stands for, and the most that it may.
  weight: u32,
  memory: u32,

  // A fixed clock stays where it is, whatever the pulses show.
  pub is_fixed: Bool = false,
}
  claim match @ratio {
    :rounded(clock) => @margins.fastest() <= clock <= @margins.slowest()
    :unrounded(clock) => @margins.tolerance == 0 and @margins.is_near(clock.width, clock.duration)
  }

// Starts at the code's own widths, with so little weight that the first pulses soon take over.
pub fn SenderClock.new(margins: Margins, bit_time: BitTime) -> SenderClock {
  claim result.is_exact() and result.margins == margins and not result.is_fixed

  SenderClock {
    margins,
    ratio: :rounded(nominal),
    weight: u32(bit_time / 2),
    memory: u32(remembered_bits * bit_time),
  }
}

// Whether the clock runs at just the code's widths.
pub spec fn SenderClock.is_exact(self) -> Bool { @ratio is :rounded(clock) and clock == nominal }

// Whether no pulse can move the clock.
pub spec fn SenderClock.stands_still(self) -> Bool { @is_fixed or @margins.drift == 0 }

// Whether a sender whose durations are all `pace` percent of their widths is allowed, and is within
// tolerance of this clock.
pub spec fn SenderClock.keeps_up_with(self, pace: Int) -> Bool {
  @margins.allows(pace)
    and @ratio is :rounded(clock)
    and clock * (100 - @margins.tolerance) <= pace * nominal <= clock * (100 + @margins.tolerance)
}

pub spec fn Margins.allows(self, pace: Int) -> Bool { 100 - @drift <= pace <= 100 + @drift }

pub proof fn steady_pulse_fits(clock: SenderClock, width: u32, duration: u32, pace: Int) {
  require width > 0, clock.margins.allows(pace), duration * 100 == width * pace
  claim if clock.ratio is :rounded(_) {
    clock.window(width).has(duration) == clock.keeps_up_with(pace)
  }
}

// Returns the durations that are within tolerance of a width at this clock.
pub fn SenderClock.window(self, width: u32) -> Window {
  claim every duration: u32 {
    if result.has(duration) { @margins.is_near(width, duration) }
  }

  claim if @is_exact() { result.has(width) }

  match @ratio {
    :rounded(clock) => @margins.window(width, clock)
    :unrounded(clock) => {
      proof exact_pulses_are_near(@margins, clock, width)
      clock.window(width)
    }
  }
}

proof fn exact_pulses_are_near(margins: Margins, clock: Fraction, width: u32) {
  require margins.tolerance == 0, margins.is_near(clock.width, clock.duration)
  claim every duration: u32 {
    if duration * clock.width == width * clock.duration { margins.is_near(width, duration) }
  } by {
    prove width * clock.width * (100 - margins.drift) <= width * clock.duration * 100
  }
}

// The same test as `window`'s, without its divisions.
pub fn SenderClock.accepts(self, width: u32, duration: u32) -> Bool {
  claim result == @window(width).has(duration)

  match @ratio {
    :rounded(clock) => {
      center = Int(width) * clock
      (Int(duration) * nominal - center).abs() * 100 <= center * @margins.tolerance
    }
    :unrounded(clock) => u64(duration) * clock.width == u64(width) * clock.duration
  }
}

// Returns about how long a width lasts at this clock.
pub fn SenderClock.duration_of(self, width: u32) -> Int {
  (Int(width) * @ratio.in_millionths() + nominal / 2) / nominal
}

pub proof fn windows_are_apart(clock: SenderClock, a: u32, b: u32, duration: u32) {
  require clock.margins.separates(a, b)
  claim not (clock.window(a).has(duration) and clock.window(b).has(duration))
}

// Starts over at the allowed clock that's nearest to what one pulse shows.
pub fn SenderClock.set_by(edit self, width: u32, duration: u32) {
  require width > 0, not @is_fixed
  claim @margins == old @margins
  claim every pace: Int {
    if @margins.allows(pace) and duration * 100 == width * pace { @keeps_up_with(pace) }
  }

  @weight = 0
  @ratio = :rounded(nominal)
  @follow(width, duration)

  // A whole percentage needs no rounding.
  prove every pace: Int {
    if @margins.allows(pace) and duration * 100 == width * pace {
      @ratio is :rounded(clock) and clock * 100 == pace * nominal and @accepts(width, duration)
    }
  }

  if @margins.tolerance == 0
      and not @accepts(width, duration)
      and @margins.widest_window(width).has(duration) {
    @ratio = :unrounded(Fraction { duration, width })
  }
}

// Moves the estimate toward a pulse that was accepted, but never past the drift that's allowed.
pub fn SenderClock.follow(edit self, width: u32, duration: u32) {
  require width > 0
  claim if (old self).is_exact() and (@stands_still() or duration == width) { @is_exact() }
  claim every pace: Int {
    if (old self).keeps_up_with(pace) and duration * 100 == width * pace { @keeps_up_with(pace) }
  }

  if @is_fixed { return }

  // An unrounded clock has no tolerance, so every pulse that it accepts already agrees with it.
  if edit @ratio is :rounded(clock) {
    total = Int(@weight) + width
    average = (clock * @weight + nominal * Int(duration) + total / 2) / total
    clock = average.clamp(@margins.fastest(), @margins.slowest())
    @weight = u32(min(total, @memory))
  }
}

// Returns how long the sender's durations are, as a multiple of the code's widths.
pub fn SenderClock.as_multiple(self) -> F64 { F64(@ratio.in_millionths()) / F64(nominal) }
