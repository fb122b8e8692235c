import pulses { Code, Description, GapWidths, PulseWidths, Transitions, Window }
import random { Rng }
import ./generated {
  Message, draw_bit_like_lead_in, draw_confusable, draw_description, draw_message,
}
import ./model
import ./readings {
  decoded, decoded_both_ways, is_clean_frame, is_message, is_message_or_ambiguous,
}
import ./samples { nec, rc5, samples, send, sony }
import ./senders {
  at_changing_clock, at_clock, draw_clock, draw_ends_and_clock, jittered, light_jitter, shaken,
}

// A blip and then quiet. Without it, a glitch at the very start of a frame would be the low that
// its capture begins with.
const lull: List<u32> = [1, 100_000]

// Interrupts one duration with the other level, starting this many percent of the way through it.
fn with_glitch(capture: [u32], index: Size, percent: Int, glitch: u32) -> List<u32> {
  with_glitch_at(capture, index, Int(capture[index] - glitch) * percent / 100, glitch)
}

fn with_glitch_at(capture: [u32], index: Size, offset: Int, glitch: Int) -> List<u32> {
  pieces = [offset, glitch, capture[index] - glitch - offset].map(piece => u32(piece))
  capture[..index] + pieces + capture[index + 1..]
}

// Draws how far a glitch is from an edge that it blurs. At 0 it would only move that edge.
fn draw_sliver(edit rng: Rng, limit: Int) -> Int { 1 + rng.below(limit - 1) }

test "a glitch anywhere in a frame doesn't change its bits" {
  for description in samples() {
    clean = send(description, "1100101")
    for index in 0..clean.size {
      for percent in 0..=100 {
        capture = with_glitch(clean, index, percent, 40)
        expect decoded(description, capture + clean) == "1100101, 1100101"
      }
    }
  }
}

test "a glitch in the middle of every pulse doesn't change the bits" (message: Message) {
  text = pulses.format_bits(message)
  for description in samples() {
    var capture = send(description, text)
    for index in reverse 0..capture.size { capture = with_glitch(capture, index, 50, 60) }
    expect decoded(description, capture) == text
  }
}

test "positions refer to the capture as it was given" {
  first = with_glitch(send(sony(), "1"), 0, 50, 20)
  second = with_glitch([2400, 600, 5000, 600, 600], 2, 50, 20)
  [:frame(frame), :fault(fault)] = Code(sony()).decode([0, 5000] + first + second) else {
    panic("expected a frame and a fault")
  }

  expect frame.start == 2 and frame.end == 8
  expect fault.start == 8 and fault.index == 10
  expect fault.reason is :out_of_tolerance(misfit) and misfit.duration == 5000
}

test "by default a glitch is up to a third of the shortest pulse that's accepted" {
  expect decoded(sony(), [2400, 600, 540, 120, 540]) == "1"
  expect decoded(sony(), [2400, 600, 540, 121, 540]) == "misfit at 3"
}

test "a run of noise isn't merged into a bit" {
  noise = List.filled(11, u32(55))
  expect decoded(sony(), [2400, 600, 300] + noise + [300]) == "misfit at 2"
}

test "a real pulse that's cut into glitches isn't merged away" {
  // Without that pulse, two zeros would read as a one.
  capture = with_glitch(send(nec(), "00"), 4, 50, 10)
  expect decoded(Description { ..nec(), glitch: 300 }, capture) == "misfit at 4"
}

test "raising the longest glitch can lose a frame that the default reads" {
  capture: List<u32> = [2400, 600, 290, 20, 290, 600, 1200, 14_400]
  expect decoded_both_ways(sony(), capture) == "01"
  expect decoded_both_ways(Description { ..sony(), glitch: 300 }, capture) == "misfit at 2"
}

test "merging can be turned off" {
  expect decoded(Description { ..sony(), glitch: 0 }, [2400, 600, 600, 1, 599]) == "misfit at 3"
}

test "a pulse that would be accepted can't be a glitch" {
  expect Code(Description { ..sony(), glitch: 359 }) succeeds
  expect Code(Description { ..sony(), glitch: 360 }) fails :glitch_too_long(360)
}

test "a glitch near an edge doesn't turn a one into a zero" {
  widths = GapWidths { pulse: 600, zero: 600, one: 800 }
  description = Description { name: "close", scheme: :gap_width(widths), tolerance: 10 }
  capture: List<u32> = [600, 91, 144, 565, 600, 600, 600, 600, 600, 800, 600, 800, 600, 800, 600]
  expect decoded(description, capture) == "100111"
}

test "a glitch near the first pulse's edge doesn't cost the frame" {
  scheme = pulses.Scheme.mid_bit(Transitions { half_bit: 600, one: :falling })
  capture: List<u32> = [441, 120, 39, 600, 1200, 600, 600, 600, 600, 1200, 600, 600, 600]
  expect decoded(Description { name: "mid-bit", scheme }, capture) == "011100"
}

test "a glitch that could belong to either of two bits is a fault" {
  widths = PulseWidths { zero: 600, one: 800, after_zero: 800, after_one: 600 }
  description = Description { name: "close", scheme: :pulse_width(widths), tolerance: 10, drift: 0 }
  capture = with_glitch(send(description, "000"), 3, 15, 100)
  expect decoded(description, capture + send(description, "1")) == "ambiguous at 2, 1"
}

test "a blurred pulse isn't taken as clean, if another clock gives it another bit" {
  widths = PulseWidths { zero: 1400, one: 1600, after_zero: 1400, after_one: 1200 }
  description = Description { name: "close", scheme: :pulse_width(widths), tolerance: 0, drift: 4 }

  // This is a one at a clock of 0.97, but it spans an exact zero.
  expect decoded(description, [335, 60, 1157, 21_728]) == "ambiguous at 0"
}

test "an edge that's ambiguous at the sender's clock isn't settled by another clock" {
  widths = PulseWidths { zero: 800, one: 600, after_zero: 1600, after_one: 1200 }
  description = Description {
    name: "close",
    scheme: :pulse_width(widths),
    tolerance: 11,
    drift: 27,
  }

  // These are ones, which would all be zeros at a clock of 0.76.
  expect decoded(description, [600, 1224, 600, 1212, 618, 109, 4, 19_276]) == "ambiguous at 4"
}

test "if a frame's first pulse is blurred, a later one sets the clock" {
  description = Description { ..sony(), tolerance: 0 }

  // The first pulse is 2640, and has a glitch on each side of its end.
  expect decoded(description, [2570, 30, 40, 10, 50, 600, 660, 660, 1320]) == "01"
}

test "glitches in every pulse don't change a fast sender's bits, or lose its frame" {
  description = Description { ..rc5(), tolerance: 15 }
  expect decoded_both_ways(description, [712, 712, 1423, 11_380]) == "10"

  capture: List<u32> = each(
    [532, 20, 160, 150, 200, 362, 200, 200, 1023, 11_380],
    [332, 190, 190, 110, 40, 342, 30, 190, 1423, 11_380],
  )

  read = decoded_both_ways(description, capture)
  expect read == "10" or (read.starts_with("ambiguous") and not read.contains(","))
}

test "the widest bounce on every edge doesn't cost a frame that's on the code's clock" {
  capture = lull + send(rc5(), "1111").flat_map(width => [178, 178, width - 356])
  expect decoded_both_ways(rc5(), capture) == "1111"
}

test "with no tolerance, a frame with no sharp pulse is ambiguous, unless its clock is fixed" {
  description = Description { ..sony(), tolerance: 0 }
  capture: List<u32> = [2400, 10, 10, 580, 10, 10, 1180, 14_400]
  expect decoded_both_ways(description, capture) == "ambiguous at 0"
  expect decoded_both_ways(Description { ..description, drift: 0 }, capture) == "1"
  expect decoded_both_ways(Description { ..description, tolerance: 1 }, capture) == "1"
}

test "a frame's clock isn't taken from the next one's, past a gap that's blurred" {
  description = Description { ..sony(), lead_in: [], tolerance: 5, gap: 1000 }

  // The first frame is at a clock of 1.2, and the second is at 0.8.
  capture: List<u32> = [1340, 50, 50, 20, 20, 700, 480, 480, 480]
  expect decoded_both_ways(description, capture) == "ambiguous at 1"
}

test "decoding picks up after a gap that a glitch seems to shorten" {
  description = Description { ..sony(), lead_in: [], tolerance: 0, drift: 0 }
  broken = with_glitch_at([5000, 14_400], 1, 50, 100)
  expect decoded(description, broken + send(description, "01")) == "misfit at 0, 01"
}

test "a low that a glitch could make either a gap or a bit's is a fault" {
  description = Description { ..sony(), gap: 1501 }
  expect decoded(description, [2400, 600, 600, 700, 110, 110, 500]) == "ambiguous at 3"

  // That holds for a capture's last low too, so a whole gap is never said to be cut off.
  expect decoded_both_ways(description, [2400, 600, 600, 110, 110, 700]) == "ambiguous at 3"
}

test "a blurred pulse that fits nowhere is a misfit" {
  expect Code(sony()).decode([2400, 600, 800, 20, 30, 600, 600]) is [:fault(fault)]
    and fault.index == 2
    and fault.reason is :out_of_tolerance(misfit)
    and misfit.duration == 830
}

test "the time in a glitch isn't given to both of its neighbors" {
  description = Description { ..sony(), drift: 0 }
  expect decoded(description, [2400, 600, 350, 100, 100, 350, 600]) == "00"
  expect decoded(description, [2400, 600, 350, 100, 100, 349, 600]) == "misfit at 3"
}

// Returns true if other bits, whose pulses first differ at `index`, explain the two pulses beside
// an edge. The edge ends the pulse `at`, and may be moved by any of `shifts`.
fn has_rival(
  description: Description,
  clean: [u32],
  at: Size,
  shifts: Window,
  index: Size,
) -> Bool {
  for rival in model.messages_up_to(7) {
    widths = model.waveform(description, rival)
    if widths.size <= index or widths[index] == clean[index] { continue }
    if widths[..index] != clean[..index].map(width => Int(width)) { continue }
    for shift in shifts.shortest..=shifts.longest {
      next_fits = at + 2 == clean.size
        or (at + 1 < widths.size
          and model.is_near(description, widths[at + 1], clean[at + 1] - shift))

      if next_fits and model.is_near(description, widths[at], clean[at] + shift) { return true }
    }
  }

  false
}

test "under any code at a fixed clock, one glitch is merged unless other bits explain it" (
  seed: u64,
) {
  var rng = random.new(seed)
  for _ in 0..10 {
    description = Description { ..draw_description(edit rng), drift: 0 }
    message = draw_message(edit rng)
    clean = Code(description).encode(message)
    limit = model.glitch_limit(description)

    // The glitch is as long as may be, and so near an edge that the sliver between is one too.
    for at in 0..clean.size - 1 {
      for sliver in [1, draw_sliver(edit rng, limit), limit - 1] {
        burst = limit + sliver
        early = with_glitch_at(clean, at, clean[at] - burst, limit)
        late = with_glitch_at(clean, at + 1, sliver, limit)
        for (capture, shortest, longest) in [(early, -burst, 0), (late, 0, burst)] {
          readings = Code(description).decode(capture)
          expect is_message_or_ambiguous(readings, message)
          if readings is [:fault(fault)] {
            expect at <= fault.index <= at + 3
            index = min(fault.index, at + 1)
            expect has_rival(description, clean, at, Window { shortest, longest }, index)
          }
        }
      }
    }
  }
}

// Puts one glitch at a time into frames of drawn codes at steady clocks. Each frame has to be read
// as it was sent, or be refused for a reason. Returns the share that was refused.
fn try_single_glitches(seed: u64, codes: Int) -> F64 {
  var rng = random.new(seed), total = 0, refused = 0
  for _ in 0..codes {
    description = draw_description(edit rng)
    code = Code(description)
    message = draw_message(edit rng)
    steady = at_clock(code.encode(message), draw_clock(edit rng, description))

    // tests/clock.tests covers the frames that are ambiguous even with no glitch.
    if not is_message(code.decode(steady), message) { continue }

    limit = model.glitch_limit(description)
    for index, width in steady {
      glitch = if rng.below(2) == 0 { limit } else { 1 + draw_sliver(edit rng, limit) }
      room = width - glitch
      for offset in [
        draw_sliver(edit rng, limit),
        1 + rng.below(room - 1),
        room - draw_sliver(edit rng, limit),
      ] {
        total += 1
        readings = code.decode(lull + with_glitch_at(steady, index, offset, glitch))
        is_all_noise = max(offset, room - offset) <= limit
        if is_all_noise {
          expect readings is [:fault(fault)] and fault.index == lull.size + index
        } else {
          expect is_message_or_ambiguous(readings, message)
        }

        if readings is [:fault(_)] { refused += 1 }
      }
    }
  }

  F64(refused) / F64(total)
}

test "under any code at any steady clock, one glitch never changes a bit" (seed: u64) {
  expect try_single_glitches(seed, 30) < 1.0
}

test "one glitch costs fewer than one frame in 200" { expect try_single_glitches(1, 3000) < 0.005 }

// Makes every edge bounce, or else one in two or three.
fn with_bounces(take capture: List<u32>, limit: Int, edit rng: Rng) -> List<u32> {
  odds = 1 + rng.below(3)
  for index in reverse 0..capture.size {
    if rng.below(odds) == 0 {
      capture = with_glitch_at(
        capture,
        index,
        draw_sliver(edit rng, limit),
        1 + draw_sliver(edit rng, limit),
      )
    }
  }

  capture
}

test "under any code, jitter, drift and many glitches together never change a bit" (seed: u64) {
  var rng = random.new(seed)
  for _ in 0..200 {
    description = draw_description(edit rng)
    code = Code(description)
    message = draw_message(edit rng)
    clock = draw_clock(edit rng, description)
    capture =
      jittered(code.encode(message), clock, light_jitter(description), :half_at_limits, edit rng)
    if not is_message(code.decode(capture), message) { continue }

    bouncing = with_bounces(capture, model.glitch_limit(description), edit rng)
    expect is_message_or_ambiguous(code.decode(lull + bouncing), message)
  }
}

test "under any code, glitches never change a bit of a frame that's within tolerance" (seed: u64) {
  var rng = random.new(seed)
  for _ in 0..30 {
    for description in samples() + [draw_description(edit rng)] {
      message = draw_message(edit rng)
      sent = shaken(description, message, edit rng)
      capture = lull + with_bounces(sent, model.glitch_limit(description), edit rng)
      expect is_message_or_ambiguous(Code(description).decode(capture), message)
    }
  }
}

test "the shortest pulse is noise if a glitch leaves only glitches of it" {
  expect decoded(sony(), [1920, 480, 120, 120, 120]) == "misfit at 2"
  expect decoded(sony(), [1920, 480, 121, 120, 119]) == "0"
}

test "a sliding clock is followed through a bounce on every edge" (seed: u64, slows: Bool) {
  var rng = random.new(seed)
  text = pulses.format_bits(List.filled_by(100, _ => rng.below(2) == 1))
  for sample in samples() {
    description = Description { ..sample, tolerance: 15, drift: 30 }
    clean = send(description, text)
    slide = if slows { 30.0 } else { -30.0 }
    slid = at_changing_clock(clean, index => 100.0 + slide * F64(index) / F64(clean.size))
    capture = slid.flat_map(duration => {
      with_glitch_at([duration], 0, draw_sliver(edit rng, 40), 1 + rng.below(40))
    })

    [:frame(frame)] = Code(description).decode(capture) else panic("expected a frame")
    expect pulses.format_bits(frame.bits) == text
    expect (frame.clock - if slows { 1.3 } else { 0.7 }).abs() < 0.06
  }
}

test "a lead-in with no gap before it is found through a glitch on either edge" {
  description = Description { ..nec(), tolerance: 1 }
  slow = at_clock(send(description, "010"), 110)
  index = each(0, 1)
  room = Int(slow[index]) - 140
  offset = each(1, room / 100, room * 99 / 100, room - 1)
  capture = send(description, "111")[..6] + with_glitch_at(slow, index, offset, 140)
  expect Code(description).decode(capture) is [:fault(_), :frame(frame)]
    and frame.bits == [false, true, false]
}

test "a glitch doesn't make a second lead-in of the first one's end" {
  description = Description {
    name: "overlapping",
    lead_in: [600, 1400, 600],
    scheme: :gap_width(GapWidths { pulse: 800, zero: 1400, one: 1800 }),
    tolerance: 10,
    drift: 0,
  }

  capture = with_glitch_at(send(description, "011"), 4, 600, 100)
  expect decoded(Description { ..description, bit_counts: [2] }, capture) == "wrong count at 9"
}

test "a glitch doesn't make a gap of a low in the lead-in" {
  description = Description {
    ..sony(),
    lead_in: [2400, 3000],
    bit_counts: [0, 2],
    tolerance: 5,
    drift: 0,
    gap: 3400,
  }

  capture = with_glitch_at(send(description, "01"), 2, 120, 120)
  expect decoded(description, capture) == "ambiguous at 1"
}

test "a lead-in that a glitch makes ambiguous isn't found again, two pulses late" {
  description = Description {
    name: "overlapping",
    lead_in: [600, 1400, 600],
    scheme: :gap_width(GapWidths { pulse: 630, zero: 1400, one: 1000 }),
    tolerance: 2,
    drift: 0,
    gap: 1460,
  }

  capture = with_glitch_at(with_glitch_at(send(description, "011"), 4, 530, 50), 2, 20, 20)
  expect decoded(description, capture) == "ambiguous at 1"
}

// Sends a frame with bouncing edges to a code that has its shortest gap. There has to be one
// reading, which is the message or else is refused as ambiguous.
fn try_shortest_gap(description: Description, edit rng: Rng) {
  code = Code(Description { ..description, gap: model.shortest_gap(description) })
  message = draw_message(edit rng)

  // The slowest sender's lows come nearest to the gap. The quiet after its frame is long.
  capture = at_clock(Code(description).encode(message), 100 + description.drift)
  if not is_message(code.decode(capture), message) { return }

  bouncing = with_bounces(capture, model.glitch_limit(description), edit rng)
  expect is_message_or_ambiguous(code.decode(lull + bouncing), message)
}

test "under any code with its shortest gap, glitches never end a frame early" (seed: u64) {
  var rng = random.new(seed)
  for _ in 0..200 { try_shortest_gap(draw_description(edit rng), edit rng) }
}

test "a glitch doesn't hide a lead-in whose sender started over" {
  description = Description { ..sony(), lead_in: [2400, 600, 2400, 600] }
  capture: List<u32> = [2400, 600] + send(description, "01")
  expect decoded(description, capture) == "misfit at 4, 01"
  expect decoded(description, with_glitch_at(capture, 4, 5, 5)) == "misfit at 4, 01"
}

test "under any code, glitches cost a frame no more when it cuts in than when it's alone" (
  seed: u64,
) {
  var rng = random.new(seed)
  for _ in 0..50 {
    // Each of the lead-in's highs stands out, however it's blurred.
    drawn = Description { ..draw_description(edit rng), lead_in: [] }
    low = model.waveform(drawn, [true, true])[1]
    size = 2 + rng.below(5)
    lead_in = List.filled_by(size, at => pulses.Width(if at % 2 == 0 { 20_000 } else { low }))
    code = Code(Description { ..drawn, lead_in }) catch _ { continue }
    message = draw_message(edit rng)
    next = with_bounces(code.encode(message), model.glitch_limit(drawn), edit rng)
    if code.decode(lull + next) is not [:frame(_)] { continue }

    first = code.encode(draw_message(edit rng))
    for cut in 2..first.size by 2 {
      expect code.decode(first[..cut] + next).last() is some(:frame(frame))
        and frame.bits == message
    }
  }
}

test "an ambiguous frame isn't reported twice" {
  scheme = pulses.Scheme.mid_bit(Transitions { half_bit: 1000, one: :falling })
  description = Description {
    name: "overlapping",
    lead_in: [1600, 1000, 1400],
    scheme,
    tolerance: 26,
    drift: 0,
  }

  capture = with_glitch_at(send(description, "010"), 5, 1509, 246)
  expect decoded(description, capture) == "ambiguous at 6"
}

test "the rest of an ambiguous frame isn't read as another message" {
  description = Description {
    name: "overlapping",
    lead_in: [1052, 1400, 1052],
    scheme: :gap_width(GapWidths { pulse: 1000, zero: 1400, one: 700 }),
    tolerance: 5,
    drift: 0,
    gap: 1600,
  }

  capture = with_glitch_at(send(description, "011"), 0, 852, 100)
  expect decoded(description, capture) == "ambiguous at 1"
}

test "under a code whose lead-in is nearly its bits, glitches never make a second reading" (
  seed: u64,
) {
  var rng = random.new(seed)
  for _ in 0..200 { try_shortest_gap(draw_bit_like_lead_in(edit rng), edit rng) }
}

// Draws how much of the shortest pulse a run of glitches takes, and splits it into glitches. There
// are an even number of them, so they can lie on an edge.
fn draw_run(edit rng: Rng, description: Description) -> List<Int> {
  limit = model.glitch_limit(description)
  var room = model.shortest_pulse(description) - 1, run = List<Int>()
  for _ in 0..2 + 2 * rng.below(2) {
    glitch = min(if rng.below(2) == 0 { limit } else { 1 + rng.below(limit) }, room)
    if glitch > 0 { run.push(glitch) }
    room -= glitch
  }

  run.truncate(run.size / 2 * 2)
  rng.shuffle(edit run)
  run
}

// Puts a run of glitches on most of a frame's edges, with the real edge anywhere in it. What's left
// of each pulse is longer than a glitch, so no two runs join.
fn with_wide_blurs(description: Description, frame: [u32], edit rng: Rng) -> List<u32> {
  var capture = lull.map(duration => Int(duration))
  for duration in frame {
    run = if rng.below(8) == 0 { [] } else { draw_run(edit rng, description) }
    edge = 2 * rng.below(run.size / 2 + 1)
    last = capture.size - 1
    (before, after) = (capture[last] - run[..edge].sum(), duration - run[edge..].sum())
    if min(before, after) > model.glitch_limit(description) {
      capture[last] = before
      capture.append(run)
      capture.push(after)
    } else {
      capture.push(duration)
    }
  }

  capture.map(duration => u32(duration))
}

test "under any code at any allowed clock, no promised jitter and glitches give other bits" (
  seed: u64,
) {
  var rng = random.new(seed)
  for _ in 0..100 {
    var description = match rng.below(3) {
      0 => Description { ..samples()[rng.below(5)], tolerance: 1 + rng.below(25) }
      1 => draw_confusable(edit rng)
      else => draw_description(edit rng)
    }

    if rng.below(4) == 0 { description.gap = model.shortest_gap(description) }
    message = draw_message(edit rng)
    clock = draw_ends_and_clock(edit rng, description)[rng.below(3)]
    clean = Code(description).encode(message)
    frame = jittered(clean, clock, light_jitter(description), :at_limits_or_none, edit rng)
    capture = with_wide_blurs(description, frame, edit rng)
    readings = Code(description).decode(capture)
    expect is_message_or_ambiguous(readings, message)
      or is_clean_frame(readings, description, capture[lull.size..])
  }
}
