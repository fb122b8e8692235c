// Weighs the readings of several codes against each other, in one pass in order of their starts:
// 1. A fault that begins inside another code's frame is dropped.
// 2. So is one that another code's remaining fault covers.
// 3. A clean frame displaces another code's frame that overlaps it and isn't clean.
// 4. Different codes' frames that still overlap become one ambiguous fault.

part of pulses

// In these steps, an ambiguous fault counts as a frame.
fn Candidate.is_frame(self) -> Bool { @reading is not :fault(fault) or fault.reason is :ambiguous }

// A fault runs through the duration where it's located.
fn Candidate.end(self) -> Int {
  match @reading {
    :frame(frame) => frame.end
    :fault(fault) => fault.index + 1
  }
}

// The furthest ends among one code's readings so far. The faults are those that passed step 1.
data Reach { frames: Int = 0, clean_frames: Int = 0, faults: Int = 0 }

type Arbiter {
  // Each code's readings that haven't been weighed yet, in order.
  waiting: List<Deque<Candidate>>,
  reaches: List<Reach>,

  // The readings that have passed the first three steps.
  lineup: Lineup,
} where reaches.size == waiting.size

fn Arbiter.new(take names: List<Text>) -> Arbiter {
  waiting = List.filled_by(names.size, _ => Deque<Candidate>())
  Arbiter { waiting, reaches: List.filled(names.size, Reach {}), lineup: Lineup { names } }
}

// Reports all that's settled, given that no reading that's yet to be found begins before `horizon`.
fn Arbiter.settle(edit self, horizon: Int, edit reports: List<Report>) {
  claim @lineup.continues(old @lineup, old reports, reports)

  while @next_code() is some(code_index) {
    next = @waiting[code_index][0]
    @lineup.release(min(next.start(), horizon), edit reports)

    // A fault's fate depends on what begins no later, and a frame's on all that it overlaps.
    if next.is_frame() {
      if next.end() > horizon { return }
      @weigh_frame(code_index)
    } else {
      if next.start() >= horizon { return }
      if next.is_unfinished and not @drops(code_index, next) { return }
      @weigh_fault(code_index)
    }
  }

  @lineup.release(horizon, edit reports)
}

// Returns the code whose reading is to be weighed next. Of those that begin together, each comes
// before any that it could drop.
fn Arbiter.next_code(self) -> Size? {
  var best: (Size, Bool, Int, Size)? = none
  for code_index, candidates in @waiting {
    first = candidates.first() else continue
    order = (first.start(), not first.is_frame(), -first.end(), Size(code_index))
    if best is not some(other) or order < other { best = order }
  }

  best.map(order => order.3)
}

fn Arbiter.weigh_fault(edit self, code_index: Size) {
  fault = @waiting[code_index].remove(0)
  if @begins_in_frame(code_index, fault) { return }

  @reaches[code_index].faults = max(@reaches[code_index].faults, fault.end())
  if not @is_covered(code_index, fault) { @lineup.add(code_index, fault) }
}

fn Arbiter.weigh_frame(edit self, code_index: Size) {
  frame = @waiting[code_index].remove(0)
  edit reach = @reaches[code_index]
  reach.frames = max(reach.frames, frame.end())
  if frame.is_clean { reach.clean_frames = max(reach.clean_frames, frame.end()) }

  if frame.is_clean or not @overlaps_clean_frame(code_index, frame) {
    @lineup.add(code_index, frame)
  }
}

fn Arbiter.drops(self, code_index: Size, fault: Candidate) -> Bool {
  @begins_in_frame(code_index, fault) or @is_covered(code_index, fault)
}

fn Arbiter.begins_in_frame(self, code_index: Size, fault: Candidate) -> Bool {
  @any_other(code_index, other => @reaches[other].frames > fault.start())
}

fn Arbiter.is_covered(self, code_index: Size, fault: Candidate) -> Bool {
  @any_other(code_index, other => @reaches[other].faults >= fault.end())
}

fn Arbiter.overlaps_clean_frame(self, code_index: Size, frame: Candidate) -> Bool {
  @any_other(code_index, other => {
    for later in @waiting[other] {
      if later.start() >= frame.end() { break }
      if later.is_clean { return true }
    }

    @reaches[other].clean_frames > frame.start()
  })
}

fn Arbiter.any_other(self, code_index: Size, holds: fn(Size) -> Bool) -> Bool {
  for other in 0..@reaches.size {
    if other != code_index and holds(other) { return true }
  }

  false
}
