// Holds a receiver's readings until no later frame could overlap them, and makes one ambiguous
// fault of those that do overlap.

part of pulses

// A code in a group, and the furthest end of its frames there. A fault that's no frame has 0.
data Member { code_index: Size, end: Int }

// A reading, or the fault that stands for several. It doesn't grow with their number, since noise
// could keep them overlapping for ever.
data Group { reading: Reading, start: Size, members: List<Member> }

type Lineup {
  names: List<Text>,

  // In order of their starts.
  groups: List<Group> = [],

  // No frame that has been reported ends after this.
  reported_to: Size = 0,
}
  claim every group in @groups {
    if group.reading is :frame(frame) {
      @reported_to <= frame.start and group.members.size == 1 and group.members[0].end == frame.end
    }
  }

  claim every later in 0..@groups.size {
    every earlier in 0..later { are_apart(@groups[earlier].reading, @groups[later].reading) }
  }

// Whether the first ends before the second begins, if both are frames.
spec fn are_apart(earlier: Reading, later: Reading) -> Bool {
  if earlier is :frame(first) and later is :frame(second) { first.end <= second.start }
}

// Whether no pulse is in two of these frames, and all of them are between these positions.
spec fn frames_are_apart(reports: [Report], from: Int, to: Int) -> Bool {
  from <= to and every later, report in reports {
    (if report.reading is :frame(frame) { from <= frame.start and frame.end <= to })
      and every earlier in 0..later { are_apart(reports[earlier].reading, report.reading) }
  }
}

// Whether the frames that have been added to some reports since `before` keep them apart.
spec fn Lineup.continues(self, before: Lineup, had: [Report], has: [Report]) -> Bool {
  every from: Size {
    if frames_are_apart(had, from, before.reported_to) { frames_are_apart(has, from, @reported_to) }
  }
}

// Adds a reading. A frame makes one group with every group in which it overlaps another code's.
fn Lineup.add(edit self, code_index: Size, take candidate: Candidate) {
  claim @reported_to == old @reported_to

  if candidate.reading is :frame(frame) and not @has_room_for(code_index, frame) {
    panic("a listener found a frame behind its horizon, or inside its last one")
  }

  (start, is_frame) = (candidate.start(), candidate.is_frame())
  members: List<Member> = [Member { code_index, end: if is_frame { candidate.end() } else { 0 } }]
  group = Group { start, reading: candidate.reading, members }
  first = @groups.find_where(held => is_frame and held.overlaps(code_index, start))
    else return @groups.push(group)

  joined = joined_group(@groups.filter(held => held.overlaps(code_index, start)) + [group])
  @groups.retain(held => not held.overlaps(code_index, start))
  @groups.insert(first, joined)
}

// Returns true unless a frame has come too late, or overlaps one of its own code's.
fn Lineup.has_room_for(self, code_index: Size, frame: Frame) -> Bool {
  @reported_to <= frame.start and @groups.all(held => {
    held.reading is not :frame(other)
      or held.members[0].code_index != code_index
      or other.end <= frame.start
  })
}

// Reports the first groups, up to one that a frame from `horizon` on could overlap.
fn Lineup.release(edit self, horizon: Int, edit reports: List<Report>) {
  claim @continues(old self, old reports, reports)

  while @groups.first() is some(first) and first.members.all(member => member.end <= horizon) {
    Group { reading, members, .. } = @groups.remove(0)
    if reading is :frame(frame) { @reported_to = max(@reported_to, frame.end) }
    sources = members.map(member => {
      Source { code_index: member.code_index, name: @names[member.code_index] }
    })

    reports.push(Report { reading, sources })
  }
}

// Returns true if a frame that begins here overlaps one of another code's in this group.
fn Group.overlaps(self, code_index: Size, start: Size) -> Bool {
  @members.any(member => member.code_index != code_index and member.end > start)
}

fn joined_group(groups: [Group]) -> Group {
  claim result.reading is :fault(_)

  var members = groups.flat_map(group => group.members)
  members.sort_by(member => (member.code_index, -member.end))
  members.dedup_by(member => member.code_index)

  start = groups[0].start
  fault = Fault { reason: :ambiguous, start, index: start, bits_so_far: [], deviation: 0.0 }
  Group { reading: :fault(fault), start, members }
}
