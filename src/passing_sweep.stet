// Sweeps one wagon past all the wagons of another track. Each stretch of its run keeps the
// stretches of theirs that could still change what's reported, and those are halved along with it.
part of sweep

const passing_precision = 0.002

// The stretch's gap is for the worst that the other track can do at each of its positions.
type Encounter {
  stretch: Stretch,
  rivals: List<Rival>,
  settled_low: F64,    // a lower bound for all of the other track that isn't among the rivals
  at_start: Meeting?,  // These two are only looked for while the verdict is in doubt.
  at_end: Meeting?,
}

spec fn Stretch.has(self, query: Query, others: [Run]) -> Bool {
  @start.tick <= query.tick < @end.tick and query.is_among(others)
}

// The lower bound was measured for every position of every other wagon.
spec fn Stretch.counts_all(self, run: Run, others: [Run]) -> Bool {
  every query: Query {
    if @has(query, others) and query.gap <= @gap.low { query.is_kept(run, others) }
  }
}

// Each of those positions is in a rival, or else was measured for `settled_low`.
spec fn Encounter.loses_none(self, run: Run, others: [Run]) -> Bool {
  is_on(run, @stretch.start) and is_on(run, @stretch.end) and every query: Query {
    if @stretch.has(query, others) and query.gap <= @settled_low {
      query.is_kept(run, others) or any rival in @rivals { rival.has(query) }
    }
  }
}

spec fn Encounter.is_sound(self, run: Run, others: [Run]) -> Bool {
  @loses_none(run, others) and @stretch.counts_all(run, others)
}

fn Stretch.leg(self, run: Run) -> Leg { Leg { run, start: @start, end: @end } }

// Where both wagons run straight the bounds are already exact, however long the rival is.
fn Stretch.is_finer_than(self, rival: Rival) -> Bool {
  2 * (rival.to - rival.from) > 3 * (@end.tick - @start.tick) and rival.near.blur > gap.finest_blur
}

// Returns true if a closer look at a rival could change the verdict of a stretch, where the gap is
// known to come down to `high`.
fn leaves_doubt(near: Approach, high: F64, required: Interval) -> Bool {
  match judge(Gap { low: near.low, high, slack: near.slack }, required) {
    :clear | :collision => false
    :too_close => near.may_hit
    :uncertain => near.may_hit or may_undercut(near, high)
  }
}

fn may_undercut(near: Approach, gap: F64) -> Bool {
  near.low < gap - (passing_precision + 2.0 * near.slack)
}

// Measures the rivals of a longer stretch against this one. It sets aside those that no longer
// matter, and halves the rest until they're as fine as the stretch.
fn Encounter.sift(
  edit self,
  edit other_track: OtherTrack,
  run: Run,
  required: Interval,
  smallest: F64,
) {
  proved require @loses_none(run, other_track.runs)
  claim @is_sound(run, other_track.runs)
  claim @stretch.start.tick == old @stretch.start.tick
    and @stretch.end.tick == old @stretch.end.tick

  ours = Leg { run, start: @stretch.start, end: @stretch.end }
  var waiting = List<Rival>()
  for index, rival in @rivals {
    invariant every query: Query {
      if any done in @rivals[..index] { done.has(query) } {
        any next in waiting { next.has(query) }
      }
    }

    if @stretch.is_finer_than(rival) and other_track.has_room() {
      waiting.extend(rival.halves())
    } else {
      waiting.push(rival)
    }
  }

  @rivals.clear()
  @stretch.gap.low = @settled_low
  while waiting.pop() is some(next) {
    invariant every query: Query {
      if @stretch.has(query, other_track.runs)
          and not query.is_kept(run, other_track.runs)
          and not (any later in waiting { later.has(query) }) {
        not query.gap <= @stretch.gap.low
          and (not query.gap <= @settled_low or any kept in @rivals { kept.has(query) })
      }
    }

    rival = other_track.measure(ours, next.wagon, next.from, next.to)
    matters =
      leaves_doubt(rival.near, @stretch.gap.high, required) or may_undercut(rival.near, smallest)
    if matters and @stretch.is_finer_than(rival) and other_track.has_room() {
      waiting.extend(rival.halves())
      continue
    }

    @stretch.gap.low = min(@stretch.gap.low, rival.near.low)
    if matters { @rivals.push(rival) } else { @settled_low = min(@settled_low, rival.near.low) }
  }
}

// Lowers the upper bound, by following the wagons that were met at the stretch's ends.
fn Encounter.follow(edit self, edit other_track: OtherTrack, run: Run) {
  for found in [@at_start, @at_end] {
    if @stretch.gap.high > 0.0 and found is some(meeting) {
      @stretch.gap.high = min(@stretch.gap.high, other_track.follow(@stretch.leg(run), meeting))
    }
  }
}

// Divides one run into encounters, and remembers the closest meeting that it has found so far.
type Divider { run: read Run, required: Interval, other_track: OtherTrack, closest: Meeting }

fn Divider.search(edit self, pose: Pose, rivals: [Rival]) -> Meeting {
  meeting = @other_track.search(@run, pose, rivals)
  @closest = nearer(@closest, meeting)
  meeting
}

fn Divider.narrow(edit self, take encounter: Encounter) -> Encounter {
  proved require encounter.loses_none(@run, @other_track.runs)
  claim result.is_sound(@run, @other_track.runs)
  claim result.stretch.start.tick == old encounter.stretch.start.tick
  claim result.stretch.end.tick == old encounter.stretch.end.tick

  encounter.follow(edit @other_track, @run)
  encounter.sift(edit @other_track, @run, @required, min(@closest.gap, encounter.stretch.gap.high))
  encounter
}

fn Divider.halve(edit self, whole: Encounter) -> (Encounter, Encounter) {
  spec from = whole.stretch.start.tick
  spec to = whole.stretch.end.tick
  proved require whole.loses_none(@run, @other_track.runs), from <= to
  claim result.0.is_sound(@run, @other_track.runs) and result.1.is_sound(@run, @other_track.runs)
  claim result.0.stretch.start.tick == from and result.1.stretch.end.tick == to
  claim result.0.stretch.end.tick == result.1.stretch.start.tick
  claim if to - from >= 2 { from < result.0.stretch.end.tick < to }

  stretch = whole.stretch
  middle = @run.pose(stretch.start.tick + (stretch.end.tick - stretch.start.tick) / 2)
  var first = copy whole, second = copy whole
  first.stretch.end = middle
  second.stretch.start = middle
  if whole.rivals.any(rival => leaves_doubt(rival.near, stretch.gap.high, @required)) {
    meeting = @search(middle, whole.rivals)
    first.at_end = meeting
    second.at_start = meeting
  } else {
    first = Encounter { ..first, at_start: none, at_end: none }
    second = Encounter { ..second, at_start: none, at_end: none }
  }

  (@narrow(first), @narrow(second))
}

fn Divider.is_unsettled(self, encounter: Encounter) -> Bool {
  high = encounter.stretch.gap.high
  encounter.rivals.any(rival => {
    leaves_doubt(rival.near, high, @required) or may_undercut(rival.near, min(@closest.gap, high))
  })
}

fn Divider.needs_halving(self, encounter: Encounter) -> Bool {
  encounter.stretch.end.tick - encounter.stretch.start.tick >= 2 and @is_unsettled(encounter)
}

// Tries for a closer meeting, at both ends of the stretch that may come closest.
fn Divider.probe(edit self, encounters: [Encounter]) {
  lowest = encounters.min_by(encounter => encounter.stretch.gap.low)
    else panic("a run has at least one stretch")

  for pose in [lowest.stretch.start, lowest.stretch.end] {
    if not lowest.rivals.is_empty() { _ = @search(pose, lowest.rivals) }
  }
}

// They go from the start of the run to this tick, and each begins where the last one ended.
spec fn are_chained(encounters: [Encounter], end_tick: Int) -> Bool {
  encounters.size > 0
    and encounters[0].stretch.start.tick == 0
    and encounters[encounters.size - 1].stretch.end.tick == end_tick
    and (every i in 1..encounters.size {
      encounters[i - 1].stretch.end.tick == encounters[i].stretch.start.tick
    })
    and every encounter in encounters { encounter.stretch.start.tick < encounter.stretch.end.tick }
}

fn Divider.halve_unsettled(edit self, encounters: [Encounter], limit: Limit) -> List<Encounter> {
  proved require encounters.size > 0
    and are_chained(encounters, encounters[encounters.size - 1].stretch.end.tick)
  proved require every encounter in encounters { encounter.is_sound(@run, @other_track.runs) }
  claim every encounter in result { encounter.is_sound(@run, @other_track.runs) }
  claim are_chained(result, encounters[encounters.size - 1].stretch.end.tick)
  claim result.size <= max(encounters.size, limit)

  var halved = List<Encounter>(), count = encounters.size
  for index, encounter in encounters {
    invariant if index == 0 {
      halved.is_empty()
    } else {
      are_chained(halved, encounters[index - 1].stretch.end.tick)
    }

    // Each half inherits the rivals and the settled bound of the whole, so nothing is lost.
    invariant every done in halved { done.is_sound(@run, @other_track.runs) }
    invariant halved.size + encounters.size - index == count <= max(encounters.size, limit)

    if count < limit and @other_track.has_room() and @needs_halving(encounter) {
      (first, second) = @halve(encounter)
      halved.push(first)
      halved.push(second)
      count += 1
    } else {
      halved.push(encounter)
    }
  }

  halved
}

type Division { stretches: List<Stretch>, closest: Meeting, reached_limit: Bool }

fn divide(run: Run, others: [Run], required: Interval, limit: Limit) -> Division {
  claim every stretch in result.stretches { stretch.counts_all(run, others) }
  claim covers(result.stretches, run.last_tick) and result.stretches.size <= limit

  whole = Stretch {
    start: run.pose(0),
    end: run.pose(run.last_tick),
    gap: Gap { low: 0.0, high: F64.infinity(), slack: 0.0 },
  }

  var other_track = OtherTrack.new(others, limit)
  rivals = other_track.measure_all(whole.leg(run))
  at_start = other_track.search(run, whole.start, rivals)
  at_end = other_track.search(run, whole.end, rivals)
  var divider = Divider { run, required, other_track, closest: nearer(at_start, at_end) }
  var encounters: List<Encounter> = [
    divider.narrow(Encounter {
      stretch: whole,
      rivals,
      settled_low: F64.infinity(),
      at_start,
      at_end,
    }),
  ]

  loop {
    // Every round works on the same runs, and still accounts for all of their positions.
    invariant identical(divider.run, run) and identical(divider.other_track.runs[..], others)
    invariant every encounter in encounters { encounter.is_sound(run, others) }
    invariant are_chained(encounters, run.last_tick) and encounters.size <= limit

    divider.probe(encounters)
    halved = divider.halve_unsettled(encounters, limit)
    if halved.size == encounters.size { break }
    encounters = halved
  }

  Division {
    stretches: encounters.map(encounter => encounter.stretch),
    closest: divider.closest,
    reached_limit: encounters.any(encounter => {
      if divider.other_track.has_room() {
        divider.needs_halving(encounter)
      } else {
        divider.is_unsettled(encounter)
      }
    }),
  }
}

// One run's sweep past the other track, and the wagon there that comes closest to it.
pub data PassingSweep { swept: Sweep, closest: Meeting }

pub fn sweep_passing(run: Run, others: [Run], required: Interval, limit: Limit) -> PassingSweep {
  spec stretches = divide(run, others, required, limit).stretches
  claim (result.swept.verdict == :clear)
    == every stretch in stretches { keeps_gap(stretch.gap, required) }

  // If it's clear, there's no position of any two wagons that wasn't shown to keep the gap.
  claim every query: Query {
    if result.swept.verdict == :clear and query.gap <= required.high {
      every stretch in stretches {
        if stretch.has(query, others) { query.is_kept(run, others) }
      }
    }
  }

  claim are_joined(result.swept.spans, run.last_tick)
  claim every stretch in stretches { is_reported(stretch, required, result.swept.spans) }
  claim every stretch in stretches { not stretch.gap.low < result.swept.smallest_gap.low }

  divided = divide(run, others, required, limit)
  spans = spans_of(divided.stretches, required)
  verdict = worst(spans.map(span => span.verdict))
  low = divided.stretches.map(stretch => stretch.gap.low).min()
    else panic("a run has at least one stretch")

  // A verdict is about a stretch, so a gap that one position alone has shown mustn't contradict it.
  met = Gap { low, high: divided.closest.gap, slack: 0.0 }
  var high = closest(divided.stretches).gap.high
  if judge(met, required) == verdict { high = min(high, met.high) }
  swept = Sweep {
    verdict,
    spans,
    smallest_gap: Interval { low, high },
    closest_tick: divided.closest.tick,
    reached_limit: divided.reached_limit,
  }

  PassingSweep { swept, closest: divided.closest }
}
