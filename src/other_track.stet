// The wagons on the other track of a passing, as one run sees them. This measures them, searches
// them for the one that comes closest, and counts that work against the limit.
import ./gap { Approach, Leg, approach, gap_in_step }
import ./plane { point }
import ./run { Pose, Run, ticks_per_mm }

// A stretch of one of the other track's runs, and how near its wagon may come.
pub data Rival { wagon: Int, from: Int, to: Int, near: Approach }

// The gap is at most this with our wagon at `tick`, and that one of theirs at `other_tick`.
pub data Meeting { tick: Int, wagon: Int, other_tick: Int, gap: F64 }

pub type OtherTrack {
  pub readonly runs: List<Run>,
  limit: Int,
  poses: Map<(Int, Int), Pose>,  // by wagon and tick, since neighboring stretches share them
  measured: Int,
}
  claim every key, pose in @poses { is_pose_of(@runs, key.0, key.1, pose) }

spec fn is_pose_of(runs: [Run], wagon: Int, tick: Int, pose: Pose) -> Bool {
  0 <= wagon < runs.size and pose.tick == tick and is_on(runs[wagon], pose)
}

// Asks whether two wagons keep a gap, while each is anywhere from a tick to the next.
pub data Query { tick: Int, wagon: Int, other_tick: Int, gap: F64 }

pub spec fn Rival.has(self, query: Query) -> Bool {
  @wagon == query.wagon and @from <= query.other_tick < @to
}

pub spec fn Query.is_among(self, others: [Run]) -> Bool {
  0 <= @wagon < others.size and 0 <= @other_tick < others[@wagon].last_tick
}

pub spec fn is_on(run: Run, pose: Pose) -> Bool {
  run.pose(pose.tick) returns _ and identical(pose, run.pose(pose.tick))
}

// The gap is within the lower bound for some two legs that take in those positions.
pub spec fn Query.is_kept(self, run: Run, others: [Run]) -> Bool {
  opaque
  any a: Pose, b: Pose, c: Pose, d: Pose { @is_kept_on(run, a, b, others, c, d) }
}

spec fn Query.is_kept_on(
  self,
  run: Run,
  a: Pose,
  b: Pose,
  others: [Run],
  c: Pose,
  d: Pose,
) -> Bool {
  is_on(run, a)
    and is_on(run, b)
    and a.tick <= @tick < b.tick
    and is_pose_of(others, @wagon, c.tick, c)
    and is_pose_of(others, @wagon, d.tick, d)
    and c.tick <= @other_tick < d.tick
    and @gap
      <= approach(Leg { run, start: a, end: b }, Leg { run: others[@wagon], start: c, end: d }).low
}

pub fn OtherTrack.new(runs: [Run], limit: Int) -> OtherTrack {
  claim identical(result.runs[..], runs)

  OtherTrack { runs: copy runs, limit, poses: Map(), measured: 0 }
}

// README.md says how the limit is counted.
const pairs_per_stretch = 50

pub fn OtherTrack.has_room(self) -> Bool {
  @poses.size / @runs.size <= @limit and @measured / @runs.size / pairs_per_stretch < @limit
}

fn OtherTrack.pose(edit self, wagon: Int, tick: Int) -> Pose {
  claim is_pose_of(@runs, wagon, tick, result)

  if @poses.get((wagon, tick)) is some(known) { return known }
  pose = @runs[wagon].pose(tick)
  @poses[(wagon, tick)] = pose
  pose
}

pub fn OtherTrack.measure(edit self, ours: Leg, wagon: Int, from: Int, to: Int) -> Rival {
  claim result.wagon == wagon and result.from == from and result.to == to
  claim every query: Query {
    if is_on(ours.run, ours.start)
        and is_on(ours.run, ours.end)
        and ours.start.tick <= query.tick < ours.end.tick
        and result.has(query)
        and query.gap <= result.near.low {
      query.is_kept(ours.run, @runs)
    }
  }

  @measured += 1
  start = @pose(wagon, from)
  end = @pose(wagon, to)
  rival = Rival { wagon, from, to, near: approach(ours, Leg { run: @runs[wagon], start, end }) }
  prove every query: Query {
    if is_on(ours.run, ours.start)
        and is_on(ours.run, ours.end)
        and ours.start.tick <= query.tick < ours.end.tick
        and rival.has(query)
        and query.gap <= rival.near.low {
      query.is_kept_on(ours.run, ours.start, ours.end, @runs, start, end)
    }
  }

  rival
}

pub fn OtherTrack.measure_all(edit self, ours: Leg) -> List<Rival> {
  claim result.size == @runs.size
  claim every i, rival in result {
    rival.wagon == i and rival.from == 0 and rival.to == @runs[i].last_tick
  }

  var rivals = List<Rival>()
  for wagon in 0..@runs.size {
    rivals.push(@measure(ours, wagon, 0, @runs[wagon].last_tick))
  }

  rivals
}

fn Rival.middle(self) -> Int { @from + (@to - @from) / 2 }

// Each half keeps the bounds of the whole, until it's measured.
pub fn Rival.halves(self) -> [Rival; 2] {
  claim every query: Query {
    if @has(query) { result[0].has(query) or result[1].has(query) }
  }

  [Rival { ..self, to: @middle() }, Rival { ..self, from: @middle() }]
}

fn OtherTrack.meet(edit self, standing: Leg, wagon: Int, other_tick: Int) -> Meeting {
  pose = @pose(wagon, other_tick)
  gap = gap_in_step(standing, Leg { run: @runs[wagon], start: pose, end: pose }, false)
  Meeting { tick: standing.start.tick, wagon, other_tick, gap }
}

const search_precision = 0.0005

// Looks among the rivals for the worst that can happen to a wagon that stands at this pose. No
// verdict depends on its finding the very worst.
pub fn OtherTrack.search(edit self, run: Run, pose: Pose, rivals: [Rival]) -> Meeting {
  standing = Leg { run, start: pose, end: pose }
  likeliest = rivals.min_by(rival => rival.near.low) else panic("there's a rival to search")
  var best = @meet(standing, likeliest.wagon, likeliest.from)
  var waiting = Deque<Rival>()
  for rival in rivals { waiting.push_back(rival) }
  while best.gap > 0.0 and @has_room() and waiting.pop_front() is some(next) {
    if not next.may_beat(best) { continue }
    rival = @measure(standing, next.wagon, next.from, next.to)
    if not rival.may_beat(best) { continue }
    best = nearer(best, @meet(standing, rival.wagon, rival.middle()))
    if rival.to - rival.from < 2 {
      best = nearer(best, @meet(standing, rival.wagon, rival.to))
    } else {
      for half in rival.halves() { waiting.push_back(half) }
    }
  }

  best
}

fn Rival.may_beat(self, best: Meeting) -> Bool {
  @near.may_hit or @near.low < best.gap - (search_precision + 2.0 * @near.slack)
}

pub fn nearer(a: Meeting, b: Meeting) -> Meeting {
  if b.gap < a.gap { b } else { a }
}

// Takes a meeting at one end of our leg, and has the other wagon keep pace along the rest of it.
// Returns a gap that this brings every position on the leg down to.
pub fn OtherTrack.follow(edit self, ours: Leg, meeting: Meeting) -> F64 {
  is_at_start = meeting.tick == ours.start.tick
  (here, there) = if is_at_start { (ours.start, ours.end) } else { (ours.end, ours.start) }
  met = @pose(meeting.wagon, meeting.other_tick)
  run = @runs[meeting.wagon]

  // Its pivot goes as far along its track as it would if our wagon carried it.
  heading = run.track.place_at(met.rear_distance).heading.middle()
  carried = there.to_layout(here.to_wagon(met.rear)) - met.rear
  ticks = carried.dot(point(heading.cos(), heading.sin())) * F64(ticks_per_mm)
  reached = run.pose((F64(met.tick) + ticks).round().to_int_clamped(0, run.last_tick))
  is_ahead = reached.tick >= met.tick
  (start, end) = if is_ahead { (met, reached) } else { (reached, met) }
  gap_in_step(ours, Leg { run, start, end }, is_ahead != is_at_start)
}
