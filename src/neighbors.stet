// Finds the runs that a passing asks for, and sweeps each one past those of the other track.
part of survey

// Each list has every wagon that may use the track, facing each way, on that part.
pub data Neighbors { name: Text, first: List<Run>, second: List<Run> }

// There's a sweep and a closest meeting for each of the first track's runs, and then the second's.
pub data PassingFinding { neighbors: Neighbors, sweeps: Sweeps, meetings: List<Meeting> }

fn check_names(layout: Layout) {
  for index, passing in layout.passings {
    if layout.passings[..index].any(other => other.name == passing.name)
        or layout.obstacles.any(other => other.name == passing.name) {
      fail Refusal.passing(passing, "the name '{passing.name}' is already used")
    }
  }
}

fn neighbors_of(passing: Passing, layout: Layout) -> Neighbors {
  claim if succeeds { result.name == passing.name }

  first = runs_on(passing.first, passing, layout)
  second = runs_on(passing.second, passing, layout)
  if passing.first.track == passing.second.track
      and not is_before(passing.first, passing.second)
      and not is_before(passing.second, passing.first) {
    fail Refusal.passing(passing, "the two parts of track {passing.first.track} overlap")
  }

  Neighbors { name: passing.name, first, second }
}

spec fn Neighbors.has_wagons(self) -> Bool { @first.size > 0 and @second.size > 0 }

fn Neighbors.check_wagons(self, passing: Passing) {
  claim succeeds == @has_wagons()

  if @first.is_empty() or @second.is_empty() {
    unused = if @first.is_empty() { passing.first } else { passing.second }
    fail Refusal.passing(passing, "every wagon is kept off track {unused.track}")
  }
}

fn is_before(a: Part, b: Part) -> Bool { a.to is some(to) and b.from is some(from) and to <= from }

fn runs_on(part: Part, passing: Passing, layout: Layout) -> List<Run> {
  track = layout.tracks.first_where(track => track.name == part.track)
    else fail Refusal.passing(passing, "there's no track {part.track}")
  if distance_problem(part, track) is some(problem) { fail Refusal.passing(passing, problem) }

  (runs_of([track], layout.wagons, layout.bans).map(run => kept_to(part, run))) catch refusal {
    :misfit(wagon, _, :track_too_short) = refusal else fail refusal
    fail Refusal.passing(
      passing,
      "its part of track {track.name} must be longer than the pivots of wagon {wagon} need to stand on it",
    )
  }
}

// A track's length is printed to thousandths, so a distance that's copied from there may be off.
const end_tolerance = 0.001

fn distance_problem(part: Part, track: Track) -> Text? {
  for given in [part.from, part.to] {
    distance = given else continue
    if distance < 0.0 { return "the distance {distance} is negative" }
    if distance > track.length.plus(around(end_tolerance)).high {
      return "the distance {distance} is beyond the end of track {track.name}, which is "
        + "{plane.fixed(track.length.middle(), 3)} mm long"
    }
  }

  if (part.from else 0.0) < (part.to else track.length.middle()) { return none }
  "on track {track.name}, 'from' must be below 'to', which is the track's end if it's left out"
}

// A part that covers a whole loop takes in the wagons that stand over its joint.
fn is_whole(part: Part, track: Track) -> Bool {
  if not track.is_loop { return part.from is none and part.to is none }
  (part.from else 0.0) == 0.0
    and (part.to else track.length.middle()) >= track.length.minus(around(end_tolerance)).low
}

fn kept_to(part: Part, run: Run) -> Run {
  if is_whole(part, run.track) { return run }
  var end = run.track.length
  if part.to is some(to) {
    end = Interval { low: min(around(to).low, end.low), high: min(around(to).high, end.high) }
  }

  run.between(around(part.from else 0.0), end) catch misfit {
    fail Refusal.misfit(run.wagon_name, run.track.name, misfit)
  }
}

// These take the index of a pass.
pub fn Neighbors.run(self, index: Int) -> read Run {
  if index < @first.size { @first[index] } else { @second[index - @first.size] }
}

pub fn Neighbors.others(self, index: Int) -> [Run] {
  if index < @first.size { @second } else { @first }
}

fn Neighbors.examine(self, required: Interval, limit: Limit) -> PassingFinding {
  claim identical(result.neighbors, self)
    and result.sweeps.by_run.size == @first.size + @second.size

  indexes = List.filled_by(@first.size + @second.size, index => index)
  passes =
    cores.map(indexes, index => sweep.sweep_passing(@run(index), @others(index), required, limit))
  sweeps = Sweeps { by_run: passes.map(passed => passed.swept) }
  PassingFinding { neighbors: self, sweeps, meetings: passes.map(passed => passed.closest) }
}

// A wagon at one tick of its run.
pub data Stand { run: read Run, tick: Int }

// Returns the first track's wagon and then the second's, where they're known to come closest.
pub fn PassingFinding.closest_pair(self) -> (Stand, Stand) {
  index = @sweeps.closest_run()
  meeting = @meetings[index]
  own = Stand { run: @neighbors.run(index), tick: meeting.tick }
  other = Stand { run: @neighbors.others(index)[meeting.wagon], tick: meeting.other_tick }
  if index < @neighbors.first.size { (own, other) } else { (other, own) }
}
