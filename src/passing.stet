// Carries out a `passing` statement: finds the runs on its two sides, or refuses it, and sweeps
// each run past those of the other side. The rest of the work is in three layers:
// - passing_sweep.stet divides one run into stretches, until each has a verdict.
// - other_track.stet measures and searches the other side's wagons for it.
// - wagon_gap.stet bounds the gap between two wagons that are both moving.
import cores
import ./finding { Sweeps }
import ./interval { Interval, around }
import ./layout { Layout, Part, Passing }
import ./other_track { Meeting }
import ./plane
import ./refusal { Refusal }
import ./run { Run }
import ./run_list { runs_of }
import ./sweep { Limit, sweep_passing }
import ./track { Track }

// Each list has every wagon that may use the track, facing each way, on that part.
pub data Sides { name: Text, first: List<Run>, second: List<Run> }

pub fn check_names(layout: Layout) {
  for index, passing in layout.passings {
    if layout.passings[..index].any(other => other.name == passing.name)
        or layout.obstacles.any(other => other.name == passing.name) {
      fail Refusal.passing(passing, "the name '{passing.name}' is already used")
    }
  }
}

pub fn sides_of(passing: Passing, layout: Layout) -> Sides {
  claim if succeeds { result.name == passing.name }

  first = runs_on(passing.first, passing, layout)
  second = runs_on(passing.second, passing, layout)
  if passing.first.track == passing.second.track
      and not is_before(passing.first, passing.second)
      and not is_before(passing.second, passing.first) {
    fail Refusal.passing(passing, "the two parts of track {passing.first.track} overlap")
  }

  Sides { name: passing.name, first, second }
}

pub spec fn Sides.has_wagons(self) -> Bool { @first.size > 0 and @second.size > 0 }

pub fn Sides.check_wagons(self, passing: Passing) {
  claim succeeds == @has_wagons()

  if @first.is_empty() or @second.is_empty() {
    unused = if @first.is_empty() { passing.first } else { passing.second }
    fail Refusal.passing(passing, "every wagon is kept off track {unused.track}")
  }
}

fn is_before(a: Part, b: Part) -> Bool { a.to is some(to) and b.from is some(from) and to <= from }

fn runs_on(part: Part, passing: Passing, layout: Layout) -> List<Run> {
  track = layout.tracks.first_where(track => track.name == part.track)
    else fail Refusal.passing(passing, "there's no track {part.track}")
  if distance_problem(part, track) is some(problem) { fail Refusal.passing(passing, problem) }

  whole = runs_of([track], layout.wagons, layout.bans) catch bad {
    match bad.misfit {
      :curve_too_tight => fail Refusal.misfit(bad)
      :track_too_short => fail too_short(passing, part, bad.wagon)
    }
  }

  if is_whole(part, track) { return whole }
  (from, to) = ends_of(part, track)
  whole.map(run => run.between(from, to) catch _ { fail too_short(passing, part, run.wagon_name) })
}

fn too_short(passing: Passing, part: Part, wagon: Str) -> Refusal {
  Refusal.passing(
    passing,
    "its part of track {part.track} must be longer than the pivots of wagon {wagon} need to stand on it",
  )
}

// A track's length is printed to thousandths, so a distance that's copied from there may be off.
const end_tolerance = 0.001

fn distance_problem(part: Part, track: Track) -> Text? {
  for given in [part.from, part.to] {
    distance = given else continue
    if distance < 0.0 { return "the distance {distance} is negative" }
    if distance > track.length.plus(around(end_tolerance)).high {
      return "the distance {distance} is beyond the end of track {track.name}, which is "
        + "{plane.fixed(track.length.middle(), 3)} mm long"
    }
  }

  if (part.from else 0.0) < (part.to else track.length.middle()) { return none }
  "on track {track.name}, 'from' must be below 'to', which is the track's end if it's left out"
}

// A part that covers a whole loop takes in the wagons that stand over its joint.
fn is_whole(part: Part, track: Track) -> Bool {
  if not track.is_loop { return part.from is none and part.to is none }
  (part.from else 0.0) == 0.0
    and (part.to else track.length.middle()) >= track.length.minus(around(end_tolerance)).low
}

// Returns the part's two distances. One that's just beyond the track's end means that end.
fn ends_of(part: Part, track: Track) -> (Interval, Interval) {
  var end = track.length
  if part.to is some(to) {
    end = Interval { low: min(around(to).low, end.low), high: min(around(to).high, end.high) }
  }

  (around(part.from else 0.0), end)
}

// One run of a passing, and the other side's runs that it's swept past.
pub data Pairing { run: read Run, others: [Run], is_on_first: Bool }

pub fn Sides.pairings(self) -> List<Pairing> {
  claim result.size == @first.size + @second.size

  @first.map(run => Pairing { run, others: @second, is_on_first: true })
    + @second.map(run => Pairing { run, others: @first, is_on_first: false })
}

// There's a sweep and a closest meeting for each of the sides' pairings, in the same order.
pub data PassingFinding { sides: Sides, sweeps: Sweeps, meetings: List<Meeting> }

pub fn Sides.examine(self, required: Interval, limit: Limit) -> PassingFinding {
  claim identical(result.sides, self) and result.sweeps.by_run.size == @first.size + @second.size

  found =
    cores.map(@pairings(), pairing => sweep_passing(pairing.run, pairing.others, required, limit))
  sweeps = Sweeps { by_run: found.map(one => one.swept) }
  PassingFinding { sides: self, sweeps, meetings: found.map(one => one.closest) }
}

// A wagon at one tick of its run.
pub data Stand { run: read Run, tick: Int }

// Returns the first track's wagon and then the second's, where they're known to come closest.
pub fn PassingFinding.closest_pair(self) -> (Stand, Stand) {
  index = @sweeps.closest_run()
  pairing = @sides.pairings()[index]
  meeting = @meetings[index]
  own = Stand { run: pairing.run, tick: meeting.tick }
  other = Stand { run: pairing.others[meeting.wagon], tick: meeting.other_tick }
  if pairing.is_on_first { (own, other) } else { (other, own) }
}
