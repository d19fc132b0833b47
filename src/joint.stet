// Refuses a layout in which a wagon could leave one track for another with no run to cover it.
// README.md has the rule, and METHOD.md says why the searches miss nothing.
import math { pi }
import ./interval { exactly }
import ./keep { is_kept_off, may_use }
import ./layout { Ban }
import ./plane { Point, point }
import ./refusal { Refusal }
import ./run { Run }
import ./track { Place, Track }

pub type End = start | end

// An end that leads onto a track, and would have to overlap it by this wagon's pivot spacing.
pub data Joint { track: Text, end: End, at: Point, onto: Text, wagon: Text, spacing: F64 }

const look_ahead = 5.0
const lead_reach = 2.0
const lead_angle = pi / 18.0
const overlap_reach = 0.01

// This is far more than rounding error, in millimeters or radians. So a number that's exactly at
// one of the limits above is always within it.
const slack = 1e-6

// The one rule is applied twice. First each track's longest wagon is tried as if it could go onto
// any track, and then every wagon is tried with just the tracks that it may use.
pub fn check_joints(runs: [Run], tracks: [Track], bans: [Ban]) {
  proved require are_on(runs, tracks)
  claim if succeeds { has_swept_joints(runs, tracks) }
  claim if succeeds { are_run_over(runs, tracks, bans) }

  if first_unswept(longest_runs(runs), tracks, []) is some(found) { fail Refusal.joint(found) }
  if first_unswept(runs, tracks, bans) is some(found) { fail Refusal.joint_for_wagon(found) }
}

spec fn are_on(runs: [Run], tracks: [Track]) -> Bool {
  every run in runs {
    any track in tracks { identical(run.track, track) }
  }
}

// If the wagon may go on from this end onto some track, the end overlaps one that it may go onto.
spec fn is_run_over(run: Run, end: End, tracks: [Track], bans: [Ban]) -> Bool {
  opaque
  lead = lead_from(run.track, end)
  run.track.is_loop
    or (every other in tracks {
      if may_use(run.wagon_name, other, bans) { not leads_onto(lead, other) }
    })
    or any other in tracks {
      may_use(run.wagon_name, other, bans) and leads_onto(lead, other) and overlaps(run, end, other)
    }
}

pub spec fn are_run_over(runs: [Run], tracks: [Track], bans: [Ban]) -> Bool {
  every run in runs {
    every end: End { is_run_over(run, end, tracks, bans) }
  }
}

// That holds without any bans, for each run that has the longest pivot spacing on its track.
pub spec fn has_swept_joints(runs: [Run], tracks: [Track]) -> Bool {
  opaque
  every run in runs {
    if is_longest_on_track(run, runs) {
      every end: End { is_run_over(run, end, tracks, []) }
    }
  }
}

spec fn is_longest_on_track(run: Run, runs: [Run]) -> Bool {
  every other in runs {
    if other.track.name == run.track.name { other.spacing.high <= run.spacing.high }
  }
}

fn longest_runs(runs: [Run]) -> List<Run> {
  longest = longest_spacings(runs)
  runs.filter(run => not (longest.get(run.track.name) is some(most) and run.spacing.high < most))
}

// Returns the longest pivot spacing on each track, by the track's name.
fn longest_spacings(runs: [Run]) -> Map<Text, F64> {
  claim every name, spacing in result {
    any run in runs {
      run.track.name == name and identical(run.spacing.high, spacing)
    }
  }

  var longest = Map<Text, F64>()
  for run in runs {
    if longest.get(run.track.name) is some(spacing) and run.spacing.high <= spacing { continue }
    longest[run.track.name] = run.spacing.high
  }

  longest
}

// Goes through the tracks in order, and tries each one's start before its end.
fn first_unswept(runs: [Run], tracks: [Track], bans: [Ban]) -> Joint? {
  claim if result is none and are_on(runs, tracks) { are_run_over(runs, tracks, bans) }

  for track in tracks {
    if track.is_loop { continue }
    if unswept_at(track, :start, runs, tracks, bans) is some(found) { return found }
    if unswept_at(track, :end, runs, tracks, bans) is some(found) { return found }
  }

  none
}

// Returns the joint at this end of an open track, for the first wagon that isn't run over it.
fn unswept_at(track: Track, end: End, runs: [Run], tracks: [Track], bans: [Ban]) -> Joint? {
  claim if result is none {
    every run in runs {
      if identical(run.track, track) { is_run_over(run, end, tracks, bans) }
    }
  }

  lead = lead_from(track, end)
  beyond = tracks.filter(other => leads_onto(lead, other))
  for run in runs {
    if run.track.name != track.name { continue }
    if unswept_by(run, end, beyond, bans) is some(found) { return found }
    prove if identical(run.track, track) { is_run_over(run, end, tracks, bans) } by {
      unfold is_run_over(run, end, tracks, bans)
    }
  }

  none
}

// `beyond` has the tracks that this end leads onto. There's no joint if the wagon may use none of
// them, or if the end overlaps one that it may use.
fn unswept_by(run: Run, end: End, beyond: [Track], bans: [Ban]) -> Joint? {
  claim (result is none)
    == ((every other in beyond { not may_use(run.wagon_name, other, bans) })
      or any other in beyond {
        may_use(run.wagon_name, other, bans) and overlaps(run, end, other)
      })

  wagon = run.wagon_name
  first = try beyond.first_where(other => not is_kept_off(wagon, other, bans))
  if beyond.any(other => not is_kept_off(wagon, other, bans) and overlaps(run, end, other)) {
    return none
  }

  Joint {
    track: run.track.name,
    end,
    at: place_of(run.track, end).position.middle(),
    onto: first.name,
    wagon,
    spacing: run.spacing.middle(),
  }
}

fn place_of(track: Track, end: End) -> Place {
  match end {
    :start => track.place_at(exactly(0.0))
    :end => track.end
  }
}

// Track that's within `reach` of the center, and within `lead_angle` of the heading or its opposite
// if there is one.
type Target { center: Point, reach: F64, heading: F64? = none }

fn lead_from(track: Track, end: End) -> Target {
  place = place_of(track, end)
  heading = place.heading.middle()
  ahead = point(heading.cos(), heading.sin()) * (if end == :end { look_ahead } else { -look_ahead })
  Target { center: place.position.middle() + ahead, reach: lead_reach, heading }
}

fn leads_onto(lead: Target, other: Track) -> Bool { whole(other).find(lead) is not none }

// The part of a track between two distances.
type Section { track: read Track, from: F64, to: F64 }

fn whole(track: Track) -> Section { Section { track, from: 0.0, to: track.length.middle() } }

// The track that has to overlap is what's between the wagon's pivots when it stands at that end.
fn overlaps(run: Run, end: End, other: Track) -> Bool {
  all = whole(run.track)
  cut = (if end == :start { run.pose(0).front_distance } else { run.end }).middle()

  // The rest of the track is set apart, so that it can't count as overlapping by being next in
  // line.
  apart = 2.0 * overlap_reach
  (occupied, rest) = match end {
    :start => (Section { ..all, to: cut }, Section { ..all, from: min(cut + apart, all.to) })
    :end => (Section { ..all, from: cut }, Section { ..all, to: max(cut - apart, 0.0) })
  }

  occupied.stays_near(if other.name == run.track.name { rest } else { whole(other) })
}

// Returns the distance of some point of the section that's on target.
fn Section.find(self, target: Target) -> F64? {
  (middle, half) = ((@from + @to) / 2.0, (@to - @from) / 2.0)
  place = @track.place_at(exactly(middle))
  distance_miss = plane.distance(place.position.middle(), target.center) - target.reach
  if distance_miss > half + slack { return none }

  angle_miss = target.angle_miss(place.heading.middle())
  if angle_miss > slack and angle_miss > half * @sharpest() + slack { return none }
  if max(distance_miss, angle_miss) <= 2.0 * slack or not (@from < middle < @to) { return middle }
  Section { ..self, to: middle }.find(target) else Section { ..self, from: middle }.find(target)
}

fn Target.angle_miss(self, heading: F64) -> F64 {
  wanted = @heading else return 0.0
  turn = (heading - wanted).floor_mod(pi)
  min(turn, pi - turn) - lead_angle
}

fn Section.sharpest(self) -> F64 { @track.sharpest_between(@from, @to) }

fn point_at(track: Track, distance: F64) -> Point {
  track.place_at(exactly(distance)).position.middle()
}

// Returns true if every point of the section is within `overlap_reach` of the other one. It follows
// the two together in steps, and searches the other again whenever they've drifted apart.
fn Section.stays_near(self, other: Section) -> Bool {
  length = @to - @from
  var done = 0.0, step = length, beside = other.from
  loop {
    here = @from + done
    target = Target { center: point_at(@track, here), reach: overlap_reach }
    if plane.distance(point_at(other.track, beside), target.center) > overlap_reach + 2.0 * slack {
      beside = other.find(target) else return false
    }

    if length - done < slack { return true }
    step = min(2.0 * step, length - done)
    while step > slack {
      if Section { ..self, from: here, to: here + step }.follow(other, beside) is some(reached) {
        beside = reached
        break
      }

      step /= 2.0
    }

    done += step
  }
}

// Moves one point steadily along the section, and another along `other` from `beside`, in either
// direction. Returns where the second one stops, if the two are never out of reach.
fn Section.follow(self, other: Section, beside: F64) -> F64? {
  at_start = plane.distance(point_at(@track, @from), point_at(other.track, beside))
  for along in [@to - @from, @from - @to] {
    reached = (beside + along).clamp(other.from, other.to)
    at_end = plane.distance(point_at(@track, @to), point_at(other.track, reached))
    passed = Section { ..other, from: min(beside, reached), to: max(beside, reached) }
    if max(at_start, at_end) + @sag() + passed.sag() <= overlap_reach + 3.0 * slack {
      return reached
    }
  }

  none
}

// Bounds how far such a point strays from one that moves steadily along the chord.
fn Section.sag(self) -> F64 { @sharpest() * (@to - @from).powi(2) / 8.0 }
