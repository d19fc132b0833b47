// Finds where a wagon could leave one track for another with no run to cover it. README.md has the
// rule, and METHOD.md says why the searches miss nothing.
import math { pi }
import ./interval { exactly }
import ./plane { Point, point }
import ./run { Run }
import ./track { Place, Track }

pub type End = start | end

// An end that leads onto a track, and would have to overlap it by `spacing`. It names a wagon if
// the end does overlap a track, but none that this wagon may use.
pub data Joint { track: Text, end: End, at: Point, onto: Text, spacing: F64, wagon: Text? = none }

const look_ahead = 5.0
const lead_reach = 2.0
const lead_angle = pi / 18.0
const overlap_reach = 0.01

// This is far more than rounding error, in millimeters or radians. So a number that's exactly at
// one of the limits above is always within it.
const slack = 1e-6

// Returns the joint at this end of the run's track, unless there's none or it's overlapped.
pub fn unswept_joint(run: Run, end: End, tracks: [Track]) -> Joint? {
  claim (result is none) == is_accepted(run, end, tracks) by {
    unfold is_accepted(run, end, tracks)
  }

  if run.track.is_loop { return none }
  lead = lead_from(run.track, end)
  first = try tracks.first_where(other => leads_onto(lead, other))
  if tracks.any(other => leads_onto(lead, other) and overlaps(run, end, other)) { return none }
  Joint {
    track: run.track.name,
    end,
    at: place_of(run.track, end).position.middle(),
    onto: first.name,
    spacing: run.spacing.middle(),
  }
}

pub spec fn is_accepted(run: Run, end: End, tracks: [Track]) -> Bool {
  opaque
  lead = lead_from(run.track, end)
  run.track.is_loop
    or (every other in tracks { not leads_onto(lead, other) })
    or any other in tracks { leads_onto(lead, other) and overlaps(run, end, other) }
}

// Returns true if this end of the track leads onto the other track.
pub fn meets(track: Track, end: End, other: Track) -> Bool {
  not track.is_loop and leads_onto(lead_from(track, end), other)
}

// It also overlaps that track, by the pivot spacing of the run's own wagon.
pub spec fn is_carried_onto(run: Run, end: End, other: Track) -> Bool {
  meets(run.track, end, other) and overlaps(run, end, other)
}

fn place_of(track: Track, end: End) -> Place {
  match end {
    :start => track.place_at(exactly(0.0))
    :end => track.end
  }
}

// Track that's within `reach` of the center, and within `lead_angle` of the heading or its opposite
// if there is one.
type Target { center: Point, reach: F64, heading: F64? = none }

fn lead_from(track: Track, end: End) -> Target {
  place = place_of(track, end)
  heading = place.heading.middle()
  ahead = point(heading.cos(), heading.sin()) * (if end == :end { look_ahead } else { -look_ahead })
  Target { center: place.position.middle() + ahead, reach: lead_reach, heading }
}

fn leads_onto(lead: Target, other: Track) -> Bool { whole(other).find(lead) is not none }

// The part of a track between two distances.
type Section { track: read Track, from: F64, to: F64 }

fn whole(track: Track) -> Section { Section { track, from: 0.0, to: track.length.middle() } }

// The track that has to overlap is what's between the wagon's pivots when it stands at that end.
fn overlaps(run: Run, end: End, other: Track) -> Bool {
  all = whole(run.track)
  cut = (if end == :start { run.pose(0).front_distance } else { run.end }).middle()

  // The rest of the track is set apart, so that it can't count as overlapping by being next in
  // line.
  apart = 2.0 * overlap_reach
  (occupied, rest) = match end {
    :start => (Section { ..all, to: cut }, Section { ..all, from: min(cut + apart, all.to) })
    :end => (Section { ..all, from: cut }, Section { ..all, to: max(cut - apart, 0.0) })
  }

  occupied.stays_near(if other.name == run.track.name { rest } else { whole(other) })
}

// Returns the distance of some point of the section that's on target.
fn Section.find(self, target: Target) -> F64? {
  (middle, half) = ((@from + @to) / 2.0, (@to - @from) / 2.0)
  place = @track.place_at(exactly(middle))
  distance_miss = plane.distance(place.position.middle(), target.center) - target.reach
  if distance_miss > half + slack { return none }

  angle_miss = target.angle_miss(place.heading.middle())
  if angle_miss > slack and angle_miss > half * @sharpest() + slack { return none }
  if max(distance_miss, angle_miss) <= 2.0 * slack or not (@from < middle < @to) { return middle }
  Section { ..self, to: middle }.find(target) else Section { ..self, from: middle }.find(target)
}

fn Target.angle_miss(self, heading: F64) -> F64 {
  wanted = @heading else return 0.0
  turn = (heading - wanted).floor_mod(pi)
  min(turn, pi - turn) - lead_angle
}

fn Section.sharpest(self) -> F64 { @track.sharpest_between(@from, @to) }

fn point_at(track: Track, distance: F64) -> Point {
  track.place_at(exactly(distance)).position.middle()
}

// Returns true if every point of the section is within `overlap_reach` of the other one. It follows
// the two together in steps, and searches the other again whenever they've drifted apart.
fn Section.stays_near(self, other: Section) -> Bool {
  length = @to - @from
  var done = 0.0, step = length, beside = other.from
  loop {
    here = @from + done
    target = Target { center: point_at(@track, here), reach: overlap_reach }
    if plane.distance(point_at(other.track, beside), target.center) > overlap_reach + 2.0 * slack {
      beside = other.find(target) else return false
    }

    if length - done < slack { return true }
    step = min(2.0 * step, length - done)
    while step > slack {
      if Section { ..self, from: here, to: here + step }.follow(other, beside) is some(reached) {
        beside = reached
        break
      }

      step /= 2.0
    }

    done += step
  }
}

// Moves one point steadily along the section, and another along `other` from `beside`, in either
// direction. Returns where the second one stops, if the two are never out of reach.
fn Section.follow(self, other: Section, beside: F64) -> F64? {
  at_start = plane.distance(point_at(@track, @from), point_at(other.track, beside))
  for along in [@to - @from, @from - @to] {
    reached = (beside + along).clamp(other.from, other.to)
    at_end = plane.distance(point_at(@track, @to), point_at(other.track, reached))
    passed = Section { ..other, from: min(beside, reached), to: max(beside, reached) }
    if max(at_start, at_end) + @sag() + passed.sag() <= overlap_reach + 3.0 * slack {
      return reached
    }
  }

  none
}

// Bounds how far such a point strays from one that moves steadily along the chord.
fn Section.sag(self) -> F64 { @sharpest() * (@to - @from).powi(2) / 8.0 }
