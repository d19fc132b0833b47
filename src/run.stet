// One wagon's run along one track. The rear pivot is the one nearer the track's start, and its
// distance along the centerline fixes where the wagon is. METHOD.md derives the bounds.
part kinematics

import ./interval { Interval, around, exactly }
import ./plane { Point, Shape, point }
import ./track { Position, Track }

// The outline's origin is midway between the pivots, which are `spacing` apart on its x axis.
pub data Wagon { name: Text, spacing: Interval, outline: Shape }

// Positions along a run are whole numbers of ticks, so that stretches can meet exactly.
pub const ticks_per_mm = 1000

pub type Run {
  pub readonly track: Track,
  pub readonly wagon_name: Text,
  pub readonly is_reversed: Bool,
  pub readonly body: Shape,  // the outline, with the rear pivot as its origin
  pub readonly spacing: Interval,
  pub readonly start: Interval,     // the rear pivot's first distance
  pub readonly end: Interval,       // and its last
  pub readonly skipped_ticks: Int,  // from the start of the track to the run's tick 0
  pub readonly last_tick: Int,
}
  claim @last_tick >= 1

pub type Misfit = curve_too_tight | track_too_short

// The run has this track, and this wagon's pivots and whole outline. A corner is measured from the
// rear pivot and not from the middle, after half a turn if the wagon is reversed.
pub spec fn Run.is_of(self, track: Track, wagon: Wagon, is_reversed: Bool) -> Bool {
  opaque
  middle = point(wagon.spacing.middle() / 2.0, 0.0)
  identical(@track, track)
    and @wagon_name == wagon.name
    and @is_reversed == is_reversed
    and identical(@spacing, wagon.spacing)
    and @body.is_filled == wagon.outline.is_filled
    and @body.points.size == wagon.outline.points.size
    and every i, corner in wagon.outline.points {
      identical(@body.points[i], (if is_reversed { -corner } else { corner }) + middle)
    }
}

pub fn Run.new(track: Track, wagon: Wagon, is_reversed: Bool) -> Run {
  claim if succeeds { result.is_of(track, wagon, is_reversed) }
  claim if succeeds {
    identical(result.start, around(0.0)) and result.skipped_ticks == 0
  }

  claim if succeeds and track.is_loop { identical(result.end, track.length) }

  spacing = wagon.spacing
  if least_cosine(track.sharpest, spacing.high) is none { fail Misfit.curve_too_tight }
  end = find_end(track, spacing)
  middle = point(spacing.middle() / 2.0, 0.0)
  points = wagon.outline.points.map(p => (if is_reversed { -p } else { p }) + middle)
  Run {
    track,
    wagon_name: wagon.name,
    is_reversed,
    body: Shape { ..wagon.outline, points },
    spacing,
    start: around(0.0),
    end,
    skipped_ticks: 0,
    last_tick: max(nearest_tick(end), 1),
  }
}

// Returns the part of the run that keeps both pivots between two distances along the track.
pub fn Run.between(self, from: Interval, to: Interval) -> Run {
  if not is_short_of(@track, @spacing, from.high, to) { fail Misfit.track_too_short }
  end = find_rear(@track, @spacing, to)
  skipped_ticks = nearest_tick(from)
  last_tick = max(nearest_tick(end) - skipped_ticks, 1)
  Run { ..self, start: from, end, skipped_ticks, last_tick }
}

fn nearest_tick(distance: Interval) -> Int {
  (distance.middle() * F64(ticks_per_mm)).round().to_int() else panic("lengths are limited")
}

// Returns the rear pivot's distance when the front pivot is at the track's end, or after a full
// lap.
fn find_end(track: Track, spacing: Interval) -> Interval {
  if not is_short_of(track, spacing, 0.0, track.length) { fail Misfit.track_too_short }
  if track.is_loop { track.length } else { find_rear(track, spacing, track.length) }
}

// Returns the rear pivot's distance when the front pivot is at this one.
fn find_rear(track: Track, spacing: Interval, front: Interval) -> Interval {
  (low, _) = bisect(front.high, rear => is_short_of(track, spacing, rear, front))
  (_, high) = bisect(front.high, rear => front_of(track, spacing, rear).low < front.high)
  Interval { low, high }
}

fn is_short_of(track: Track, spacing: Interval, rear: F64, end: Interval) -> Bool {
  front_of(track, spacing, rear).high < end.low
}

fn front_of(track: Track, spacing: Interval, rear: F64) -> Interval {
  find_front(track, spacing, exactly(rear), track.place_at(exactly(rear)).position)
}

// Narrows the range from 0 to `end` to where a test stops being true.
fn bisect(end: F64, is_before: fn(F64) -> Bool) -> (F64, F64) {
  var low = 0.0, high = end
  for _ in 0..60 {
    middle = (low + high) / 2.0
    if is_before(middle) { low = middle } else { high = middle }
  }

  (low, high)
}

// Bounds the cosine of the angle between a chord and the track at either of its ends. Returns none
// if the chord may be as long as the tightest curve's diameter, when a pivot has no one place to
// be.
fn least_cosine(curvature: F64, chord: F64) -> F64? {
  sine = exactly(curvature).times(exactly(chord / 2.0))
  square = exactly(1.0).minus(sine.squared())
  if square.low > 0.0 { square.sqrt().low } else { none }
}

// Returns the front pivot's distance along the track. Newton's method only proposes one, and the
// bound comes from how far the chord to that point is from the right length.
fn find_front(
  track: Track,
  spacing: Interval,
  rear_distance: Interval,
  rear: Position,
) -> Interval {
  // The track between the pivots is no shorter than a straight line, or longer than a semicircle.
  semicircle = spacing.times(interval.pi).times(exactly(0.5))
  possible = Interval {
    low: rear_distance.plus(spacing).low,
    high: rear_distance.plus(semicircle).high,
  }

  var low = possible.low, high = rear_distance.plus(semicircle).low
  var guess = low, place = track.place_at(exactly(guess))
  for _ in 0..60 {
    chord = place.position.middle() - rear.middle()
    excess = chord.length() - spacing.middle()
    if excess.abs() <= rear.error() + place.position.error() { break }
    if excess < 0.0 { low = guess } else { high = guess }
    heading = place.heading.middle()
    next = guess - excess * chord.length() / chord.dot(point(heading.cos(), heading.sin()))
    guess = if low < next < high { next } else { (low + high) / 2.0 }
    place = track.place_at(exactly(guess))
  }

  // The chord only grows steadily ahead of the rear pivot.
  if guess < rear_distance.high { return possible }
  length = chord_length(rear, place.position)
  slope = least_cosine(track.sharpest, max(length.high, spacing.high)) else return possible
  found = exactly(guess).widened(length.minus(spacing).over(exactly(slope)).magnitude())
  Interval { low: max(found.low, possible.low), high: min(found.high, possible.high) }
}

fn chord_length(a: Position, b: Position) -> Interval {
  b.x.minus(a.x).squared().plus(b.y.minus(a.y).squared()).sqrt()
}

// Where the wagon is at one tick. Each error bounds the distance to the exact value, even when
// that's measured along x and then along y.
pub data Pose {
  tick: Int,
  rear_distance: Interval,
  front_distance: Interval,
  rear: Point,
  rear_error: F64,
  direction: Point,  // a unit vector, toward the front pivot
  direction_error: F64,
}

pub fn Pose.to_layout(self, p: Point) -> Point { @rear + plane.turned(p, @direction) }
pub fn Pose.to_wagon(self, p: Point) -> Point { plane.turned_back(p - @rear, @direction) }

// The first and last ticks stand for the run's exact ends, which are within half a tick of them.
fn Run.distance_at(self, tick: Int) -> Interval {
  if tick == @last_tick { return @end }
  if tick == 0 { return @start }
  distance = exactly(F64(@skipped_ticks + tick)).over(exactly(F64(ticks_per_mm)))
  Interval { low: min(distance.low, @end.low), high: min(distance.high, @end.high) }
}

pub fn Run.pose(self, tick: Int) -> Pose {
  claim result.tick == tick
  claim if tick == @last_tick { identical(result.rear_distance, @end) }

  rear_distance = @distance_at(tick)
  rear = @track.place_at(rear_distance).position
  front_distance = find_front(@track, @spacing, rear_distance, rear)
  front = @track.place_at(front_distance).position
  direction = Position {
    x: front.x.minus(rear.x).over(@spacing),
    y: front.y.minus(rear.y).over(@spacing),
  }

  Pose {
    tick,
    rear_distance,
    front_distance,
    rear: rear.middle(),
    rear_error: rear.error(),
    direction: direction.middle(),
    direction_error: direction.error(),
  }
}

// Returns the wagon's outline on the layout.
pub fn Run.body_at(self, tick: Int) -> Shape {
  pose = @pose(tick)
  Shape { ..@body, points: @body.points.map(p => pose.to_layout(p)) }
}

// Bounds on how the wagon moves between two poses. Rates are per millimeter of the rear pivot's
// travel.
pub type Motion { travel: F64, curvature: F64, turn_rate: F64, turn_acceleration: F64 }

pub fn Run.motion(self, start: Pose, end: Pose) -> Motion {
  spec passed = @track.sharpest_between(start.rear_distance.low, end.front_distance.high)
  claim identical(result.travel, end.rear_distance.minus(start.rear_distance).magnitude())
  claim identical(result.curvature, min(passed, @track.sharpest))
  claim every now: Instant {
    if now.is_possible(@spacing, result.curvature) { result.allows(now) }
  }

  // This takes in all the track that's under the wagon at any time, whichever pieces that is.
  curvature =
    min(@track.sharpest_between(start.rear_distance.low, end.front_distance.high), @track.sharpest)

  cosine = least_cosine(curvature, @spacing.high) else panic("the wagon fits the tightest curve")
  sine = curvature * (@spacing.high / 2.0)
  front_speed = 1.0 / cosine
  turn_rate = (front_speed + 1.0) * curvature / 2.0
  front_acceleration = front_speed
    * (@spacing.high * squared(turn_rate) + (squared(front_speed) + 1.0) * curvature * sine)

  motion = Motion {
    travel: end.rear_distance.minus(start.rear_distance).magnitude(),
    curvature,
    turn_rate,
    turn_acceleration: (front_acceleration * sine + (front_speed + 1.0) * curvature) / @spacing.low,
  }

  prove every now: Instant {
    if now.is_possible(@spacing, curvature) { motion.allows(now) }
  } by {
    if now.is_possible(@spacing, curvature) {
      angles_are_bounded(now, @spacing, curvature, sine, cosine)
      speeds_are_bounded(now, curvature, sine, cosine, front_speed, turn_rate)
      front_acceleration_is_bounded(
        now, @spacing.high, curvature, sine, cosine, front_speed, turn_rate, front_acceleration,
      )
      turn_acceleration_is_bounded(
        now, @spacing.low, curvature, sine, cosine, front_speed, front_acceleration,
        motion.turn_acceleration,
      )
    }
  }

  motion
}

// The prover can follow a product, and not `powi`.
fn squared(x: F64) -> F64 { x * x }

// Bounds how far a point of the wagon, `reach` from the rear pivot, strays from moving steadily in
// a straight line between its two poses.
pub fn Motion.body_drift(self, reach: F64) -> F64 {
  claim every now: Instant, probe: Probe {
    if @allows(now) and @is_in_range(reach) and probe.is_within(reach) {
      @sags_at_most(now.body_acceleration(probe), result)
    }
  } by {
    body_sag_is_bounded(self, reach, now, probe)
  }

  @drift(@curvature + reach * @swing())
}

// The same for a point of the scenery as it's seen from the wagon, `reach` from the rear pivot at
// the start.
pub fn Motion.scenery_drift(self, reach: F64) -> F64 {
  claim every now: Instant, probe: Probe {
    if @allows(now) and @is_in_range(reach) and probe.is_within(reach + @travel) {
      @sags_at_most(now.scenery_acceleration(probe), result)
    }
  } by {
    scenery_sag_is_bounded(self, reach, now, probe)
  }

  @drift(@curvature + 2.0 * @turn_rate + (reach + @travel) * @swing())
}

fn Motion.swing(self) -> F64 { @turn_acceleration + squared(@turn_rate) }

// Every term of these bounds is positive, so their rounding is far less than the millionth that's
// added here.
fn Motion.drift(self, acceleration: F64) -> F64 { acceleration * squared(@travel) / 8.0 * 1.000001 }
