// Bounds the gap at every position between two poses. This file does that for a wagon and an
// obstacle, and wagon_gap.stet for two wagons. They share the trails and the tests for overlap.
//
// Two shapes are nearest at a corner of one and an edge of the other, and can only begin or cease
// to overlap by such a pair touching. So this follows each wagon corner past the other shape's
// edges, and each of that shape's corners past the wagon's edges, as it's seen from the wagon.
part wagon_gap, slices, rounding

import ./plane { BoundingBox, Point, Segment, Shape, is_in_range, is_in_square }
import ./run { Motion, Pose, Run }

// At every position, the gap is from `low` to `high`. Shapes that touch or overlap have a gap of 0.
// Each bound allows `slack` for numerical error, which a shorter stretch wouldn't reduce.
pub data Gap { low: F64, high: F64, slack: F64 }

// A corner is always within `drift` of a point that moves steadily along the chord.
type Trail { chord: Segment, drift: F64 }

// A wagon's body and another shape, which is an obstacle or a second wagon. Each one's corners have
// their trails as they're seen from the other.
type MovingShapes {
  body: read Shape,
  other: read Shape,
  body_trails: List<Trail>,
  other_trails: List<Trail>,
  error: F64,
}

// After its drift and the obstacle's radius, the chord is still `gap` from every edge of the shape.
spec fn clears(
  chord: Segment,
  drift: F64,
  shape: Shape,
  error: F64,
  radius: F64,
  gap: F64,
) -> Bool {
  every i in 0..shape.edge_count() {
    gap <= chord.separation(shape.edge(i), error) - drift - radius
  }
}

pub fn gap_between(run: Run, obstacle: Shape, start: Pose, end: Pose) -> Gap {
  spec moving = run.motion(start, end)
  spec e = max(numerical_error(run, obstacle, start), numerical_error(run, obstacle, end))

  // A gap is only promised if every corner keeps it from every edge, after movement and error.
  claim if result.low > 0.0 {
    every p in run.body.points {
      chord = Segment { from: start.to_layout(p), to: end.to_layout(p) }
      drift = moving.body_drift(p.length() + e) + 4.0 * e
      clears(chord, drift, obstacle, e, obstacle.radius, result.low)
    }
  }

  claim if result.low > 0.0 {
    every p in obstacle.points {
      chord = Segment { from: start.to_wagon(p), to: end.to_wagon(p) }
      drift = moving.scenery_drift(plane.distance(p, start.rear) + e) + 4.0 * e
      clears(chord, drift, run.body, e, obstacle.radius, result.low)
    }
  }

  motion = run.motion(start, end)
  error = max(numerical_error(run, obstacle, start), numerical_error(run, obstacle, end))
  slack = 4.0 * error
  body_trails = run.body.points.map(p => Trail {
    chord: Segment { from: start.to_layout(p), to: end.to_layout(p) },
    drift: motion.body_drift(p.length() + error) + slack,
  })

  obstacle_trails = obstacle.points.map(p => Trail {
    chord: Segment { from: start.to_wagon(p), to: end.to_wagon(p) },
    drift: motion.scenery_drift(plane.distance(p, start.rear) + error) + slack,
  })

  var low = F64.infinity(), high = F64.infinity()
  for index, trail in body_trails {
    invariant every done in body_trails[..index] { is_below(low, done.nearest(obstacle, error)) }

    low = min(low, trail.nearest(obstacle, error))
    high = min(high, trail.farthest(obstacle))
  }

  for index, trail in obstacle_trails {
    invariant every done in body_trails { is_below(low, done.nearest(obstacle, error)) }
    invariant every done in obstacle_trails[..index] {
      is_below(low, done.nearest(run.body, error))
    }

    low = min(low, trail.nearest(run.body, error))
    high = min(high, trail.farthest(run.body))
  }

  spec gap = low - obstacle.radius
  prove every trail in body_trails {
    if gap > 0.0 {
      clears(trail.chord, trail.drift, obstacle, error, obstacle.radius, gap)
    }
  } by {
    trail_clears(trail, obstacle, error, obstacle.radius, low)
  }

  // The same lemma covers the obstacle's corners.
  prove every trail in obstacle_trails {
    if gap > 0.0 {
      clears(trail.chord, trail.drift, run.body, error, obstacle.radius, gap)
    }
  } by {
    trail_clears(trail, run.body, error, obstacle.radius, low)
  }

  shapes = MovingShapes {
    body: run.body,
    other: obstacle,
    body_trails,
    other_trails: obstacle_trails,
    error,
  }

  if shapes.always_overlaps() or (low <= 0.0 and shapes.has_edge_inside()) {
    return Gap { low: 0.0, high: 0.0, slack }
  }

  Gap { low: max(low - obstacle.radius, 0.0), high: max(high - obstacle.radius, 0.0), slack }
}

// A distance takes a dozen or so roundings from the decimals in the files, each of them on numbers
// no larger than the scene. This allows for 128.
const rounding = 64.0 * F64.epsilon()

// Bounds the error in any distance between a corner and an edge in this pose.
fn numerical_error(run: Run, obstacle: Shape, pose: Pose) -> F64 {
  // Wherever the wagon truly is, no corner of either shape is misplaced by more than this each way.
  claim every truth: Pose {
    if could_be(truth, pose, run, obstacle) {
      corners_are_near(truth, pose, run.body, obstacle, result)
    }
  }

  size = run.body.reach_from(plane.point(0.0, 0.0))
    + run.spacing.high
    + obstacle.reach_from(pose.rear)
    + obstacle.radius

  error = pose_error(pose, size)
  prove every truth: Pose {
    if could_be(truth, pose, run, obstacle) {
      corners_are_near(truth, pose, run.body, obstacle, error)
    }
  } by {
    if could_be(truth, pose, run, obstacle) {
      size_is_enough(truth, pose, run, obstacle, size)
      error_is_enough(truth, pose, run.body, obstacle, size, error)
    }
  }

  error
}

fn pose_error(pose: Pose, size: F64) -> F64 {
  pose.rear_error + pose.direction_error * size + rounding * (pose.rear.length() + size)
}

// The corner never comes nearer to the edge than this.
fn Trail.nearest_to_edge(self, edge: Segment, error: F64) -> F64 {
  @chord.separation(edge, error) - @drift
}

// The corner never comes nearer to the shape's edges than this.
fn Trail.nearest(self, shape: Shape, error: F64) -> F64 {
  claim every i in 0..shape.edge_count() {
    is_below(result, @nearest_to_edge(shape.edge(i), error))
  }

  var nearest = F64.infinity()
  for index in 0..shape.edge_count() {
    nearest = min(nearest, @nearest_to_edge(shape.edge(index), error))
  }

  nearest
}

// A NaN spreads to the minimum, and then promises no gap.
spec fn is_below(least: F64, x: F64) -> Bool { least <= x or least.is_nan() }

proof fn trail_clears(trail: Trail, shape: Shape, error: F64, radius: F64, low: F64) {
  require is_below(low, trail.nearest(shape, error))
  claim if low - radius > 0.0 {
    clears(trail.chord, trail.drift, shape, error, radius, low - radius)
  }

  prove every i in 0..shape.edge_count() {
    if low - radius > 0.0 {
      low - radius <= trail.nearest_to_edge(shape.edge(i), error) - radius
    }
  } by {
    subtracting_keeps_order(low, trail.nearest_to_edge(shape.edge(i), error), radius)
  }
}

proof fn subtracting_keeps_order(low: F64, x: F64, radius: F64) {
  claim if is_below(low, x) and low - radius > 0.0 { low - radius <= x - radius }
}

// The corner is never farther from the shape's edges than this. The distance to one edge is convex,
// so on the chord it's greatest at an end.
fn Trail.farthest(self, shape: Shape) -> F64 {
  var farthest = F64.infinity()
  for index in 0..shape.edge_count() {
    edge = shape.edge(index)
    farthest = min(farthest, max(edge.distance_to(@chord.from), edge.distance_to(@chord.to)))
  }

  farthest + @drift
}

fn Trail.stays_inside(self, shape: Shape, error: F64) -> Bool {
  shape.encloses(@chord.from) and @nearest(shape, error) > 0.0
}

// Looks for a corner that stays inside the other shape, or two edges that stay crossed. If no
// corner can touch an edge, and the shapes overlap at all, then one of those is found.
fn MovingShapes.always_overlaps(self) -> Bool {
  if @body_trails.any(trail => trail.stays_inside(@other, @error)) { return true }
  if @other_trails.any(trail => trail.stays_inside(@body, @error)) { return true }
  for body_edge in 0..@body.edge_count() {
    for other_edge in 0..@other.edge_count() {
      if @stay_crossed(body_edge, other_edge) { return true }
    }
  }

  false
}

fn MovingShapes.stay_crossed(self, body_edge: Int, other_edge: Int) -> Bool {
  body_ends = [@body_trails[body_edge], @body_trails[@body.corner_after(body_edge)]]
  fixed = @other.edge(other_edge)
  moving = Segment { from: body_ends[0].chord.from, to: body_ends[1].chord.from }
  if not moving.crosses(fixed, @error) { return false }

  other_ends = [@other_trails[other_edge], @other_trails[@other.corner_after(other_edge)]]
  body_ends.all(trail => trail.nearest_to_edge(fixed, @error) > 0.0)
    and other_ends.all(trail => trail.nearest_to_edge(@body.edge(body_edge), @error) > 0.0)
}

// Shapes can also overlap with no corner inside and no edges crossed, if corners lie on edges, as
// when a wagon runs into another of the same width. Then a part of some edge is inside.
fn MovingShapes.has_edge_inside(self) -> Bool {
  reaches_into(@body, @body_trails, @other, @error)
    or reaches_into(@other, @other_trails, @body, @error)
}

// Cuts each edge where the other shape's corners touch it, and looks for a part whose middle stays
// inside that shape.
fn reaches_into(shape: Shape, trails: [Trail], other: Shape, error: F64) -> Bool {
  if not other.is_filled { return false }
  for index in 0..shape.edge_count() {
    (first, last) = (trails[index], trails[shape.corner_after(index)])
    edge = Segment { from: first.chord.from, to: last.chord.from }
    var cuts: List<F64> = [0.0, 1.0]
    for corner in other.points {
      // A corner within twice the slack may be too near for the other tests to place it.
      if edge.distance_to(corner) <= 8.0 * error { cuts.push(edge.part_nearest(corner)) }
    }

    cuts.sort_by(cut => cut)
    for next in 1..cuts.size {
      middle = first.toward(last, (cuts[next - 1] + cuts[next]) / 2.0)
      if middle.stays_inside(other, error) { return true }
    }
  }

  false
}

// Returns the trail of a point that's this part of the way along an edge. The shape is rigid, so it
// strays no more than the edge's ends do.
fn Trail.toward(self, other: Trail, part: F64) -> Trail {
  from = @chord.from + (other.chord.from - @chord.from) * part
  to = @chord.to + (other.chord.to - @chord.to) * part
  Trail { chord: Segment { from, to }, drift: max(@drift, other.drift) }
}
