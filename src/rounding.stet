// Proves that `numerical_error` covers a pose's errors at every corner, and the rounding in placing
// it.
part of gap

spec fn taxicab(p: Point) -> F64 { p.x.abs() + p.y.abs() }

// The true pose is within the errors of the computed one.
spec fn is_within_errors(truth: Pose, pose: Pose) -> Bool {
  is_in_range(truth.rear)
    and is_in_range(pose.rear)
    and is_in_square(truth.direction, 1.0)
    and is_in_square(pose.direction, 1.02)
    and taxicab(pose.rear - truth.rear) <= pose.rear_error
    and taxicab(pose.direction - truth.direction) <= pose.direction_error <= 0.01
}

// The proof covers errors of up to a hundredth of the distance between the pivots.
spec fn could_be(truth: Pose, pose: Pose, run: Run, obstacle: Shape) -> Bool {
  opaque
  is_within_errors(truth, pose)
    and 1e-4 <= run.spacing.high <= 2e6
    and pose.rear_error <= 0.01 * run.spacing.high
    and run.body.is_in_range()
    and obstacle.is_in_range()
}

spec fn corners_are_near(
  truth: Pose,
  pose: Pose,
  body: Shape,
  obstacle: Shape,
  error: F64,
) -> Bool {
  opaque
  (every p in body.points { is_in_square(pose.to_layout(p) - truth.to_layout(p), error) })
    and every p in obstacle.points { is_in_square(pose.to_wagon(p) - truth.to_wagon(p), error) }
}

spec fn is_scene_size(size: F64, truth: Pose, pose: Pose) -> Bool {
  is_within_errors(truth, pose) and 9e-5 <= size <= 1e9 and pose.rear_error <= 0.011 * size
}

spec fn reaches_corners(size: F64, pose: Pose, body: Shape, obstacle: Shape) -> Bool {
  (every p in body.points { is_in_square(p, size) })
    and every p in obstacle.points { is_in_square(p - pose.rear, size) }
}

proof fn size_is_enough(truth: Pose, pose: Pose, run: Run, obstacle: Shape, size: F64) {
  spec body_reach = run.body.reach_from(plane.point(0.0, 0.0))
  spec obstacle_reach = obstacle.reach_from(pose.rear)

  require could_be(truth, pose, run, obstacle)
  require identical(size, body_reach + run.spacing.high + obstacle_reach + obstacle.radius)

  claim is_scene_size(size, truth, pose)
  claim reaches_corners(size, pose, run.body, obstacle)

  sum_is_larger(body_reach, run.spacing.high, obstacle_reach, obstacle.radius)
}

proof fn sum_is_larger(body: F64, spacing: F64, obstacle: F64, radius: F64) {
  require 0.0 <= body <= 3.1e8,
    1e-4 <= spacing <= 2e6,
    0.0 <= obstacle <= 3.1e8,
    0.0 <= radius <= 1e8

  spec size = body + spacing + obstacle + radius
  claim 9e-5 <= size <= 1e9 and 0.01 * spacing <= 0.011 * size
  claim body + 1e-5 <= size and obstacle + 1e-5 <= size
}

spec fn least_error(pose: Pose, size: F64) -> F64 {
  pose.rear_error + pose.direction_error * size + 1.3e-14 * (pose.rear.length() + size)
}

proof fn error_is_enough(
  truth: Pose,
  pose: Pose,
  body: Shape,
  obstacle: Shape,
  size: F64,
  error: F64,
) {
  require is_scene_size(size, truth, pose), reaches_corners(size, pose, body, obstacle)
  require identical(
    error,
    pose.rear_error + pose.direction_error * size + rounding * (pose.rear.length() + size),
  )
  claim corners_are_near(truth, pose, body, obstacle, error)

  prove error >= least_error(pose, size)
  prove every p in body.points { is_in_square(pose.to_layout(p) - truth.to_layout(p), error) } by {
    body_corner_is_near(truth, pose, size, p)
  }

  prove every p in obstacle.points {
    is_in_square(pose.to_wagon(p) - truth.to_wagon(p), error)
  } by {
    obstacle_corner_is_near(truth, pose, size, p)
  }
}

proof fn body_corner_is_near(truth: Pose, pose: Pose, size: F64, p: Point) {
  require is_scene_size(size, truth, pose), is_in_square(p, size)
  claim is_in_square(pose.to_layout(p) - truth.to_layout(p), least_error(pose, size))

  length_is_enough(pose.rear)
  turns_are_near(p, p, pose.direction, truth.direction, size, 0.0, pose.direction_error)
  turned = plane.turned(p, pose.direction)
  truly = plane.turned(p, truth.direction)
  shift_is_near(pose.rear.x, truth.rear.x, turned.x, truly.x, pose, size)
  shift_is_near(pose.rear.y, truth.rear.y, turned.y, truly.y, pose, size)
}

proof fn shift_is_near(rear: F64, true_rear: F64, x: F64, true_x: F64, pose: Pose, size: F64) {
  require 9e-5 <= size <= 1e9, 0.0 <= pose.rear.length() <= 2e8, 0.0 <= pose.direction_error <= 0.01
  require rear.abs() <= pose.rear.length() + 1e-5, true_rear.abs() <= 1e8
  require (rear - true_rear).abs() <= pose.rear_error <= 0.011 * size
  require x.abs() <= 2.3 * size, true_x.abs() <= 2.3 * size
  require (x - true_x).abs() <= 0.0 + pose.direction_error * size + 9e-15 * size
  claim (rear + x - (true_rear + true_x)).abs() <= least_error(pose, size)

  scale = pose.rear.length() + size
  prove rear.abs() <= 1.01 * scale and true_rear.abs() <= 1.03 * scale
  prove x.abs() <= 2.31 * scale and true_x.abs() <= 2.31 * scale
  regrouped = rear - true_rear + (x - true_x)
  prove (rear + x - (true_rear + true_x) - regrouped).abs() <= 3e-15 * scale
  prove regrouped.abs() <= pose.rear_error + pose.direction_error * size + 9.2e-15 * size
}

proof fn obstacle_corner_is_near(truth: Pose, pose: Pose, size: F64, p: Point) {
  require is_scene_size(size, truth, pose), is_in_square(p - pose.rear, size)
  claim is_in_square(pose.to_wagon(p) - truth.to_wagon(p), least_error(pose, size))

  length_is_enough(pose.rear)
  offset_is_near(p.x, pose.rear.x, truth.rear.x, size)
  offset_is_near(p.y, pose.rear.y, truth.rear.y, size)
  shift = pose.rear_error + 3e-15 * size
  turns_are_near(
    p - pose.rear,
    p - truth.rear,
    pose.direction,
    truth.direction,
    size,
    shift,
    pose.direction_error,
  )
  prove shift + pose.direction_error * size + 9e-15 * size <= least_error(pose, size)
}

proof fn length_is_enough(p: Point) {
  require is_in_range(p)
  claim 0.0 <= p.length() <= 2e8 and is_in_square(p, p.length() + 1e-5)
}

proof fn offset_is_near(x: F64, rear: F64, true_rear: F64, size: F64) {
  require 9e-5 <= size <= 1e9, rear.abs() <= 1e8, true_rear.abs() <= 1e8
  require (x - rear).abs() <= size, (rear - true_rear).abs() <= 0.012 * size
  claim (x - rear - (x - true_rear)).abs() <= (rear - true_rear).abs() + 1e-15 * size
  claim (x - true_rear).abs() <= 1.02 * size

  prove (x - true_rear).abs() <= 1.02 * size
  prove (x - rear - (x - true_rear) + (rear - true_rear)).abs() <= 8e-16 * size by {
    cases x - rear >= 0.0
    cases x - true_rear >= 0.0
    cases rear - true_rear >= 0.0
  }
}

// The point is off by at most `shift`, and the direction by `twist`.
proof fn turns_are_near(
  p: Point,
  true_p: Point,
  d: Point,
  true_d: Point,
  size: F64,
  shift: F64,
  twist: F64,
) {
  require 9e-5 <= size <= 1e9, is_in_square(p, size), is_in_square(true_p, 1.02 * size)
  require is_in_square(d, 1.02), is_in_square(true_d, 1.0)
  require taxicab(p - true_p) <= shift <= 0.012 * size, taxicab(d - true_d) <= twist <= 0.01

  spec error = shift + twist * size + 9e-15 * size
  claim is_in_square(plane.turned(p, d) - plane.turned(true_p, true_d), error)
  claim is_in_square(plane.turned_back(p, d) - plane.turned_back(true_p, true_d), error)
  claim is_in_square(plane.turned(p, d), 2.3 * size)
    and is_in_square(plane.turned(true_p, true_d), 2.3 * size)

  products_are_near(p, true_p, d, true_d, size, shift, twist)
  products_are_near(
    p,
    true_p,
    plane.point(d.y, d.x),
    plane.point(true_d.y, true_d.x),
    size,
    shift,
    twist,
  )
}

proof fn products_are_near(
  p: Point,
  true_p: Point,
  d: Point,
  true_d: Point,
  size: F64,
  shift: F64,
  twist: F64,
) {
  require 9e-5 <= size <= 1e9, is_in_square(p, size), is_in_square(true_p, 1.02 * size)
  require is_in_square(d, 1.02), is_in_square(true_d, 1.0)
  require taxicab(p - true_p) <= shift <= 0.012 * size, taxicab(d - true_d) <= twist <= 0.01
  claim are_near(
    p.x * d.x,
    true_p.x * true_d.x,
    p.y * d.y,
    true_p.y * true_d.y,
    size,
    shift + twist * size + 9e-15 * size,
  )

  moved = p - true_p
  twisted = d - true_d
  prove is_in_square(moved, 0.013 * size) and is_in_square(twisted, 0.011)
  product_is_near(p.x, true_p.x, d.x, true_d.x, size)
  product_is_near(p.y, true_p.y, d.y, true_d.y, size)
  x_error = moved.x.abs() + twisted.x.abs() * size + 3e-15 * size
  y_error = moved.y.abs() + twisted.y.abs() * size + 3e-15 * size
  sums_are_near(
    p.x * d.x,
    true_p.x * true_d.x,
    p.y * d.y,
    true_p.y * true_d.y,
    size,
    x_error,
    y_error,
  )
  errors_add_up(moved, twisted, size, shift, twist)
}

proof fn errors_add_up(moved: Point, twisted: Point, size: F64, shift: F64, twist: F64) {
  require 9e-5 <= size <= 1e9, is_in_square(moved, 0.013 * size), is_in_square(twisted, 0.011)
  require taxicab(moved) <= shift <= 0.012 * size, taxicab(twisted) <= twist <= 0.01

  spec x_error = moved.x.abs() + twisted.x.abs() * size + 3e-15 * size
  spec y_error = moved.y.abs() + twisted.y.abs() * size + 3e-15 * size
  claim x_error + y_error + 2e-15 * size <= shift + twist * size + 9e-15 * size
}

proof fn product_is_near(x: F64, true_x: F64, d: F64, true_d: F64, size: F64) {
  require 9e-5 <= size <= 1e9, x.abs() <= size, true_x.abs() <= 1.02 * size
  require d.abs() <= 1.02, true_d.abs() <= 1.0
  require (x - true_x).abs() <= 0.013 * size, (d - true_d).abs() <= 0.011

  spec error = (x - true_x).abs() + (d - true_d).abs() * size + 3e-15 * size
  claim (x * d - true_x * true_d).abs() <= error <= 0.1 * size
  claim (x * d).abs() <= 1.1 * size and (true_x * true_d).abs() <= 1.1 * size

  twist_is_scaled(x, d, true_d, size)
  shift_is_kept(x, true_x, true_d, size)
  twist = (d - true_d).abs() * size
  steps_add_up(x * d, x * true_d, true_x * true_d, size, twist, (x - true_x).abs())
}

proof fn steps_add_up(a: F64, b: F64, c: F64, size: F64, first: F64, second: F64) {
  require 9e-5 <= size <= 1e9, a.abs() <= 1.1 * size, b.abs() <= 1.1 * size, c.abs() <= 1.1 * size
  require 0.0 <= first <= 0.02 * size, (a - b).abs() <= first + 1.2e-15 * size
  require 0.0 <= second <= 0.013 * size, (b - c).abs() <= second + 1.2e-15 * size
  claim (a - c).abs() <= second + first + 3e-15 * size <= 0.1 * size

  prove (a - c).abs() <= 0.04 * size
  prove (a - c).abs() <= second + first + 3e-15 * size by {
    cases a - b >= 0.0
    cases b - c >= 0.0
  }
}

proof fn twist_is_scaled(x: F64, d: F64, true_d: F64, size: F64) {
  require 9e-5 <= size <= 1e9, x.abs() <= size
  require d.abs() <= 1.02, true_d.abs() <= 1.0, (d - true_d).abs() <= 0.011
  claim (x * d - x * true_d).abs() <= (d - true_d).abs() * size + 1.2e-15 * size

  prove (x * (d - true_d)).abs() <= (d - true_d).abs() * size + 1e-16 * size
}

proof fn shift_is_kept(x: F64, true_x: F64, d: F64, size: F64) {
  require 9e-5 <= size <= 1e9, x.abs() <= size, true_x.abs() <= 1.02 * size
  require d.abs() <= 1.0, (x - true_x).abs() <= 0.013 * size
  claim (x * d - true_x * d).abs() <= (x - true_x).abs() + 1.2e-15 * size
}

// The sum and both differences of a and b are within `error` of their true values.
spec fn are_near(a: F64, true_a: F64, b: F64, true_b: F64, size: F64, error: F64) -> Bool {
  (a + b - (true_a + true_b)).abs() <= error
    and (a - b - (true_a - true_b)).abs() <= error
    and (b - a - (true_b - true_a)).abs() <= error
    and is_in_square(plane.point(a + b, a - b), 2.3 * size)
    and is_in_square(plane.point(true_a + true_b, true_a - true_b), 2.3 * size)
}

proof fn sums_are_near(
  a: F64,
  true_a: F64,
  b: F64,
  true_b: F64,
  size: F64,
  a_error: F64,
  b_error: F64,
) {
  require 9e-5 <= size <= 1e9, a.abs() <= 1.1 * size, b.abs() <= 1.1 * size
  require true_a.abs() <= 1.1 * size, true_b.abs() <= 1.1 * size
  require (a - true_a).abs() <= a_error <= 0.1 * size, (b - true_b).abs() <= b_error <= 0.1 * size
  claim are_near(a, true_a, b, true_b, size, a_error + b_error + 2e-15 * size)
}
