import math { tau }
import random
import ./model { Rail, Scenery, Spot }
import ./samples {
  between, post, random_scene, random_tick, random_trip, rectangle, run_of, shape_of,
}

// A wagon 100 by 30 starts with its middle at x = 40, and moves along the x axis.
fn on_straight(scenery: Scenery, from_mm: Int, to_mm: Int) -> Gap {
  run = run_of([Rail { length: 1000, from: 0, to: 0 }], 80, rectangle(100, 30))
  gap_between(run, shape_of(scenery), run.pose(from_mm * 1000), run.pose(to_mm * 1000))
}

test "a post that's far from both poses is seen between them" {
  expect on_straight(post(500, 14), 0, 900).low == 0.0
  expect 2.4999 < on_straight(post(500, 18, radius: 0.5), 0, 900).low <= 2.5
}

test "a collision is proved, however the shapes overlap" {
  wall = Scenery {
    spots: [Spot { x: 50, y: -99 }, Spot { x: 50, y: 99 }],
    is_filled: false,
    radius: 0,
  }

  hill = Scenery { spots: rectangle(2000, 2000), is_filled: true, radius: 0 }
  expect on_straight(each(wall, hill, post(50, 0), post(50, 16, radius: 2)), 0, 10).high == 0.0
  expect on_straight(Scenery { ..hill, is_filled: false }, 0, 10).low.is_near(900.0, 1e-6)
}

test "the model's gap is within the bounds all along a stretch" (seed: u32) {
  var rng = random.new(seed)
  scene = random_scene(edit rng)
  run = scene.trip.run()
  length = rng.below(min(run.last_tick, 1 << rng.between(4, 20)))
  first = random_tick(edit rng, run.last_tick - length)
  gap = gap_between(run, scene.obstacle(), run.pose(first), run.pose(first + length))
  for distance in scene.trip.distances(first, first + length, 12) {
    expect gap.low - 1e-8 <= scene.true_gap(distance) <= gap.high + 1e-8
  }
}

test "a deep overlap is proved to collide, even where corners lie on edges" (seed: u32) {
  var rng = random.new(seed)
  scene = samples.round_scene(edit rng)
  (run, obstacle) = (scene.trip.run(), scene.obstacle())

  // A corner only passes through an edge at a rounder position than these.
  for tick in 137..run.last_tick by 7000 {
    pivots = scene.trip.true_pivots(F64(tick) / 1000.0)
    if model.overlaps_deeply(pivots, scene.trip.outline, scene.scenery) {
      expect gap_between(run, obstacle, run.pose(tick), run.pose(tick + 1)).high == 0.0
    }
  }
}

test "the model's gap is within the bounds, even where corners lie on edges" (seed: u32) {
  var rng = random.new(seed)
  scene = samples.round_scene(edit rng)
  run = scene.trip.run()
  for first in 137..run.last_tick by 7000 {
    last = min(first + rng.below(40_000), run.last_tick)
    gap = gap_between(run, scene.obstacle(), run.pose(first), run.pose(last))
    for distance in scene.trip.distances(first, last, 6) {
      expect gap.low - 1e-8 <= scene.true_gap(distance) <= gap.high + 1e-8
    }
  }
}

test "a long wall is hit if it enters and leaves the wagon exactly at two corners" {
  diamond: List<Spot> =
    [(-50.0, 0.0), (0.0, -15.0), (50.0, 0.0), (0.0, 15.0)].map(((x, y)) => Spot { x, y })
  run = run_of([Rail { length: 1000, from: 0, to: 0 }], 80, diamond)
  wall = Shape { points: [plane.point(-99, 0), plane.point(9000, 0)], is_filled: false }
  expect gap_between(run, wall, run.pose(0), run.pose(10_000)).high == 0.0
}

// Each end strays from its chord by all of its drift, to the same side, as when a long jib swings.
test "a point of an edge stays within its trail's drift, if the edge's ends do" (seed: u32) {
  var rng = random.new(seed)
  ends = [0, 1].map(_ => Trail {
    chord: Segment { from: random_error(edit rng, 900), to: random_error(edit rng, 900) },
    drift: between(edit rng, 0, 50),
  })

  (part, time) = (rng.float(), rng.float())
  strayed = ends.map(end => end.chord.from.mix(end.chord.to, time) + plane.point(0, end.drift))
  trail = ends[0].toward(ends[1], part)
  steady = trail.chord.from.mix(trail.chord.to, time)
  expect plane.distance(strayed[0].mix(strayed[1], part), steady) <= trail.drift + 1e-9
}

// Returns a pose that's wrong by these amounts, and whose errors say so.
fn misplaced(pose: Pose, shift: plane.Point, twist: plane.Point) -> Pose {
  Pose {
    ..pose,
    rear: pose.rear + shift,
    rear_error: pose.rear_error + shift.length(),
    direction: pose.direction + twist,
    direction_error: pose.direction_error + twist.length(),
  }
}

test "an error in either pose's place or direction can't make a post look farther or nearer" {
  run = run_of([Rail { length: 1000, from: 0, to: 0 }], 80, rectangle(100, 30))
  var poses = [run.pose(0), run.pose(1000)]
  (shift, twist) = each((0.5, 0.0), (-0.5, 0.0), (0.0, 0.005), (0.0, -0.005))
  (first, last) = each((0, 0), (1, 1), (0, 1))
  for index in first..=last {
    poses[index] = misplaced(poses[index], plane.point(shift, shift), plane.point(twist, twist))
  }

  // These are behind the wagon, beside it and ahead of it.
  (scenery, farthest) = each((post(-13, 0), 4.0), (post(85, 18), 3.0), (post(94, 0), 4.0))
  gap = gap_between(run, shape_of(scenery), poses[0], poses[1])
  expect gap.low <= 3.0 and gap.high >= farthest
}

fn random_error(edit rng: random.Rng, largest: F64) -> plane.Point {
  angle = between(edit rng, 0, tau)
  plane.point(angle.cos(), angle.sin()) * (largest / 1e4.pow(rng.float()))
}

test "the bounds hold when the poses are as wrong as their errors allow" (seed: u32) {
  var rng = random.new(seed)
  scene = random_scene(edit rng)
  run = scene.trip.run()
  length = rng.below(min(run.last_tick, 1 << rng.between(1, 12)))
  first = rng.below(run.last_tick - length)
  poses = [first, first + length].map(tick => {
    misplaced(run.pose(tick), random_error(edit rng, 2), random_error(edit rng, 0.02))
  })

  gap = gap_between(run, scene.obstacle(), poses[0], poses[1])
  for distance in scene.trip.distances(first, first + length, 4) {
    expect gap.low - 1e-8 <= scene.true_gap(distance) <= gap.high + 1e-8
  }
}

// Each true gap is a decimal that's known exactly, so this needs no tolerance.
test "the bounds cover their own rounding, even for a pose that has no error" {
  run = run_of([Rail { length: 1000, from: 0, to: 0 }], 80, rectangle(100, 30.2))
  origin = each(0, 1000, 999_000)
  rear = plane.point(0, F64(origin))
  pose = Pose {
    ..run.pose(0),
    rear,
    rear_error: 0,
    direction: plane.point(1, 0),
    direction_error: 0,
  }

  for tenths in 1..50 {
    signal = post(40, F64(10 * origin + 151 + tenths) / 10.0)
    gap = gap_between(run, shape_of(signal), pose, pose)
    expect gap.low < F64(tenths) / 10.0 < gap.high
  }
}

fn check_single_pose(seed: u32) {
  var rng = random.new(seed)
  scene = random_scene(edit rng)
  run = scene.trip.run()
  pose = run.pose(random_tick(edit rng, run.last_tick))
  gap = gap_between(run, scene.obstacle(), pose, pose)
  actual = scene.true_gap(scene.trip.distance_at(pose.tick))
  expect gap.low - 1e-9 <= actual <= gap.high + 1e-9

  // Hundreds of meters out, floats are coarser, and the allowance for their error begins to show.
  is_far = max(scene.trip.site.origin.x.abs(), scene.trip.site.origin.y.abs()) > 2000.0
  allowed = if is_far { 1e-5 + gap.slack } else { 1e-5 }
  expect gap.low.is_near(actual, allowed) and gap.high.is_near(actual, allowed)
}

test "at a single pose, the bounds close in on the model's gap" (seed: u32) {
  check_single_pose(seed)
}

test "they do so far away, where a run ends in a bend that the wagon nearly spans" {
  check_single_pose(2388416697)
}

// A wagon 100 by 30, on a circle around 0,500, is swept past the circle's rightmost point.
fn on_circle(scenery: Scenery, from_mm: Int, to_mm: Int) -> Gap {
  run = run_of([Rail { length: 2000, from: 0.002, to: 0.002 }], 80, rectangle(100, 30))
  gap_between(run, shape_of(scenery), run.pose(from_mm * 1000), run.pose(to_mm * 1000))
}

const middle_radius = (500.0 * 500.0 - 40.0 * 40.0).sqrt()

test "a corner's swing toward a wall between two poses is counted" {
  x = (middle_radius + 15.0).hypot(50) + 1.0
  wall = Scenery { spots: [Spot { x, y: -9000 }, Spot { x, y: 9000 }], is_filled: false, radius: 0 }
  expect on_circle(wall, 675, 715).low <= 1.0
  expect on_circle(wall, 694, 700).low > 0.9
}

test "a side's cut toward a post between two poses is counted" {
  inside = post(middle_radius - 15.0 - 1.0, 500)
  expect on_circle(inside, 725, 765).low <= 1.0
  expect on_circle(inside, 742, 748).low > 0.9
}

fn random_leg(edit rng: random.Rng, run: Run) -> (Int, Int) {
  length = rng.below(min(run.last_tick, 1 << rng.between(0, 20)))
  first = random_tick(edit rng, run.last_tick - length)
  (first, first + length)
}

test "two wagons are within their bounds anywhere on their legs, even if poses are off" (
  seed: u32,
) {
  var rng = random.new(seed)
  (trip, unplaced) = (random_trip(edit rng), random_trip(edit rng))
  run = trip.run()
  (from, to) = random_leg(edit rng, run)
  (first, last) = random_leg(edit rng, unplaced.run())
  other = trip.beside(edit rng, F64(from) / 1000.0, unplaced, F64(first) / 1000.0)
  other_run = other.run()
  var poses = [run.pose(from), run.pose(to), other_run.pose(first), other_run.pose(last)]
  if rng.chance(0.3) {
    at = rng.below(4)
    poses[at] = misplaced(poses[at], random_error(edit rng, 2), random_error(edit rng, 0.02))
  }

  a = Leg { run, start: poses[0], end: poses[1] }
  b = Leg { run: other_run, start: poses[2], end: poses[3] }
  (near, along, against) = (approach(a, b), gap_in_step(a, b, false), gap_in_step(a, b, true))
  seen = other.distances(first, last, 6).map(distance => trip.sees(other, distance))
  for i, distance in trip.distances(from, to, 6) {
    pivots = trip.true_pivots(distance)
    for j, wagon in seen {
      actual = model.gap(pivots, trip.outline, wagon)
      expect near.low - 1e-8 <= actual

      // An overlap that's within the numerical error counts as touching.
      if actual == 0.0 and near.slack < 1e-4 { expect near.may_hit }
      if i == j { expect actual <= along + 1e-8 }
      if i + j == 6 { expect actual <= against + 1e-8 }
    }
  }
}

// The other tests only see a corner that's nearest, and a drift has room to spare.
test "a corner stays in its patch, wherever the two wagons are" (seed: u32) {
  var rng = random.new(seed)
  var trips = [random_trip(edit rng), random_trip(edit rng)]
  if rng.chance(0.5) { trips[rng.below(2)] = samples.round_scene(edit rng).trip }
  (run, other) = (trips[0].run(), trips[0].beside(edit rng, 50, trips[1], 50).run())
  (from, to) = random_leg(edit rng, run)
  (first, last) = random_leg(edit rng, other)
  seen = Leg { run, start: run.pose(from), end: run.pose(to) }
  viewer = Leg { run: other, start: other.pose(first), end: other.pose(last) }
  patches = Pair.new(seen, viewer).patches()
  for _ in 0..10 {
    (pose, view) = (run.pose(rng.between(from, to)), other.pose(rng.between(first, last)))
    for index, patch in patches {
      placed = pose.to_layout(run.body.points[index])
      steady =
        patch.center + patch.own * progress(seen, pose) + patch.viewed * progress(viewer, view)
      expect plane.distance(view.to_wagon(placed), steady) <= patch.drift + 1e-6
      expect plane.distance(placed, seen.center()) <= seen.radius() + 1e-4
    }
  }
}

// A short wagon's rate of turning changes fastest while it straddles a reverse curve. A point
// that's far from it then strays by nearly all of its drift, so too small an allowance shows. That
// point is the other wagon's corner when this one is the viewer, and the end of its own jib when
// it's seen.
test "a patch allows for all of either wagon's swing through a reverse curve" {
  reverse_curve =
    [-0.002, 0.002].map(curvature => Rail { length: 100, from: curvature, to: curvature })
  crane = run_of(reverse_curve, 20, rectangle(2000, 4))
  siding = samples.track_of([Rail { length: 100, from: 0, to: 0 }], samples.Site {
    origin: Spot { x: 0, y: 1000 },
  })

  van = Run.new(siding, samples.wagon_of(20, rectangle(30, 10)), false)
  swinging = Leg { run: crane, start: crane.pose(80_000), end: crane.pose(100_000) }
  standing = Leg { run: van, start: van.pose(0), end: van.pose(0) }
  (seen, viewer) = if each(false, true) { (swinging, standing) } else { (standing, swinging) }

  // Halfway along both legs, a corner that moved steadily would be at its patch's center.
  (pose, view) = (halfway(seen), halfway(viewer))
  for index, patch in Pair.new(seen, viewer).patches() {
    placed = view.to_wagon(pose.to_layout(seen.run.body.points[index]))
    expect 0.9 * patch.drift <= plane.distance(placed, patch.center) <= patch.drift
  }
}

fn halfway(leg: Leg) -> Pose { leg.run.pose((leg.start.tick + leg.end.tick) / 2) }

// Returns how far along the leg a pose is, from -1 to 1.
fn progress(leg: Leg, pose: Pose) -> F64 {
  (from, to) = (leg.start.rear_distance.middle(), leg.end.rear_distance.middle())
  if from == to {
    0.0
  } else {
    2.0 * (pose.rear_distance.middle() - from) / (to - from) - 1.0
  }
}

test "on straights the bound is exact, and wagons that only touch can't hide a hit" {
  rails: List<Rail> = [Rail { length: 9000, from: 0, to: 0 }]
  (y, low, may_hit) = each((34.0, 4.0, false), (30.0, 0.0, false), (29.999, 0.0, true))
  run = run_of(rails, 80, rectangle(100, 30))
  track = samples.track_of(rails, samples.Site { origin: Spot { x: 777, y } })
  other = Run.new(track, samples.wagon_of(80, rectangle(100, 30)), false)
  near = approach(
    Leg { run, start: run.pose(0), end: run.pose(run.last_tick) },
    Leg { run: other, start: other.pose(0), end: other.pose(other.last_tick) },
  )

  expect near.low.is_near(low, 1e-6) and near.may_hit == may_hit and near.blur < 1e-6
}

test "a wagon that's wholly inside another collides with it" {
  rails: List<Rail> = [Rail { length: 1000, from: 0, to: 0 }]
  (first, second) = each((30.0, 10.0), (10.0, 30.0))
  run = run_of(rails, 80, rectangle(5.0 * first, first))
  other = run_of(rails, 80, rectangle(5.0 * second, second))
  a = Leg { run, start: run.pose(0), end: run.pose(1000) }
  b = Leg { run: other, start: other.pose(0), end: other.pose(1000) }
  expect approach(a, b).low == 0.0 and gap_in_step(a, b, false) == 0.0
}
