import random
import ./model { Rail, Scenery, Spot }
import ./samples { post, random_scene, random_tick, rectangle, run_of, shape_of }

// A wagon 100 by 30 starts with its middle at x = 40, and moves along the x axis.
fn on_straight(scenery: Scenery, from_mm: Int, to_mm: Int) -> Gap {
  run = run_of([Rail { length: 1000, from: 0, to: 0 }], 80, rectangle(100, 30))
  gap_between(run, shape_of(scenery), run.pose(from_mm * 1000), run.pose(to_mm * 1000))
}

test "a post that's far from both poses is seen between them" {
  expect on_straight(post(500, 14), 0, 900).low == 0.0
  expect 2.4999 < on_straight(post(500, 18, radius: 0.5), 0, 900).low <= 2.5
}

test "a collision is proved, however the shapes overlap" {
  wall = Scenery {
    spots: [Spot { x: 50, y: -99 }, Spot { x: 50, y: 99 }],
    is_filled: false,
    radius: 0,
  }

  hill = Scenery { spots: rectangle(2000, 2000), is_filled: true, radius: 0 }
  expect on_straight(each(wall, hill, post(50, 0), post(50, 16, radius: 2)), 0, 10).high == 0.0
  expect on_straight(Scenery { ..hill, is_filled: false }, 0, 10).low.is_near(900.0, 1e-6)
}

test "the model's gap is within the bounds all along a stretch" (seed: u32) {
  var rng = random.new(seed)
  scene = random_scene(edit rng)
  run = scene.run()
  length = rng.below(min(run.last_tick, 1 << rng.between(4, 20)))
  first = random_tick(edit rng, run.last_tick - length)
  gap = gap_between(run, scene.obstacle(), run.pose(first), run.pose(first + length))
  for distance in scene.distances(first, first + length, 12) {
    expect gap.low - 1e-8 <= scene.true_gap(distance) <= gap.high + 1e-8
  }
}

fn check_single_pose(seed: u32) {
  var rng = random.new(seed)
  scene = random_scene(edit rng)
  run = scene.run()
  pose = run.pose(random_tick(edit rng, run.last_tick))
  gap = gap_between(run, scene.obstacle(), pose, pose)
  actual = scene.true_gap(scene.distance_at(pose.tick))
  expect gap.low - 1e-9 <= actual <= gap.high + 1e-9

  // Hundreds of meters out, floats are coarser, and the allowance for their error begins to show.
  is_far = max(scene.site.origin.x.abs(), scene.site.origin.y.abs()) > 2000.0
  allowed = if is_far { 1e-5 + gap.slack } else { 1e-5 }
  expect gap.low.is_near(actual, allowed) and gap.high.is_near(actual, allowed)
}

test "at a single pose, the bounds close in on the model's gap" (seed: u32) {
  check_single_pose(seed)
}

test "they do so far away, where a run ends in a bend that the wagon nearly spans" {
  check_single_pose(2388416697)
}

// A wagon 100 by 30, on a circle around 0,500, is swept past the circle's rightmost point.
fn on_circle(scenery: Scenery, from_mm: Int, to_mm: Int) -> Gap {
  run = run_of([Rail { length: 2000, from: 0.002, to: 0.002 }], 80, rectangle(100, 30))
  gap_between(run, shape_of(scenery), run.pose(from_mm * 1000), run.pose(to_mm * 1000))
}

const middle_radius = (500.0 * 500.0 - 40.0 * 40.0).sqrt()

test "a corner's swing toward a wall between two poses is counted" {
  x = (middle_radius + 15.0).hypot(50) + 1.0
  wall = Scenery { spots: [Spot { x, y: -9000 }, Spot { x, y: 9000 }], is_filled: false, radius: 0 }
  expect on_circle(wall, 675, 715).low <= 1.0
  expect on_circle(wall, 694, 700).low > 0.9
}

test "a side's cut toward a post between two poses is counted" {
  inside = post(middle_radius - 15.0 - 1.0, 500)
  expect on_circle(inside, 725, 765).low <= 1.0
  expect on_circle(inside, 742, 748).low > 0.9
}
