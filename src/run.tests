import random
import ./model { Rail, Spot }
import ./samples { between, point_of, random_rails, rectangle, run_of }

fn arc(radius: F64, length: F64) -> Rail { Rail { length, from: 1.0 / radius, to: 1.0 / radius } }

test "on an arc, the middle cuts inside and the ends swing outside" {
  pose = run_of([arc(500, 1000)], 280, rectangle(400, 30)).pose(123_456)
  center = point(0, 500)
  expect plane.distance(pose.to_layout(point(140, 0)), center).is_near(480.0, 1e-9)
  expect plane.distance(pose.to_layout(point(340, 0)), center).is_near(520.0, 1e-9)
}

test "poses match the model's" (seed: u32) {
  var rng = random.new(seed)
  rails = random_rails(edit rng)
  spacing = between(edit rng, 5, 190)
  run = run_of(rails, spacing, rectangle(200, 30))
  tick = rng.below(run.last_tick)
  pose = run.pose(tick)
  corner = model.pivots(rails, spacing, F64(tick) / 1000.0).place(Spot { x: 100, y: 15 })
  expect plane.distance(pose.to_layout(run.body.points[2]), point_of(corner)) < 1e-8
  expect pose.front_distance.widened(1e-9)
    .has(model.front_distance(rails, spacing, F64(tick) / 1000.0))
  expect pose.rear_error < 1e-9 and pose.direction_error < 1e-9
}

test "a run ends with the front pivot at the end of the track" (seed: u16) {
  var rng = random.new(seed)
  run = run_of(random_rails(edit rng), between(edit rng, 5, 150), rectangle(200, 30))
  front = run.pose(run.last_tick).to_layout(point(run.spacing.middle(), 0))
  expect plane.distance(front, run.track.end.position.middle()) < 1e-8
}

test "pivots that span nearly a curve's diameter are still placed" {
  pose = run_of([arc(100, 600)], 199.99, rectangle(200, 30)).pose(0)
  expect pose.front_distance.widened(1e-10).has(200.0 * 0.99995.asin())
  expect pose.direction_error < 1e-9
}

test "a wagon that can't stand on the track is refused" {
  expect run_of([arc(100, 600)], 200, rectangle(200, 30)) fails :curve_too_tight
  expect run_of([arc(500, 200)], 200, rectangle(200, 30)) fails :track_too_short
}
