import random
import ./model { Rail, Spot }
import ./samples {
  Trip, between, point_of, random_rails, random_trip, random_tick, rectangle, run_of,
}

fn arc(radius: F64, length: F64) -> Rail { Rail { length, from: 1.0 / radius, to: 1.0 / radius } }

test "on an arc, the middle cuts inside and the ends swing outside" {
  pose = run_of([arc(500, 1000)], 280, rectangle(400, 30)).pose(123_456)
  center = point(0, 500)
  expect plane.distance(pose.to_layout(point(140, 0)), center).is_near(480.0, 1e-9)
  expect plane.distance(pose.to_layout(point(340, 0)), center).is_near(520.0, 1e-9)
}

test "poses match the model's" (seed: u32) {
  var rng = random.new(seed)
  rails = random_rails(edit rng)
  spacing = between(edit rng, 5, 190)
  run = run_of(rails, spacing, rectangle(200, 30))
  tick = rng.below(run.last_tick)
  pose = run.pose(tick)
  corner = model.pivots(rails, spacing, F64(tick) / 1000.0).place(Spot { x: 100, y: 15 })
  expect plane.distance(pose.to_layout(run.body.points[2]), point_of(corner)) < 1e-8
  expect pose.front_distance.widened(1e-9)
    .has(model.front_distance(rails, spacing, F64(tick) / 1000.0))
  expect pose.rear_error < 1e-9 and pose.direction_error < 1e-9
}

test "a run ends with the front pivot at the end of the track" (seed: u16) {
  var rng = random.new(seed)
  run = run_of(random_rails(edit rng), between(edit rng, 5, 150), rectangle(200, 30))
  front = run.pose(run.last_tick).to_layout(point(run.spacing.middle(), 0))
  expect plane.distance(front, run.track.end.position.middle()) < 1e-8
}

fn expect_within_errors(trip: Trip, run: Run, tick: Int, distance: F64) {
  pose = run.pose(tick)
  expect pose.rear_distance.widened(1e-9).has(distance)

  pivots = trip.true_pivots(distance)
  for index, corner in run.body_at(tick).points {
    actual = point_of(trip.site.place(pivots.place(trip.outline[index])))
    allowed = pose.rear_error + pose.direction_error * run.body.points[index].length()
    expect plane.distance(corner, actual) <= allowed + 1e-9
  }

  rear = trip.site.place(if trip.is_reversed { pivots.front } else { pivots.rear })
  expect plane.distance(pose.rear, point_of(rear)) <= pose.rear_error + 1e-9
}

test "any run starts, goes and ends where the model's does" (seed: u32) {
  var rng = random.new(seed)
  trip = random_trip(edit rng)
  run = trip.run()
  expect run.track.is_loop == trip.is_loop
  expect F64(run.last_tick) == (trip.true_end() * 1000.0).round()
  for tick in [0, rng.below(run.last_tick), run.last_tick - 1, run.last_tick] {
    expect_within_errors(trip, run, tick, trip.distance_at(tick))
  }
}

test "a pose's errors cover every error in the track" (seed: u32) {
  var rng = random.new(seed)
  var trip = random_trip(edit rng)
  run = trip.blurred_run(edit rng)
  trip.is_loop = run.track.is_loop  // A blurred loop may not close.
  end = trip.true_end()
  expect_within_errors(trip, run, run.last_tick, end)
  for tick in [0, rng.below(run.last_tick), rng.below(run.last_tick), run.last_tick - 1] {
    expect_within_errors(trip, run, tick, min(F64(tick) / 1000.0, end))
  }
}

test "pivots that span nearly a curve's diameter are still placed" {
  pose = run_of([arc(100, 600)], 199.99, rectangle(200, 30)).pose(0)
  expect pose.front_distance.widened(1e-10).has(200.0 * 0.99995.asin())
  expect pose.direction_error < 1e-9
}

test "a wagon that can't stand on the track is refused" {
  expect run_of([arc(100, 600)], 200, rectangle(200, 30)) fails :curve_too_tight
  expect run_of([arc(500, 200)], 200, rectangle(200, 30)) fails :track_too_short
}

test "no point strays farther than its bound between two poses" (seed: u32) {
  var rng = random.new(seed)
  rails = random_rails(edit rng)
  spacing = between(edit rng, 5, 210)
  run = run_of(rails + [Rail { length: 150, from: 0, to: 0 }], spacing, rectangle(200, 30))
  step = 1 + rng.below(min(run.last_tick / 8, 1 << rng.between(6, 17)))
  first = rng.below(max(run.last_tick - 8 * step, 1))
  start = run.pose(first)
  end = run.pose(first + 8 * step)
  motion = run.motion(start, end)

  p = point(between(edit rng, -300, 300), between(edit rng, -300, 300)) * rng.float()
  post = start.to_layout(p)
  for eighths in 1..8 {
    pose = run.pose(first + eighths * step)
    part = F64(eighths) / 8.0
    steady_body = post * (1.0 - part) + end.to_layout(p) * part
    steady_post = p * (1.0 - part) + end.to_wagon(post) * part
    expect plane.distance(pose.to_layout(p), steady_body) <= motion.body_drift(p.length()) + 1e-8
    expect plane.distance(pose.to_wagon(post), steady_post)
      <= motion.scenery_drift(p.length()) + 1e-8
  }
}

// A wagon turns fastest as it enters a bend that it nearly spans, and a short one changes its rate
// of turning fastest where one curve reverses into another.
fn hard_run(spacing: F64, is_reverse_curve: Bool) -> Run {
  straight = Rail { length: 210, from: 0, to: 0 }
  approach = if is_reverse_curve { arc(-100, 320) } else { straight }
  run_of([approach, arc(100, 320), straight], spacing, rectangle(200, 30))
}

// Returns the acceleration of a point that's seen at three positions, 0.1 mm of travel apart.
fn acceleration(seen: [Point]) -> F64 { (seen[0] - seen[1] * 2.0 + seen[2]).length() / 0.01 }

// The drift has room to spare, which would hide a bound that's too low. So this checks the rates
// that it's derived from. A measured rate is an average, so it can't be above a true bound.
test "the wagon never turns or accelerates faster than its bounds" {
  run = hard_run(each(5.0, 100.0, 180.0, 198.0, 199.8), each(false, true))
  for tick in 100..run.last_tick - 100 by 1000 {
    poses = [tick - 100, tick, tick + 100].map(at => run.pose(at))
    motion = run.motion(poses[0], poses[2])
    turns = [0, 1].map(i => poses[i].direction.cross(poses[i + 1].direction).asin())
    expect turns[0].abs() / 0.1 <= motion.turn_rate + 1e-9
    expect (turns[1] - turns[0]).abs() / 0.01 <= motion.turn_acceleration + 1e-8
    for p in [point(0, 0), point(300, 0), point(-300, 0), point(0, 40)] {
      expect acceleration(poses.map(pose => pose.to_layout(p))) * 0.04 / 8.0
        <= motion.body_drift(p.length()) + 1e-9
    }
  }
}

fn footing(run: Run, pose: Pose, distance: Interval) -> Footing {
  headings = [-0.001, 0.0, 0.001].map(
    step => run.track.place_at(distance.plus(exactly(step))).heading.middle()
  )
  tangent = point(headings[1].cos(), headings[1].sin())
  Footing { curvature: (headings[2] - headings[0]) / 0.002, sine: pose.direction.cross(tangent) }
}

// The track is one transition, since a rate that's measured across a joint would be an average.
test "the equations that the proofs start from describe how the wagon moves" (seed: u32) {
  var rng = random.new(seed)
  rail = Rail {
    length: 400,
    from: between(edit rng, -0.01, 0.01),
    to: between(edit rng, -0.01, 0.01),
  }

  spacing = between(edit rng, 20, 190)
  run = run_of([rail], spacing, rectangle(200, 30))
  tick = rng.between(100, run.last_tick - 101)
  poses = [tick - 100, tick, tick + 100].map(at => run.pose(at))
  turns = [0, 1].map(i => poses[i].direction.cross(poses[i + 1].direction).asin())
  now = Instant {
    spacing,
    rear: footing(run, poses[1], poses[1].rear_distance),
    front: footing(run, poses[1], poses[1].front_distance),
  }

  claim now.is_possible(run.spacing, run.motion(poses[0], poses[2]).curvature)
  claim now.turn_rate().is_near((turns[0] + turns[1]) / 0.2, 1e-8)
  claim now.turn_acceleration().is_near((turns[1] - turns[0]) / 0.01, 1e-8)

  // Both points are measured along the wagon, as it stands in the middle pose.
  p = point(between(edit rng, -200, 200), between(edit rng, -200, 200))
  probe = Probe { along: p.x, left: p.y, normal: -now.rear.sine }
  body = poses.map(pose => poses[1].to_wagon(pose.to_layout(p)).x)
  post = poses.map(pose => pose.to_wagon(poses[1].to_layout(p)).x)
  claim now.body_acceleration(probe).is_near((body[0] - 2.0 * body[1] + body[2]) / 0.01, 1e-6)
  claim now.scenery_acceleration(probe).is_near((post[0] - 2.0 * post[1] + post[2]) / 0.01, 1e-6)
}

test "a post's drift allows for its acceleration when the wagon has left it far behind" {
  run = hard_run(each(5.0, 100.0, 198.0), each(false, true))
  start = run.pose(0)
  for tick in 100..run.last_tick - 100 by 2000 {
    poses = [tick - 100, tick, tick + 100].map(at => run.pose(at))
    travel = F64(tick + 100) / 1000.0
    seen = poses.map(pose => pose.to_wagon(start.rear))
    expect (acceleration(seen) - 1e-7) * travel * travel / 8.0
      <= run.motion(start, poses[2]).scenery_drift(0)
  }
}

test "a curve under just the front pivot counts, and one that's still ahead doesn't" {
  run = run_of([Rail { length: 500, from: 0, to: 0 }, arc(300, 500)], 200, rectangle(200, 30))
  expect run.motion(run.pose(0), run.pose(290_000)).body_drift(200) < 1e-12
  expect run.motion(run.pose(290_000), run.pose(310_000)).body_drift(200) > 0.1
}

test "the front pivot's bound holds when the rear one is known less well than their spacing" {
  track = samples.track_of([Rail { length: 100, from: 0, to: 0 }])
  rear = Interval { low: 10, high: 15 }
  front = find_front(track, exactly(1), rear, track.place_at(rear).position)
  expect front.has(11) and front.has(16)
}

test "a part of a run keeps both pivots between its distances" (seed: u32) {
  var rng = random.new(seed)
  trip = random_trip(edit rng)
  length = model.total_length(trip.rails)
  from = between(edit rng, 0, length / 2.0)
  to = if rng.chance(0.3) { length } else { between(edit rng, from, length) }
  fits = model.front_distance(trip.rails, trip.spacing, from) < to
  whole = trip.run()
  run = whole.between(exactly(from), exactly(to)) catch misfit {
    expect misfit == :track_too_short and not fits
    return
  }

  end = model.last_rear_distance(samples.part_of(trip.rails, 0, to), trip.spacing)
  expect fits and F64(run.skipped_ticks) == (from * 1000.0).round()
  expect_within_errors(trip, run, 0, from)
  expect_within_errors(trip, run, run.last_tick, end)
  for tick in [1, run.last_tick / 2, run.last_tick - 1].filter(tick => 0 < tick < run.last_tick) {
    distance = F64(run.skipped_ticks + tick) / 1000.0
    expect from < distance < end
    expect_within_errors(trip, run, tick, distance)
  }
}

test "a part must be longer than the pivots need, however slightly" {
  run = run_of([Rail { length: 1000, from: 0, to: 0 }], 200, rectangle(200, 30))
  expect run.between(around(300), around(500)) fails :track_too_short
  expect run.between(around(300), around(500.0001)).last_tick == 1
}
