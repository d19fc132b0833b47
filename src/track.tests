import math { pi }
import random
import ./model { Rail }
import ./samples { between, random_rails, track_of }

test "a quarter circle ends where it should" {
  track = track_of([
    Rail { length: 100, from: 0, to: 0 },
    Rail { length: 128.0 * pi, from: -1.0 / 256.0, to: -1.0 / 256.0 },
  ])
  expect track.end.position.x.has(356) and track.end.position.y.has(-256)
  expect track.end.heading.has(-pi / 2.0)
  expect track.end.position.error() < 1e-10
}

test "a transition matches the published Fresnel integrals C(1) and S(1)" {
  end = track_of([Rail { length: 1, from: 0, to: pi }]).end.position
  expect end.x.has(0.7798934003768228) and end.y.has(0.4382591473903548)
  expect end.error() < 1e-13
}

// Stopping early makes the remainder large enough to see, which it otherwise isn't.
test "a series that's cut short still contains the model's answer" (seed: u32) {
  var rng = random.new(seed)
  (p, q) = (between(edit rng, -0.5, 0.5), between(edit rng, -0.5, 0.5))
  mean = mean_direction(exactly(p), exactly(q), tolerance: 1.0 / 1e6.pow(rng.float()))
  spot = model.centerline([Rail { length: 1, from: p, to: p + q }], 1)
  expect mean.x.widened(1e-12).has(spot.x) and mean.y.widened(1e-12).has(spot.y)
}

test "points match the model's, at joints and between them" (seed: u32) {
  var rng = random.new(seed)
  rails = random_rails(edit rng)
  track = track_of(rails)
  for distance in [
    0.0,
    rails[0].length,
    between(edit rng, 0, track.length.low),
    track.length.high,
  ] {
    position = track.place_at(exactly(distance)).position
    spot = model.centerline(rails, distance)
    expect position.x.widened(1e-10).has(spot.x) and position.y.widened(1e-10).has(spot.y)
    expect position.error() < 1e-9
  }
}

test "a range of distances gives a box around both of its ends" {
  rails = [Rail { length: 100, from: 0, to: 0 }, Rail { length: 100, from: 0.01, to: 0.01 }]
  position = track_of(rails).place_at(Interval { low: 90, high: 130 }).position
  spot = model.centerline(rails, each(90.0, 130.0))
  expect position.x.has(spot.x) and position.y.has(spot.y)
}

test "a range of distances gives the headings at both of its ends" {
  track = track_of([Rail { length: 100, from: 0.01, to: 0.01 }])
  expect track.place_at(Interval { low: 10, high: 30 }).heading.has(each(0.1, 0.3))
}

test "the curvature's bound covers a short curve between two straights" {
  straight = Rail { length: 100, from: 0, to: 0 }
  track = track_of([straight, Rail { length: 1, from: 0, to: -0.01 }, straight])
  expect 0.01 <= track.sharpest_between(50, 150) < 0.0101
  expect track.sharpest_between(0, 99) < 1e-17 and track.sharpest_between(102, 201) < 1e-17
}
