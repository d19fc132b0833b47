import math
import random
import ./checks { is_true }
import ./interval { around, exactly }
import ./model { Rail, Scenery, Spot }
import ./samples { Scene, Trip, between, post, random_scene, random_trip, rectangle }

fn sweep_scene(scene: Scene, required: F64, limit: Limit = 200_000) -> Sweep {
  sweep(scene.trip.run(), scene.obstacle(), exactly(required), limit)
}

// A coach 400 by 30, on pivots 280 apart.
fn coach_on(rails: List<Rail>) -> Trip { Trip { rails, spacing: 280, outline: rectangle(400, 30) } }

fn coach(rails: List<Rail>, scenery: Scenery) -> Scene { Scene { trip: coach_on(rails), scenery } }

const straight = Rail { length: 1000, from: 0, to: 0 }
const curve = Rail { length: 1500, from: 0.002, to: 0.002 }  // Its center is at 0,500.

fn wall(spots: [(F64, F64)]) -> Scenery {
  Scenery { spots: spots.map(((x, y)) => Spot { x, y }), is_filled: false, radius: 0 }
}

fn verdicts(swept: Sweep) -> List<Verdict> { swept.spans.map(span => span.verdict) }

test "the smallest gaps on an arc match the textbook's overhangs" {
  inside = sweep_scene(coach([curve], post(460, 500)), 3)
  expect inside.verdict == :clear and inside.smallest_gap.has(5)

  outside = sweep_scene(coach([curve], post(540, 500)), 3)
  expect outside.verdict == :clear and outside.smallest_gap.has(540.0 - 495.0.hypot(200))
  expect inside.smallest_gap.radius() < 0.0003 and outside.smallest_gap.radius() < 0.0003
}

test "a post with no width is hit from when the front reaches it until the back leaves" {
  swept = sweep_scene(coach([straight], post(500.0005, 0)), 3)
  expect verdicts(swept)
    == [:clear, :uncertain, :too_close, :collision, :too_close, :uncertain, :clear]
  expect swept.spans[3] == Span { from: 160_001, to: 560_000, verdict: :collision }
  expect swept.smallest_gap == exactly(0) and swept.closest_tick == 160_001
}

test "a post that a corner clips by a hundredth of a millimeter is caught" {
  reach = 495.0.hypot(200)
  expect sweep_scene(coach([curve], post(reach - 0.01, 500)), 0).verdict == :collision
  expect sweep_scene(coach([curve], post(reach + 0.01, 500)), 0).verdict == :clear
}

test "a post that's only hit while the wagon straddles a joint is caught" {
  scene = coach([straight, curve], post(1000, 22))
  swept = sweep_scene(scene, 0)
  hit = swept.spans.first_where(span => span.verdict == :collision) else panic("it was missed")
  expect 720_000 < hit.from and hit.to < 1_000_000
}

test "a gap of exactly the required size is uncertain, and takes little work" {
  swept = sweep_scene(coach([straight], wall([(0, 18), (1000, 18)])), 3)
  expect verdicts(swept) == [:uncertain] and not swept.reached_limit
  expect sweep_scene(coach([straight], wall([(0, 18.001), (1000, 18.001)])), 3).verdict == :clear
  expect sweep_scene(coach([straight], wall([(0, 17.999), (1000, 17.999)])), 3).verdict
    == :too_close
}

test "a bump is found on a wall that the wagon grazes" {
  bumpy = wall([(-999, 15), (2000, 15), (2000, 30), (500, 30), (500, 14)])
  expect sweep_scene(coach([straight], bumpy), 0, limit: 500).verdict == :collision
}

test "what's unsettled at the limit is uncertain" {
  swept = sweep_scene(coach([curve], post(460, 500)), 3, limit: 4)
  expect swept.verdict == :uncertain and swept.reached_limit and swept.smallest_gap.has(5)
}

test "every verdict and bound holds in the model, whatever the limit" (seed: u32, limit: u8?) {
  var rng = random.new(seed)
  scene = random_scene(edit rng)
  required = if rng.chance(0.2) { 0.0 } else { between(edit rng, 0, 10) }
  swept = sweep_scene(scene, required, if limit is some(few) { Int(few) + 1 } else { 200_000 })
  for span in swept.spans {
    for distance in scene.trip.distances(span.from, span.to, 2 + (span.to - span.from) / 4000) {
      actual = scene.true_gap(distance)
      expect actual >= swept.smallest_gap.low - 1e-8 and is_true(span.verdict, actual, required)
    }
  }

  expect scene.true_gap(scene.trip.distance_at(swept.closest_tick))
    <= swept.smallest_gap.high + 1e-8
  if limit is none {
    expect swept.verdict != :uncertain and not swept.reached_limit
    expect swept.smallest_gap.radius() < 0.002
  }
}

fn pass_trips(trip: Trip, others: [Trip], required: F64, limit: Limit = 200_000) -> PassingSweep {
  sweep_passing(trip.run(), others.map(other => other.run()), exactly(required), limit)
}

fn moved(trip: Trip, x: F64, y: F64, heading: F64 = 0.0) -> Trip {
  Trip { ..trip, site: samples.Site { origin: Spot { x, y }, heading } }
}

test "the gap between coaches on two arcs matches the textbook's overhangs" {
  inner = coach_on([curve])
  outer = moved(coach_on([Rail { length: 1500, from: 1.0 / 580.0, to: 1.0 / 580.0 }]), 0, -80)
  actual = (580.0 * 580.0 - 140.0 * 140.0).sqrt() - 15.0 - 495.0.hypot(200)
  (excess, verdict) =
    each((-0.003, Verdict.clear), (0.0, Verdict.uncertain), (0.003, Verdict.too_close))
  swept = pass_trips(inner, [outer], actual + excess).swept
  expect swept.verdict == verdict and not swept.reached_limit
  expect swept.smallest_gap.has(actual) and swept.smallest_gap.radius() < 0.001001
}

test "wagons that barely meet on long straights settle in a few stretches, even tip to tip" {
  diamond: List<Spot> =
    [(-200.0, 0.0), (0.0, -15.0), (200.0, 0.0), (0.0, 15.0)].map(((x, y)) => Spot { x, y })
  long = coach_on([Rail { ..straight, length: 20_000 }])
  trip = Trip { ..long, outline: each(diamond, long.outline) }
  (y, verdict) = each(
    (29.99, Verdict.collision),
    (30.0, Verdict.too_close),
    (32.999, Verdict.too_close),
    (33.0, Verdict.uncertain),
    (33.001, Verdict.clear),
  )

  other = Trip { ..trip, rails: [Rail { ..straight, length: 21_000 }] }
  placed = if each(false, true) { moved(other, -123, y) } else { moved(other, 20_123, y, math.pi) }
  swept = pass_trips(trip, [placed], 3, limit: 500).swept
  expect verdicts(swept) == [verdict] and not swept.reached_limit
}

test "a crossing is fouled from when the front reaches the other's side until the back leaves it" {
  trip = coach_on([straight])
  swept = pass_trips(trip, [moved(trip, 500.0005, -500, math.pi / 2.0)], 3).swept
  expect verdicts(swept)
    == [:clear, :uncertain, :too_close, :collision, :too_close, :uncertain, :clear]
  expect swept.spans[3] == Span { from: 145_001, to: 575_000, verdict: :collision }
  expect swept.smallest_gap == exactly(0) and not swept.reached_limit
}

test "what a passing leaves unsettled at the limit is uncertain" {
  trip = coach_on([curve])
  swept = pass_trips(trip, [moved(trip, 100, -100)], 3, limit: each(1, 2, 4)).swept
  expect swept.verdict == :uncertain and swept.reached_limit and swept.smallest_gap.high >= 3.0
}

test "every verdict and bound of a passing holds in the model, whatever the limit" (
  seed: u32,
  limit: u8?,
) {
  set_time_limit(120s)
  var rng = random.new(seed)
  trip = random_trip(edit rng)
  (rails, spacing) = samples.random_easy_fit(edit rng)
  unplaced = Trip { rails, spacing, outline: samples.random_outline(edit rng, spacing) }

  end = unplaced.true_end()
  other = trip.beside(edit rng, rng.float() * trip.true_end(), unplaced, rng.float() * end)
  required = if rng.chance(0.2) { 0.0 } else { between(edit rng, 0, 30) }
  PassingSweep { swept, closest: met } =
    pass_trips(trip, [other], required, if limit is some(few) { Int(few) + 1 } else { 200_000 })

  for span in swept.spans {
    for distance in trip.distances(span.from, span.to, 2) {
      var actual = trip.least_gap_to(distance, other, 0, end, 30)
      if not is_true(span.verdict, actual, required) {
        // The model's search can miss a narrow dip.
        actual = min(actual, trip.least_gap_to(distance, other, 0, end, 3000))
      }

      expect actual >= swept.smallest_gap.low - 1e-8 and is_true(span.verdict, actual, required)
    }
  }

  expect trip.gap_to(trip.distance_at(met.tick), other, other.distance_at(met.other_tick))
    <= swept.smallest_gap.high + 1e-8
  if limit is none { expect not swept.reached_limit }
  if not swept.reached_limit { expect swept.smallest_gap.radius() < 0.0011 }
}

// A part of a stepped outline, in whole millimeters. It reaches out this far on each side.
data Step { from: Int, to: Int, left: Int, right: Int }

fn random_steps(edit rng: random.Rng) -> List<Step> {
  var steps = List<Step>(), from = -rng.between(30, 60)
  for _ in 0..rng.between(1, 5) {
    to = from + rng.between(1, 40)
    steps.push(Step { from, to, left: rng.between(15, 19), right: rng.between(15, 19) })
    from = to
  }

  steps
}

fn stepped(steps: [Step], length: Int) -> Trip {
  right =
    steps.flat_map(step => [step.from, step.to].map(x => Spot { x: F64(x), y: F64(-step.right) }))
  left =
    steps.flat_map(step => [step.from, step.to].map(x => Spot { x: F64(x), y: F64(step.left) }))
  rails: List<Rail> = [Rail { ..straight, length: F64(length) }]
  Trip { rails, spacing: 60, outline: right + left.reversed() }
}

// The other track runs the opposite way, on the left, so the two wagons' left sides face each
// other.
test "stepped wagons that exactly touch soon settle, and collide just where their steps overlap" (
  seed: u32,
) {
  var rng = random.new(seed)
  (ours, theirs) = (random_steps(edit rng), random_steps(edit rng))
  apart = ours[rng.below(ours.size)].left + theirs[rng.below(theirs.size)].left
  (start, length) = (rng.between(50, 600), rng.between(70, 300))
  site = samples.random_site(edit rng)
  trip = Trip { ..stepped(ours, 500), site }
  origin = site.place(Spot { x: F64(start), y: F64(apart) })
  other = moved(stepped(theirs, length), origin.x, origin.y, site.heading + math.pi)
  swept = pass_trips(trip, [other], if rng.chance(0.3) { 0.0 } else { 3.0 }, limit: 1000).swept
  expect not swept.reached_limit

  // Our wagon is tried half a millimeter past each whole one. Their middle is anywhere in a range.
  (lowest, highest) = (start - length + 30, start - 30)
  for rear in 0..440 {
    middle = rear + 30
    overlaps = ours.any(a => theirs.any(b => {
      a.left + b.left > apart
        and middle + a.to >= lowest - b.to
        and middle + a.from < highest - b.from
    }))

    expect overlaps == swept.spans.any(span => {
      span.verdict == :collision and span.from <= 1000 * rear + 500 <= span.to
    })
  }
}

test "lookouts that slope or come to a point settle too, and collide where their slopes meet" {
  (foot, top, reach) = each((14.0, 10.0, 24_000), (10.0, 0.0, 10_000))
  side = [(-50.0, 18.0), (-foot, 18.0), (-top, 22.0), (top, 22.0), (foot, 18.0), (50.0, 18.0)]
  outline = side.map(((x, y)) => Spot { x, y }) + side.map(((x, y)) => Spot { x: -x, y: -y })
  trip = Trip { rails: [straight], spacing: 60, outline }
  swept = pass_trips(trip, [moved(trip, 200, each(40.0, -40.0))], 3, limit: 1000).swept
  expect verdicts(swept) == [:clear, :uncertain, :too_close, :collision] and not swept.reached_limit
  expect swept.spans[3].from == 200_001 - reach
}
