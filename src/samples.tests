// Random scenes in the model's terms, and the same scenes in the program's.
import math { pi, tau }
import random
import ./interval { Interval, exactly }
import ./model { Line, Rail, Scenery, Spot }
import ./plane { Point, Shape, point }
import ./run { Run, Wagon }
import ./track { Piece, Place, Position, Track }

pub fn between(edit rng: random.Rng, low: F64, high: F64) -> F64 {
  low + (high - low) * rng.float()
}

fn random_curvature(edit rng: random.Rng) -> F64 {
  if rng.chance(0.25) { return 0.0 }
  (if rng.chance(0.5) { 1.0 } else { -1.0 }) / between(edit rng, 110, 600)
}

// Returns at least 240 mm of straights, arcs and transitions. The curvature jumps at most joints.
pub fn random_rails(edit rng: random.Rng) -> List<Rail> {
  var rails = List<Rail>()
  while rails.sum(rail => rail.length) < 240.0 or rails.size < 3 {
    from = random_curvature(edit rng)
    to = if rng.chance(0.5) { from } else { random_curvature(edit rng) }
    rails.push(Rail { length: between(edit rng, 5, 300), from, to })
  }

  rails
}

// Where the model's origin and x axis are on the layout. The model never sees this, so it's as
// accurate for a scene that's far away as for any other.
pub data Site { origin: Spot = Spot { x: 0, y: 0 }, heading: F64 = 0.0 }

pub fn Site.place(self, spot: Spot) -> Spot {
  Spot {
    x: @origin.x + (spot.x * @heading.cos() - spot.y * @heading.sin()),
    y: @origin.y + (spot.x * @heading.sin() + spot.y * @heading.cos()),
  }
}

pub fn Site.unplace(self, spot: Spot) -> Spot {
  Site { heading: -@heading }.place(Spot { x: spot.x - @origin.x, y: spot.y - @origin.y })
}

pub fn random_site(edit rng: random.Rng) -> Site {
  if rng.chance(0.3) { return Site {} }
  range = if rng.chance(0.5) { 2000.0 } else { 990_000.0 }
  origin = Spot { x: between(edit rng, -range, range), y: between(edit rng, -range, range) }
  Site { origin, heading: between(edit rng, -tau, tau) }
}

pub fn track_of(rails: [Rail], site: Site = Site {}, name: Str = "main") -> Track {
  position = Position { x: exactly(site.origin.x), y: exactly(site.origin.y) }
  pieces = rails.map(rail => Piece {
    length: exactly(rail.length),
    start_curvature: exactly(rail.from),
    end_curvature: exactly(rail.to),
  })

  Track.new(name, Place { position, heading: exactly(site.heading) }, pieces)
}

pub fn point_of(spot: Spot) -> Point { point(spot.x, spot.y) }

pub fn rectangle(length: F64, width: F64) -> List<Spot> {
  corners: List<(F64, F64)> = [(-0.5, -0.5), (0.5, -0.5), (0.5, 0.5), (-0.5, 0.5)]
  corners.map(((x, y)) => Spot { x: x * length, y: y * width })
}

pub fn wagon_of(spacing: F64, outline: [Spot]) -> Wagon {
  shape = Shape { points: outline.map(point_of), is_filled: true }
  Wagon { name: "van", spacing: exactly(spacing), outline: shape }
}

pub fn run_of(rails: [Rail], spacing: F64, outline: [Spot]) -> Run {
  Run.new(track_of(rails), wagon_of(spacing, outline), false)
}

pub fn shape_of(scenery: Scenery) -> Shape {
  Shape {
    points: scenery.spots.map(point_of),
    is_filled: scenery.is_filled,
    radius: scenery.radius,
  }
}

pub fn post(x: F64, y: F64, radius: F64 = 0.0) -> Scenery {
  Scenery { spots: [Spot { x, y }], is_filled: false, radius }
}

// Returns corners around a center, which seldom make a convex polygon.
fn random_spots(edit rng: random.Rng, count: Int, center: Spot, size: Spot) -> List<Spot> {
  List.filled_by(count, index => {
    angle = tau * (F64(index) + rng.float()) / F64(count)
    scale = between(edit rng, 0.3, 1)
    Spot { x: center.x + scale * size.x * angle.cos(), y: center.y + scale * size.y * angle.sin() }
  })
}

// One wagon on one track, which is the model's form of a run.
pub data Trip {
  rails: List<Rail>,
  spacing: F64,
  outline: List<Spot>,
  site: Site = Site {},
  is_loop: Bool = false,
  is_reversed: Bool = false,
}

// A trip past one obstacle, whose spots are given from the trip's site.
pub data Scene { trip: Trip, scenery: Scenery }

// Adds an arc that completes half a turn. Laying all that twice comes back to the start.
pub fn closed(rails: [Rail]) -> List<Rail> {
  turn = model.total_turn(rails)
  missing = (if turn < 0.0 { -pi } else { pi }) - turn
  length = max(missing.abs() * 120.0, 1.0)
  half = rails + [Rail { length, from: missing / length, to: missing / length }]
  half + half
}

// Returns a track, and a spacing of pivots that fits any such track.
pub fn random_easy_fit(edit rng: random.Rng) -> (List<Rail>, F64) {
  (random_rails(edit rng), between(edit rng, 10, 150))
}

// Returns a track with a hairpin bend, and a spacing that's from 0.7 to 0.999 of its diameter.
pub fn random_tight_fit(edit rng: random.Rng) -> (List<Rail>, F64) {
  var rails = random_rails(edit rng)
  radius = between(edit rng, 40, 110)
  curvature = (if rng.chance(0.5) { 1.0 } else { -1.0 }) / radius
  hairpin = Rail { length: radius * between(edit rng, 2, 4), from: curvature, to: curvature }
  rails.insert(rng.below(rails.size + 1), hairpin)
  (rails, 2.0 * radius * (1.0 - 0.3 / 300.0.pow(rng.float())))
}

pub fn random_outline(edit rng: random.Rng, spacing: F64) -> List<Spot> {
  if rng.chance(0.5) {
    rectangle(spacing * between(edit rng, 0.8, 1.8), between(edit rng, 5, 40))
  } else {
    random_spots(edit rng, rng.between(3, 7), Spot { x: 0, y: 0 }, Spot { x: spacing, y: 25 })
  }
}

// Returns a post, a wall or a polygon that's near the track or on it. It's often by the track's
// end, where a run stops or a loop closes.
pub fn random_scenery(edit rng: random.Rng, rails: [Rail]) -> Scenery {
  part = if rng.chance(0.25) { 1.0 } else { rng.float() }
  near = model.centerline(rails, part * model.total_length(rails))
  center = Spot { x: near.x + between(edit rng, -70, 70), y: near.y + between(edit rng, -70, 70) }
  size = if rng.chance(0.2) { between(edit rng, 40, 400) } else { between(edit rng, 0.01, 40) }
  count = if rng.chance(0.1) { rng.between(9, 30) } else { rng.between(1, 6) }
  spots = random_spots(edit rng, count, center, Spot { x: size, y: size })
  is_filled = count >= 3 and rng.chance(0.5)
  radius = if is_filled or rng.chance(0.5) { 0.0 } else { between(edit rng, 0, 4) }
  Scenery { spots, is_filled, radius }
}

// Returns a trip that starts at the origin, with its wagon facing forward.
fn random_unplaced(edit rng: random.Rng) -> Trip {
  (open, spacing) = if rng.chance(0.3) {
    random_tight_fit(edit rng)
  } else {
    random_easy_fit(edit rng)
  }

  is_loop = rng.chance(0.25)
  rails = if is_loop { closed(open) } else { open }
  Trip { rails, spacing, outline: random_outline(edit rng, spacing), is_loop }
}

fn placed_at_random(edit rng: random.Rng, trip: Trip) -> Trip {
  site = random_site(edit rng)
  Trip { ..trip, site, is_reversed: rng.chance(0.5) }
}

pub fn random_trip(edit rng: random.Rng) -> Trip {
  trip = random_unplaced(edit rng)
  placed_at_random(edit rng, trip)
}

// Some tests keep a seed that once failed, so the order of these draws mustn't change.
pub fn random_scene(edit rng: random.Rng) -> Scene {
  trip = random_unplaced(edit rng)
  scenery = random_scenery(edit rng, trip.rails)
  Scene { trip: placed_at_random(edit rng, trip), scenery }
}

fn grid_spots(edit rng: random.Rng, count: Int, center: F64, half_length: Int) -> List<Spot> {
  List.filled_by(count, _ => Spot {
    x: center + 10.0 * F64(rng.between(-half_length, half_length)),
    y: 10.0 * F64(rng.between(-1, 1)),
  })
}

// Returns a scene in round numbers, as people type them. The track is straight, so corners often
// stay on the other shape's edges as the wagon moves.
pub fn round_scene(edit rng: random.Rng) -> Scene {
  outline = if rng.chance(0.5) {
    rectangle(80, 20)
  } else {
    grid_spots(edit rng, rng.between(3, 6), 0, 4)
  }

  spots = grid_spots(edit rng, rng.between(1, 6), 100, 8)
  scenery = Scenery { spots, is_filled: spots.size >= 3 and rng.chance(0.5), radius: 0 }
  rails: List<Rail> = [Rail { length: 200, from: 0, to: 0 }]
  Scene { trip: placed_at_random(edit rng, Trip { rails, spacing: 40, outline }), scenery }
}

pub fn Scene.obstacle(self) -> Shape {
  shape_of(Scenery { ..@scenery, spots: @scenery.spots.map(spot => @trip.site.place(spot)) })
}

pub fn Scene.true_gap(self, distance: F64) -> F64 {
  model.gap(@trip.true_pivots(distance), @trip.outline, @scenery)
}

pub fn Trip.run(self) -> Run {
  Run.new(track_of(@rails, @site), wagon_of(@spacing, @outline), @is_reversed)
}

// Returns the run on a track whose numbers are only roughly known. That makes the errors large
// enough to see, which rounding alone doesn't. Each true number is at one end of its interval.
pub fn Trip.blurred_run(self, edit rng: random.Rng) -> Run {
  blur = 1e-4 / 1000.0.pow(rng.float())
  position = Position {
    x: blurred(edit rng, @site.origin.x, 1000.0 * blur),
    y: blurred(edit rng, @site.origin.y, 1000.0 * blur),
  }

  start = Place { position, heading: blurred(edit rng, @site.heading, blur) }
  pieces = @rails.map(rail => Piece {
    length: blurred(edit rng, rail.length, rail.length * blur),
    start_curvature: blurred(edit rng, rail.from, rail.from.abs() * blur),
    end_curvature: blurred(edit rng, rail.to, rail.to.abs() * blur),
  })

  Run.new(Track.new("main", start, pieces), wagon_of(@spacing, @outline), @is_reversed)
}

// Most numbers stay exact, so that the allowance for one doesn't hide a missing one for another.
fn blurred(edit rng: random.Rng, x: F64, width: F64) -> Interval {
  match rng.below(10) {
    0 => Interval { low: x - width, high: x }
    1 => Interval { low: x, high: x + width }
    else => exactly(x)
  }
}

// Returns the rear pivot's last distance in the model.
pub fn Trip.true_end(self) -> F64 {
  if @is_loop { model.total_length(@rails) } else { model.last_rear_distance(@rails, @spacing) }
}

// Returns the distances of evenly spaced positions from one tick to another, including both.
pub fn Trip.distances(self, from: Int, to: Int, steps: Int) -> List<F64> {
  (first, last) = (@distance_at(from), @distance_at(to))
  List.filled_by(steps + 1, step => first + (last - first) * F64(step) / F64(steps))
}

// The tick that's nearest to the end of the run stands for that end.
pub fn Trip.distance_at(self, tick: Int) -> F64 {
  end = @true_end()
  if F64(tick) == (end * 1000.0).round() { end } else { F64(tick) / 1000.0 }
}

// A reversed wagon has its own front on the pivot that's nearer the track's start.
pub fn Trip.true_pivots(self, distance: F64) -> model.Pivots {
  pivots = model.pivots(if @is_loop { @rails + @rails } else { @rails }, @spacing, distance)
  if @is_reversed { model.Pivots { rear: pivots.front, front: pivots.rear } } else { pivots }
}

// Returns the other trip's wagon as it stands at a distance, as scenery for this trip.
pub fn Trip.sees(self, other: Trip, distance: F64) -> Scenery {
  pivots = other.true_pivots(distance)
  seen = Site {
    origin: @site.unplace(other.site.origin),
    heading: other.site.heading - @site.heading,
  }

  spots = other.outline.map(spot => seen.place(pivots.place(spot)))
  Scenery { spots, is_filled: true, radius: 0 }
}

pub fn Trip.gap_to(self, distance: F64, other: Trip, other_distance: F64) -> F64 {
  model.gap(@true_pivots(distance), @outline, @sees(other, other_distance))
}

// Returns the smallest gap that's found with the other wagon anywhere between two distances. It
// tries evenly spaced places, and then closes in on each one that's no worse than its neighbors.
pub fn Trip.least_gap_to(self, distance: F64, other: Trip, from: F64, to: F64, steps: Int) -> F64 {
  pivots = @true_pivots(distance)
  places = List.filled_by(steps + 1, step => from + (to - from) * F64(step) / F64(steps))
  gaps = places.map(place => model.gap(pivots, @outline, @sees(other, place)))
  var least = gaps.min() else panic("there's a place")
  if to - from < 1e-4 { return least }
  for step, gap in gaps {
    (before, after) = (max(step - 1, 0), min(step + 1, steps))
    is_dip = (step == 0 or gap < gaps[before] - 1e-9) and gap <= gaps[after] + 1e-9
    if least > 0.0 and is_dip {
      least = min(least, @least_gap_to(distance, other, places[before], places[after], 6))
    }
  }

  least
}

// Returns the other trip, moved so that its track passes near this one's at these two distances.
// Most run roughly alongside, one way or the other, and some cross.
pub fn Trip.beside(
  self,
  edit rng: random.Rng,
  distance: F64,
  other: Trip,
  other_distance: F64,
) -> Trip {
  here = Route { rails: @rails, site: @site }.site_at(distance)
  there = Route { rails: other.rails, site: Site {} }.site_at(other_distance)
  skew = if rng.chance(0.7) { between(edit rng, -0.1, 0.1) } else { between(edit rng, -pi, pi) }
  meeting = Site {
    origin: here.place(Spot { x: between(edit rng, -90, 90), y: between(edit rng, -120, 120) }),
    heading: here.heading - there.heading + skew + pi * F64(rng.below(2)),
  }

  origin = meeting.place(Spot { x: -there.origin.x, y: -there.origin.y })
  Trip { ..other, site: Site { ..meeting, origin } }
}

// Returns a tick up to `last`, and often that one.
pub fn random_tick(edit rng: random.Rng, last: Int) -> Int {
  if rng.chance(0.25) { last } else { rng.below(last + 1) }
}

pub data Route { rails: List<Rail>, site: Site, is_loop: Bool = false }

// Returns the part of a track between two distances, as far as the track goes.
pub fn part_of(rails: [Rail], from: F64, to: F64) -> List<Rail> {
  var part = List<Rail>(), start = 0.0
  for rail in rails {
    (low, high) = (max(from - start, 0.0), min(to - start, rail.length))
    rate = (rail.to - rail.from) / rail.length
    if low < high {
      part.push(Rail {
        length: high - low,
        from: rail.from + rate * low,
        to: rail.from + rate * high,
      })
    }

    start += rail.length
  }

  part
}

pub fn Route.site_at(self, distance: F64) -> Site {
  origin = @site.place(model.centerline(@rails, distance))
  Site { origin, heading: @site.heading + model.total_turn(part_of(@rails, 0, distance)) }
}

// Returns the same track, written from its other end.
pub fn Route.reversed(self) -> Route {
  end = @site_at(model.total_length(@rails))
  rails = @rails.reversed().map(rail => Rail { ..rail, from: -rail.to, to: -rail.from })
  Route { ..self, rails, site: Site { ..end, heading: end.heading + pi } }
}

pub fn Route.line(self) -> Line {
  var spots: List<Spot> = [@site.origin], site = @site
  for rail in @rails {
    steps = 1 + (2.0 * rail.length).to_int_clamped()
    for step in 1..=steps {
      spots.push(site.place(model.centerline([rail], rail.length * F64(step) / F64(steps))))
    }

    site = Route { rails: [rail], site }.site_at(rail.length)
  }

  Line { spots, is_loop: @is_loop }
}
