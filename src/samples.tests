// Random scenes in the model's terms, and the same scenes in the program's.
import math { tau }
import random
import ./interval { exactly }
import ./model { Rail, Scenery, Spot }
import ./plane { Point, Shape, point }
import ./run { Run, Wagon }
import ./track { Piece, Place, Position, Track }

pub fn between(edit rng: random.Rng, low: F64, high: F64) -> F64 {
  low + (high - low) * rng.float()
}

fn random_curvature(edit rng: random.Rng) -> F64 {
  if rng.chance(0.25) { return 0.0 }
  (if rng.chance(0.5) { 1.0 } else { -1.0 }) / between(edit rng, 110, 600)
}

// Returns at least 240 mm of straights, arcs and transitions. The curvature jumps at most joints.
pub fn random_rails(edit rng: random.Rng) -> List<Rail> {
  var rails = List<Rail>()
  while rails.sum(rail => rail.length) < 240.0 or rails.size < 3 {
    from = random_curvature(edit rng)
    to = if rng.chance(0.5) { from } else { random_curvature(edit rng) }
    rails.push(Rail { length: between(edit rng, 5, 300), from, to })
  }

  rails
}

pub fn track_of(rails: [Rail]) -> Track {
  origin = Place { position: Position { x: exactly(0), y: exactly(0) }, heading: exactly(0) }
  pieces = rails.map(rail => Piece {
    length: exactly(rail.length),
    start_curvature: exactly(rail.from),
    end_curvature: exactly(rail.to),
  })

  Track.new("main", origin, pieces)
}

pub fn point_of(spot: Spot) -> Point { point(spot.x, spot.y) }

pub fn rectangle(length: F64, width: F64) -> List<Spot> {
  corners: List<(F64, F64)> = [(-0.5, -0.5), (0.5, -0.5), (0.5, 0.5), (-0.5, 0.5)]
  corners.map(((x, y)) => Spot { x: x * length, y: y * width })
}

pub fn run_of(rails: [Rail], spacing: F64, outline: [Spot]) -> Run {
  shape = Shape { points: outline.map(point_of), is_filled: true }
  Run.new(track_of(rails), Wagon { name: "van", spacing: exactly(spacing), outline: shape }, false)
}

pub fn shape_of(scenery: Scenery) -> Shape {
  Shape {
    points: scenery.spots.map(point_of),
    is_filled: scenery.is_filled,
    radius: scenery.radius,
  }
}

pub fn post(x: F64, y: F64, radius: F64 = 0.0) -> Scenery {
  Scenery { spots: [Spot { x, y }], is_filled: false, radius }
}

// Returns corners around a center, which seldom make a convex polygon.
fn random_spots(edit rng: random.Rng, count: Int, center: Spot, size: Spot) -> List<Spot> {
  List.filled_by(count, index => {
    angle = tau * (F64(index) + rng.float()) / F64(count)
    scale = between(edit rng, 0.3, 1)
    Spot { x: center.x + scale * size.x * angle.cos(), y: center.y + scale * size.y * angle.sin() }
  })
}

pub data Scene { rails: List<Rail>, spacing: F64, outline: List<Spot>, scenery: Scenery }

// Returns a wagon, and a post, a wall or a polygon that's near its track or on it.
pub fn random_scene(edit rng: random.Rng) -> Scene {
  rails = random_rails(edit rng)
  spacing = between(edit rng, 10, 150)
  outline = if rng.chance(0.5) {
    rectangle(spacing * between(edit rng, 0.8, 1.8), between(edit rng, 5, 40))
  } else {
    random_spots(edit rng, rng.between(3, 7), Spot { x: 0, y: 0 }, Spot { x: spacing, y: 25 })
  }

  near = model.centerline(rails, between(edit rng, 0, rails.sum(rail => rail.length)))
  center = Spot { x: near.x + between(edit rng, -70, 70), y: near.y + between(edit rng, -70, 70) }
  size = if rng.chance(0.2) { between(edit rng, 40, 400) } else { between(edit rng, 0.01, 40) }
  count = if rng.chance(0.1) { rng.between(9, 30) } else { rng.between(1, 6) }
  spots = random_spots(edit rng, count, center, Spot { x: size, y: size })
  is_filled = count >= 3 and rng.chance(0.5)
  radius = if is_filled or rng.chance(0.5) { 0.0 } else { between(edit rng, 0, 4) }
  Scene { rails, spacing, outline, scenery: Scenery { spots, is_filled, radius } }
}

pub fn Scene.run(self) -> Run { run_of(@rails, @spacing, @outline) }

// Returns the model's gap. The run's last tick isn't at an exact distance, so it can't be used.
pub fn Scene.true_gap(self, tick: F64) -> F64 {
  model.gap(model.pivots(@rails, @spacing, tick / 1000.0), @outline, @scenery)
}
