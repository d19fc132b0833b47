// Random scenes in the model's terms, and the same scenes in the program's.
import random
import ./interval { exactly }
import ./model { Rail, Spot }
import ./plane { Point, Shape, point }
import ./run { Run, Wagon }
import ./track { Piece, Place, Position, Track }

pub fn between(edit rng: random.Rng, low: F64, high: F64) -> F64 {
  low + (high - low) * rng.float()
}

fn random_curvature(edit rng: random.Rng) -> F64 {
  if rng.chance(0.25) { return 0.0 }
  (if rng.chance(0.5) { 1.0 } else { -1.0 }) / between(edit rng, 110, 600)
}

// Returns at least 240 mm of straights, arcs and transitions. The curvature jumps at most joints.
pub fn random_rails(edit rng: random.Rng) -> List<Rail> {
  var rails = List<Rail>()
  while rails.sum(rail => rail.length) < 240.0 or rails.size < 3 {
    from = random_curvature(edit rng)
    to = if rng.chance(0.5) { from } else { random_curvature(edit rng) }
    rails.push(Rail { length: between(edit rng, 5, 300), from, to })
  }

  rails
}

pub fn track_of(rails: [Rail]) -> Track {
  origin = Place { position: Position { x: exactly(0), y: exactly(0) }, heading: exactly(0) }
  pieces = rails.map(rail => Piece {
    length: exactly(rail.length),
    start_curvature: exactly(rail.from),
    end_curvature: exactly(rail.to),
  })

  Track.new("main", origin, pieces)
}

pub fn point_of(spot: Spot) -> Point { point(spot.x, spot.y) }

pub fn rectangle(length: F64, width: F64) -> List<Spot> {
  corners: List<(F64, F64)> = [(-0.5, -0.5), (0.5, -0.5), (0.5, 0.5), (-0.5, 0.5)]
  corners.map(((x, y)) => Spot { x: x * length, y: y * width })
}

pub fn run_of(rails: [Rail], spacing: F64, outline: [Spot]) -> Run {
  shape = Shape { points: outline.map(point_of), is_filled: true }
  Run.new(track_of(rails), Wagon { name: "van", spacing: exactly(spacing), outline: shape }, false)
}
