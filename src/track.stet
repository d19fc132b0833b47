// A track's centerline, whose points are worked out with a bound on their error.
import math { tau }
import ./interval { Interval, exactly }
import ./plane { Point, point }

// The curvature changes steadily from one end to the other, which covers straights and arcs too.
// It's one over the radius, and is positive for a curve to the left.
pub data Piece { length: Interval, start_curvature: Interval, end_curvature: Interval }

pub fn Piece.sharpest(self) -> F64 {
  max(@start_curvature.magnitude(), @end_curvature.magnitude())
}

// A box that contains a point.
pub data Position { x: Interval, y: Interval }

pub fn Position.middle(self) -> Point { point(@x.middle(), @y.middle()) }

// Returns a bound on the distance from `middle` to any point in the box.
pub fn Position.error(self) -> F64 { exactly(@x.radius()).plus(exactly(@y.radius())).high }

// The heading is in radians, counterclockwise from the x axis.
pub data Place { position: Position, heading: Interval }

// Shows a place as it's written in a layout file.
pub Place is Shown {
  fn text(self) -> Text {
    degrees = @heading.middle().to_degrees().round_to(3).floor_mod(360.0)
    "{plane.coordinates(@position.middle(), 3)} heading {plane.fixed(degrees, 3)}"
  }
}

// A part of a piece, which turns so little that a power series converges quickly on it.
type Cell {
  distance: Interval,  // from the start of the track to the start of the cell
  length: Interval,
  start: Place,
  curvature: Interval,  // at the start
  curvature_rate: Interval,
}

const max_cell_turn = 0.25

fn Cell.curvature_at(self, offset: Interval) -> Interval {
  @curvature.plus(@curvature_rate.times(offset))
}

fn Cell.heading_at(self, offset: Interval) -> Interval {
  @start.heading.plus(@curvature_at(offset.times(exactly(0.5))).times(offset))
}

fn Cell.position_at(self, offset: Interval) -> Position {
  mean = mean_direction(@curvature.times(offset), @curvature_rate.times(offset.squared()))
  cos = @start.heading.cos()
  sin = @start.heading.sin()
  Position {
    x: @start.position.x.plus(mean.x.times(cos).minus(mean.y.times(sin)).times(offset)),
    y: @start.position.y.plus(mean.x.times(sin).plus(mean.y.times(cos)).times(offset)),
  }
}

// Integrates exp(i (p v + q v² / 2)) for v from 0 to 1, term by term. The integrand's coefficients
// follow a[n] = i (p a[n - 1] + q a[n - 2]) / n. So from n = 2 on, each is at most half the larger
// of the two before it, and all that are left out add up to at most twice the larger of the last
// two. It stops once that's below `tolerance`.
fn mean_direction(p: Interval, q: Interval, tolerance: F64 = 1e-15) -> Position {
  require p.magnitude() + q.magnitude() <= 1.0

  zero = exactly(0.0)
  var earlier = Position { x: zero, y: zero }, last = Position { x: exactly(1.0), y: zero }
  var sum = copy last, n = 0.0
  loop {
    n += 1.0
    next = Position {
      x: p.times(last.y).plus(q.times(earlier.y)).over(exactly(n)).negated(),
      y: p.times(last.x).plus(q.times(earlier.x)).over(exactly(n)),
    }

    sum.x = sum.x.plus(next.x.over(exactly(n + 1.0)))
    sum.y = sum.y.plus(next.y.over(exactly(n + 1.0)))
    earlier = last
    last = next
    rest = 2.0 * max(earlier.size_bound(), last.size_bound())
    if rest < tolerance {
      return Position { x: sum.x.widened(rest), y: sum.y.widened(rest) }
    }
  }
}

fn Position.size_bound(self) -> F64 { 2.0 * max(@x.magnitude(), @y.magnitude()) }

// Each piece starts where the last one ended and in the same direction, so there are no kinks.
pub type Track {
  pub readonly name: Text,
  pub readonly length: Interval,
  pub readonly end: Place,
  pub readonly is_loop: Bool,
  pub readonly sharpest: F64,  // a bound on the size of the curvature
  cells: List<Cell>,
}

// The track goes on straight after its end, since the search for a pivot may look there.
const run_out = Piece {
  length: exactly(1e12),
  start_curvature: exactly(0.0),
  end_curvature: exactly(0.0),
}

pub fn Track.new(name: Str, start: Place, pieces: [Piece]) -> Track {
  var builder = Builder { distance: exactly(0.0), place: start }
  for piece in pieces { builder.lay(piece) }
  length = builder.distance
  end = builder.place
  is_loop = joins(end, start)

  // A wagon that straddles a loop's last joint has its front pivot on a second lap.
  if is_loop {
    for piece in pieces { builder.lay(piece) }
  }

  builder.lay(run_out)
  Track { name, length, end, is_loop, sharpest: builder.sharpest, cells: take builder.cells }
}

// Decimal lengths seldom close a loop exactly, so it may miss by this many millimeters and degrees.
pub const joint_tolerance = 0.01
pub const joint_angle_tolerance = 0.001

fn joins(end: Place, start: Place) -> Bool {
  turns = (end.heading.middle() - start.heading.middle()) / tau
  plane.distance(end.position.middle(), start.position.middle()) <= joint_tolerance
    and 360.0 * (turns - turns.round()).abs() <= joint_angle_tolerance
}

type Builder { cells: List<Cell> = [], distance: Interval, place: Place, sharpest: F64 = 0.0 }

fn Builder.lay(edit self, piece: Piece) {
  whole = Cell {
    distance: @distance,
    length: piece.length,
    start: @place,
    curvature: piece.start_curvature,
    curvature_rate: piece.end_curvature.minus(piece.start_curvature).over(piece.length),
  }

  turn = piece.sharpest() * piece.length.high
  count = 1 + ((turn / max_cell_turn).floor().to_int() else panic("a piece's turn is limited"))
  length = piece.length.over(exactly(F64(count)))

  // A cell's heading comes from the piece's start, so that errors only add up from piece to piece.
  for index in 0..count {
    offset = length.times(exactly(F64(index)))
    cell = Cell {
      distance: whole.distance.plus(offset),
      length,
      start: Place { position: @place.position, heading: whole.heading_at(offset) },
      curvature: whole.curvature_at(offset),
      curvature_rate: whole.curvature_rate,
    }

    @cells.push(cell)
    @place.position = cell.position_at(length)
  }

  @place.heading = whole.heading_at(piece.length)
  @distance = @distance.plus(piece.length)
  @sharpest = max(@sharpest, piece.sharpest())
}

// Returns a place that contains the centerline's point and heading at each of these distances.
pub fn Track.place_at(self, distance: Interval) -> Place {
  cell = @cells[@cell_at(distance.middle())]
  offset = exactly((distance.middle() - cell.distance.middle()).clamp(0.0, cell.length.low))

  // The wanted point may be a little way along the track from this one, even in another cell.
  miss = distance.minus(cell.distance).minus(offset).magnitude()
  position = cell.position_at(offset)
  Place {
    position: Position { x: position.x.widened(miss), y: position.y.widened(miss) },
    heading: cell.heading_at(offset).widened(exactly(miss).times(exactly(@sharpest)).high),
  }
}

// Returns the last cell that surely starts at or before this distance, or else the first cell.
fn Track.cell_at(self, distance: F64) -> Int {
  max(@cells.partition_point(cell => cell.distance.high <= distance) - 1, 0)
}

// Returns a bound on the size of the curvature between two distances.
pub fn Track.sharpest_between(self, from: F64, to: F64) -> F64 {
  var sharpest = 0.0
  for cell in @cells[@cell_at(from)..] {
    if cell.distance.low > to { break }
    sharpest =
      max(sharpest, max(cell.curvature.magnitude(), cell.curvature_at(cell.length).magnitude()))
  }

  sharpest
}
