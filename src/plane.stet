// Points and segments, in plain floats. Lengths are in millimeters.
import vectors { Vec2 }

pub type Point = Vec2<F64>

pub fn point(x: F64, y: F64) -> Point { Point { x, y } }

pub fn distance(a: Point, b: Point) -> F64 { (a - b).length() }

pub spec fn is_in_square(p: Point, half_side: F64) -> Bool {
  p.x.abs() <= half_side and p.y.abs() <= half_side
}

// The claims about errors cover points up to 100 km from the origin each way.
pub spec fn is_in_range(p: Point) -> Bool { is_in_square(p, 1e8) }

pub spec fn Shape.is_in_range(self) -> Bool {
  0.0 <= @radius <= 1e8 and every corner in @points { is_in_range(corner) }
}

pub fn coordinates(p: Point, places: Int) -> Text { "{fixed(p.x, places)},{fixed(p.y, places)}" }

// Rounding first avoids "-0.0".
pub fn fixed(x: F64, places: Int) -> Text { x.round_to(places).to_fixed(places) }

// These turn a point about the origin, by the angle of a unit vector and by its opposite.
pub fn turned(p: Point, direction: Point) -> Point {
  point(p.x * direction.x - p.y * direction.y, p.x * direction.y + p.y * direction.x)
}

pub fn turned_back(p: Point, direction: Point) -> Point {
  point(p.dot(direction), direction.cross(p))
}

// The two ends may be the same point.
pub data Segment { from: Point, to: Point }

pub fn Segment.nearest_to(self, p: Point) -> Point {
  along = @to - @from
  progress = (p - @from).dot(along)
  if progress <= 0.0 { return @from }
  if progress >= along.length_squared() { return @to }
  @from + along * (progress / along.length_squared())
}

// Returns how far along the segment its nearest point is, from 0 to 1.
pub fn Segment.part_nearest(self, p: Point) -> F64 {
  along = @to - @from
  progress = (p - @from).dot(along)
  if progress <= 0.0 { 0.0 } else { min(progress / along.length_squared(), 1.0) }
}

pub fn Segment.distance_to(self, p: Point) -> F64 { distance(p, @nearest_to(p)) }

// Positive if the point is to the left, in proportion to its distance from the segment's line.
pub fn Segment.side_of(self, p: Point) -> F64 { (@to - @from).cross(p - @from) }

// Returns true if each segment has its ends on opposite sides of the other's line, by more than
// `margin`. Segments that cross by less have an end that's within `margin` of the other segment.
pub fn Segment.crosses(self, other: Segment, margin: F64) -> Bool {
  @separates(other, margin) and other.separates(self, margin)
}

fn Segment.separates(self, other: Segment, margin: F64) -> Bool {
  first = @side_of(other.from)
  second = @side_of(other.to)
  (first < 0.0) != (second < 0.0) and min(first.abs(), second.abs()) > margin * distance(@from, @to)
}

// Returns the distance between two segments, which may be too high by `margin` if they just cross.
pub fn Segment.separation(self, other: Segment, margin: F64) -> F64 {
  if @crosses(other, margin) { return 0.0 }
  min(
    min(@distance_to(other.from), @distance_to(other.to)),
    min(other.distance_to(@from), other.distance_to(@to)),
  )
}

pub type Points = List<Point> where it.size > 0

// A filled polygon, or else a line through the points, which may be a single one. Everything within
// `radius` of that belongs to the shape too.
pub data Shape { points: Points, is_filled: Bool, radius: F64 = 0.0 }

pub fn Shape.edge_count(self) -> Int {
  if @is_filled { @points.size } else { max(@points.size - 1, 1) }
}

pub fn Shape.corner_after(self, index: Int) -> Int {
  if index + 1 == @points.size { 0 } else { index + 1 }
}

pub fn Shape.edge(self, index: Int) -> Segment {
  Segment { from: @points[index], to: @points[@corner_after(index)] }
}

spec fn Shape.has_edge(self, from: Point, to: Point) -> Bool {
  any index in 0..@edge_count() { identical(@edge(index), Segment { from, to }) }
}

// A claim about "every edge" leaves out no side of a shape, and counts a post as one edge.
pub proof fn no_edge_is_missing(shape: Shape) {
  spec last = shape.points.size - 1
  claim every i in 0..last { shape.has_edge(shape.points[i], shape.points[i + 1]) }
  claim if shape.is_filled or last == 0 { shape.has_edge(shape.points[last], shape.points[0]) }
}

// A rectangle whose sides run along the axes.
pub data BoundingBox { low: Point, high: Point }

pub fn BoundingBox.size(self) -> Point { @high - @low }
pub fn BoundingBox.middle(self) -> Point { (@low + @high) * 0.5 }

pub fn BoundingBox.union(self, other: BoundingBox) -> BoundingBox {
  BoundingBox { low: @low.min(other.low), high: @high.max(other.high) }
}

pub fn Segment.box(self) -> BoundingBox {
  BoundingBox { low: @from.min(@to), high: @from.max(@to) }
}

pub fn Shape.box(self) -> BoundingBox {
  var low = @points[0], high = @points[0]
  for p in @points { (low, high) = (low.min(p), high.max(p)) }
  BoundingBox { low: low - point(@radius, @radius), high: high + point(@radius, @radius) }
}

// Returns true if the polygon winds around the point, so one that crosses itself has no holes by
// accident. Rounding can only change the answer for a point that's on an edge, or very nearly.
pub fn Shape.encloses(self, p: Point) -> Bool {
  if not @is_filled { return false }
  var windings = 0
  for index in 0..@edge_count() {
    edge = @edge(index)
    if edge.from.y <= p.y < edge.to.y and edge.side_of(p) > 0.0 { windings += 1 }
    if edge.to.y <= p.y < edge.from.y and edge.side_of(p) < 0.0 { windings -= 1 }
  }

  windings != 0
}

pub fn Shape.is_convex(self) -> Bool {
  plain = Shape { ..self, points: without_repeats(@points, 0.0) }
  turns = List.filled_by(plain.edge_count(), index => {
    plain.edge(index).side_of(plain.edge(plain.corner_after(index)).to)
  })

  turns.all(turn => turn >= 0.0) or turns.all(turn => turn <= 0.0)
}

// Cuts a polygon along the y direction at each corner. That leaves trapezoids, whose corners go
// counterclockwise.
pub fn Shape.slices(self) -> List<Shape> {
  var cuts = @points.map(p => p.x)
  cuts.sort_by(x => x)
  cuts.dedup()
  if cuts.size == 1 { return [self] }  // It's a line, with no length to cut.

  var slices = List<Shape>()
  for next in 1..cuts.size {
    (left, right) = (cuts[next - 1], cuts[next])
    var sides = List<Segment>()
    for index in 0..@edge_count() {
      edge = @edge(index)
      if min(edge.from.x, edge.to.x) <= left and right <= max(edge.from.x, edge.to.x) {
        sides.push(Segment { from: edge.point_at_x(left), to: edge.point_at_x(right) })
      }
    }

    // Going up, the sides lead into the polygon and out of it by turns.
    sides.sort_by(side => side.from.y + side.to.y)
    for index in 0..sides.size by 2 {
      (lower, upper) = (sides[index], sides[index + 1])
      slices.push(Shape { points: [lower.from, lower.to, upper.to, upper.from], is_filled: true })
    }
  }

  slices
}

fn Segment.point_at_x(self, x: F64) -> Point {
  point(x, @from.y + (@to.y - @from.y) * ((x - @from.x) / (@to.x - @from.x)))
}

// Returns two edges of a polygon that cross or touch, and aren't neighbors. Floats can't hold most
// decimals, so points count as the same if they're within rounding error.
pub fn meeting_edges(corners: Points) -> (Segment, Segment)? {
  written = Shape { points: corners, is_filled: true }
  margin = 32.0 * F64.epsilon() * written.reach_from(point(0.0, 0.0))
  polygon = Shape { ..written, points: without_repeats(corners, margin) }

  // Two edges can only meet if their shadows do, so sorting saves trying most pairs.
  var shadows = List.filled_by(polygon.edge_count(), index => polygon.shadow(index))
  shadows.sort_by(shadow => shadow.low)
  for at, first in shadows {
    for second in shadows[at + 1..] {
      if second.low > first.high + margin { break }
      (i, j) = (min(first.edge, second.edge), max(first.edge, second.edge))
      if polygon.corner_after(i) == j or polygon.corner_after(j) == i { continue }
      if polygon.edge(i).separation(polygon.edge(j), margin / 2.0) <= margin {
        return (polygon.edge(i), polygon.edge(j))
      }
    }
  }

  none
}

// The part of a line that an edge projects onto. The line is slanted, since a long side with many
// corners often runs along an axis, and all of its edges would have one shadow on the other axis.
type Shadow { edge: Int, low: F64, high: F64 }

fn Shape.shadow(self, index: Int) -> Shadow {
  (edge, slant) = (@edge(index), point(0.83, 0.557))
  (from, to) = (edge.from.dot(slant), edge.to.dot(slant))
  Shadow { edge: index, low: min(from, to), high: max(from, to) }
}

// Leaves out each corner that repeats the one before it, and a last one that repeats the first.
fn without_repeats(corners: Points, margin: F64) -> Points {
  var kept: List<Point> = [corners[0]]
  for corner in corners {
    if distance(corner, kept[kept.size - 1]) > margin { kept.push(corner) }
  }

  if kept.size > 1 and distance(kept[0], kept[kept.size - 1]) <= margin { _ = kept.pop() }
  kept
}

// Returns how far the shape's farthest corner is from a point.
pub fn Shape.reach_from(self, p: Point) -> F64 {
  claim if @is_in_range() and is_in_range(p) {
    0.0 <= result <= 3.1e8 and every corner in @points { is_in_square(corner - p, result + 1e-5) }
  }

  var farthest = 0.0
  for index, corner in @points {
    invariant if @is_in_range() and is_in_range(p) {
      0.0 <= farthest <= 9e16
        and every done in @points[..index] { (done - p).length_squared() <= farthest }
    }

    proof offset_is_in_reach(corner, p, farthest)
    farthest = max(farthest, (corner - p).length_squared())
  }

  prove every corner in @points {
    if @is_in_range() and is_in_range(p) { is_in_square(corner - p, farthest.sqrt() + 1e-5) }
  } by {
    offset_is_in_reach(corner, p, farthest)
  }

  farthest.sqrt()
}

proof fn offset_is_in_reach(corner: Point, p: Point, square: F64) {
  claim if is_in_range(corner) and is_in_range(p) { 0.0 <= (corner - p).length_squared() <= 9e16 }
  claim if is_in_range(corner)
      and is_in_range(p)
      and (corner - p).length_squared() <= square <= 9e16 {
    is_in_square(corner - p, square.sqrt() + 1e-5)
  }
}

// Returns a point of this shape that's in the other one, or else is nearest to it. It ignores
// their radii, so for a post it's the center.
pub fn Shape.point_nearest(self, other: Shape) -> Point {
  if @points.first_where(p => other.encloses(p)) is some(p) { return p }
  if other.points.first_where(p => @encloses(p)) is some(p) { return p }
  var best = @points[0], least = F64.infinity()
  for index in 0..@edge_count() {
    edge = @edge(index)
    for other_index in 0..other.edge_count() {
      other_edge = other.edge(other_index)
      if edge.crosses(other_edge, 1e-9) { return edge.crossing(other_edge) }
      for p in [
        edge.from,
        edge.to,
        edge.nearest_to(other_edge.from),
        edge.nearest_to(other_edge.to),
      ] {
        apart = other_edge.distance_to(p)
        if apart < least { (best, least) = (p, apart) }
      }
    }
  }

  best
}

fn Segment.crossing(self, other: Segment) -> Point {
  start = other.side_of(@from)
  @from + (@to - @from) * (start / (start - other.side_of(@to)))
}
