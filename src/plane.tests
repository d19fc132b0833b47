import random

fn segment(x1: F64, y1: F64, x2: F64, y2: F64) -> Segment {
  Segment { from: point(x1, y1), to: point(x2, y2) }
}

fn polygon(corners: [(F64, F64)]) -> Shape {
  Shape { points: corners.map(((x, y)) => point(x, y)), is_filled: true }
}

test "the distance to a segment is to its side or to an end" {
  expect segment(0, 0, 10, 0).distance_to(point(4, 3)) == 3.0
  expect segment(0, 0, 10, 0).distance_to(point(13, 4)) == 5.0
  expect segment(1, 1, 1, 1).distance_to(point(4, 5)) == 5.0
}

test "segments on one line don't cross" {
  expect segment(0, 0, 0.1, 0.3).separation(segment(0.2, 0.6, 0.7, 2.1), 1e-12) > 0.3
}

test "a crossing only counts if it's deeper than the margin" {
  expect segment(0, 0, 10, 0).crosses(segment(5, -0.11, 5, 3), 0.1)
  expect not segment(0, 0, 10, 0).crosses(segment(5, -0.09, 5, 3), 0.1)
}

// The ends are on a small grid, so that they often touch or line up.
test "separation matches the nearest of many points" (ends: [u8; 8]) {
  grid = ends.map(n => F64(n % 5))
  a = segment(grid[0], grid[1], grid[2], grid[3])
  b = segment(grid[4], grid[5], grid[6], grid[7])
  var nearest = F64.infinity()
  for i in 0..=600 {
    nearest = min(nearest, b.distance_to(a.from + (a.to - a.from) * (F64(i) / 600.0)))
  }

  expect nearest - 0.005 <= a.separation(b, 1e-12) <= nearest + 1e-12
}

test "a notch is outside a polygon, and the middle of a star is inside" {
  notched = polygon([(0, 0), (6, 0), (6, 4), (3, 1), (0, 4)])
  expect notched.encloses(point(1, 1)) and notched.encloses(point(5, 1))
  expect not notched.encloses(point(3, 2)) and not notched.encloses(point(-1, 1))
  expect not Shape { ..notched, is_filled: false }.encloses(point(1, 1))
  expect polygon([(0, 10), (6, -8), (-10, 3), (10, 3), (-6, -8)]).encloses(point(0, 0))
}

test "a shape's box takes in its corners and its radius" {
  wall = Shape { points: [point(5, -1), point(-2, 3), point(0, 7)], is_filled: false, radius: 0.5 }
  expect wall.box() == BoundingBox { low: point(-2.5, -1.5), high: point(5.5, 7.5) }
  expect wall.edge(0).box().union(wall.edge(1).box()).size() == point(7, 8)
}

test "turning back undoes turning" {
  expect turned(point(2, 1), point(0, 1)) == point(-1, 2)
  expect turned_back(point(-1, 2), point(0, 1)) == point(2, 1)
}

test "the nearest point is a corner, a point on an edge, or in the overlap" {
  diamond = polygon([(0, -2), (2, 0), (0, 2), (-2, 0)])
  expect diamond.point_nearest(polygon([(3, -5), (9, 0), (3, 5)])) == point(2, 0)
  expect polygon([(3, -5), (9, 0), (3, 5)]).point_nearest(diamond) == point(3, 0)
  expect diamond.point_nearest(polygon([(0, 1), (9, 3), (9, 4)])) == point(0, 1)
  expect Shape { points: [point(-5, 1), point(5, 1)], is_filled: false }.point_nearest(diamond).y
    == 1.0
}

expect coordinates(point(-1e-9, 2.26), 1) == "0.0,2.3"

// The corners are on a small grid, so that they often repeat or line up, or the polygon is a line.
test "a polygon's slices cover just what it does, and it's convex if no edge has corners on both sides" (
  seed: u32,
) {
  var rng = random.new(seed)
  for _ in 0..40 {
    points = List.filled_by(rng.between(3, 7), _ => point(F64(rng.below(4)), F64(rng.below(4))))
    if meeting_edges(points) is not none { continue }
    polygon = Shape { points, is_filled: true }
    slices = polygon.slices()
    for corner in points {
      expect slices.any(slice => any i in 0..slice.edge_count() {
        slice.edge(i).distance_to(corner) < 1e-12
      })
    }

    for _ in 0..20 {
      p = point(3.0 * rng.float(), 3.0 * rng.float())
      expect slices.count(slice => slice.encloses(p)) == if polygon.encloses(p) { 1 } else { 0 }
    }

    expect polygon.is_convex() == every i in 0..points.size {
      points.all(p => polygon.edge(i).side_of(p) >= 0.0)
        or points.all(p => polygon.edge(i).side_of(p) <= 0.0)
    }
  }
}
