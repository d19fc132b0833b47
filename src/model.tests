// A slow and plain model of the spec's geometry, which calls none of the program's code. It
// integrates the track's heading numerically.

pub data Spot { x: F64, y: F64 }

pub fn apart(a: Spot, b: Spot) -> F64 { (a.x - b.x).hypot(a.y - b.y) }

// A piece of track, with the curvature at each of its ends.
pub data Rail { length: F64, from: F64, to: F64 }

fn Rail.turn_at(self, along: F64) -> F64 {
  @from * along + (@to - @from) * along * along / (2.0 * @length)
}

// The nodes and weights of five-point Gauss-Legendre quadrature.
const quadrature: List<(F64, F64)> = [
  (-0.906179845938664, 0.23692688505618908),
  (-0.5384693101056831, 0.47862867049936647),
  (0.0, 0.5688888888888889),
  (0.5384693101056831, 0.47862867049936647),
  (0.906179845938664, 0.23692688505618908),
]

// The track starts at the origin and heads along the x axis. It goes on straight after its end.
pub fn centerline(rails: [Rail], distance: F64) -> Spot {
  var spot = Spot { x: 0, y: 0 }, heading = 0.0, left = distance
  for rail in rails {
    length = min(left, rail.length)
    if length <= 0.0 { break }
    steps = 2 + (8.0 * length * max(rail.from.abs(), rail.to.abs())).to_int_clamped()
    half = length / F64(steps) / 2.0
    for step in 0..steps {
      for (node, weight) in quadrature {
        angle = heading + rail.turn_at(half * (F64(2 * step + 1) + node))
        spot.x += half * weight * angle.cos()
        spot.y += half * weight * angle.sin()
      }
    }

    heading += rail.turn_at(length)
    left -= length
  }

  Spot { x: spot.x + left * heading.cos(), y: spot.y + left * heading.sin() }
}

pub data Pivots { rear: Spot, front: Spot }

pub fn total_length(rails: [Rail]) -> F64 { rails.sum(rail => rail.length) }
pub fn total_turn(rails: [Rail]) -> F64 { rails.sum(rail => rail.turn_at(rail.length)) }

// Walks one pivot forward or back until it's `spacing` from the other. It can't overshoot, since a
// step along the track adds no more than its own length to the distance between them.
fn walk(rails: [Rail], spacing: F64, other_distance: F64, way: F64) -> F64 {
  other = centerline(rails, other_distance)
  var distance = other_distance + way * spacing
  loop {
    missing = spacing - apart(other, centerline(rails, distance))
    if missing < 1e-11 { return distance }
    distance += way * missing
  }
}

pub fn front_distance(rails: [Rail], spacing: F64, rear_distance: F64) -> F64 {
  walk(rails, spacing, rear_distance, 1)
}

// Returns the rear pivot's distance when the front one is at the end of the track.
pub fn last_rear_distance(rails: [Rail], spacing: F64) -> F64 {
  walk(rails, spacing, total_length(rails), -1)
}

pub fn pivots(rails: [Rail], spacing: F64, rear_distance: F64) -> Pivots {
  Pivots {
    rear: centerline(rails, rear_distance),
    front: centerline(rails, front_distance(rails, spacing, rear_distance)),
  }
}

// Returns where a point of the wagon's outline is on the layout.
pub fn Pivots.place(self, spot: Spot) -> Spot {
  angle = (@front.y - @rear.y).atan2(@front.x - @rear.x)
  Spot {
    x: (@rear.x + @front.x) / 2.0 + spot.x * angle.cos() - spot.y * angle.sin(),
    y: (@rear.y + @front.y) / 2.0 + spot.x * angle.sin() + spot.y * angle.cos(),
  }
}

pub data Scenery { spots: List<Spot>, is_filled: Bool, radius: F64 }

fn sides(spots: [Spot], is_closed: Bool) -> List<(Spot, Spot)> {
  count = if is_closed or spots.size == 1 { spots.size } else { spots.size - 1 }
  List.filled_by(count, i => (spots[i], spots[(i + 1) % spots.size]))
}

fn distance_to_side(p: Spot, a: Spot, b: Spot) -> F64 {
  length = apart(a, b)
  ends = min(apart(p, a), apart(p, b))
  if length == 0.0 { return ends }
  along = ((p.x - a.x) * (b.x - a.x) + (p.y - a.y) * (b.y - a.y)) / length
  across = ((p.y - a.y) * (b.x - a.x) - (p.x - a.x) * (b.y - a.y)) / length
  if 0.0 <= along <= length { across.abs() } else { ends }
}

// Solves for where the two lines meet.
fn sides_meet(a: Spot, b: Spot, c: Spot, d: Spot) -> Bool {
  determinant = (b.x - a.x) * (d.y - c.y) - (b.y - a.y) * (d.x - c.x)
  first = ((c.x - a.x) * (d.y - c.y) - (c.y - a.y) * (d.x - c.x)) / determinant
  second = ((c.x - a.x) * (b.y - a.y) - (c.y - a.y) * (b.x - a.x)) / determinant
  0.0 <= first <= 1.0 and 0.0 <= second <= 1.0
}

// Adds up the angles of the sides as they're seen from the point.
fn is_inside(p: Spot, polygon: [Spot]) -> Bool {
  total = sides(polygon, true).sum(((a, b)) => {
    cross = (a.x - p.x) * (b.y - p.y) - (a.y - p.y) * (b.x - p.x)
    cross.atan2((a.x - p.x) * (b.x - p.x) + (a.y - p.y) * (b.y - p.y))
  })

  total.abs() > 3.0
}

// This ignores the radius, so it's the distance to a post's center or a wall's line.
pub fn Scenery.distance_to(self, spot: Spot) -> F64 {
  if @is_filled and is_inside(spot, @spots) { return 0.0 }
  sides(@spots, @is_filled).map(((a, b)) => distance_to_side(spot, a, b)).min()
    else panic("there's a side")
}

// Returns the gap at one position, which is 0 in a collision.
pub fn gap(pivots: Pivots, outline: [Spot], scenery: Scenery) -> F64 {
  body = outline.map(spot => pivots.place(spot))
  if is_inside(scenery.spots[0], body) { return 0.0 }
  if scenery.is_filled and is_inside(body[0], scenery.spots) { return 0.0 }
  var nearest = F64.infinity()
  for (a, b) in sides(body, true) {
    for (c, d) in sides(scenery.spots, scenery.is_filled) {
      if sides_meet(a, b, c, d) { return 0.0 }
      nearest = min(nearest, min(distance_to_side(a, c, d), distance_to_side(b, c, d)))
      nearest = min(nearest, min(distance_to_side(c, a, b), distance_to_side(d, a, b)))
    }
  }

  max(nearest - scenery.radius, 0.0)
}

// Returns true if one of 21 points along some side is more than half a millimeter into the polygon.
fn reaches_into(lines: [(Spot, Spot)], polygon: [Spot]) -> Bool {
  lines.any(((a, b)) => any step in 0..=20 {
    part = F64(step) / 20.0
    spot = Spot { x: a.x + (b.x - a.x) * part, y: a.y + (b.y - a.y) * part }
    is_inside(spot, polygon)
      and sides(polygon, true).all(((c, d)) => distance_to_side(spot, c, d) > 0.5)
  })
}

// Returns true if the wagon and the scenery plainly overlap, and don't just touch.
pub fn overlaps_deeply(pivots: Pivots, outline: [Spot], scenery: Scenery) -> Bool {
  body = outline.map(spot => pivots.place(spot))
  reaches_into(sides(scenery.spots, scenery.is_filled), body)
    or (scenery.is_filled and reaches_into(sides(body, true), scenery.spots))
}

// A track's centerline on the layout, as spots that are at most half a millimeter apart.
pub data Line { spots: List<Spot>, is_loop: Bool }

// The functions below take a track's spots from one of its ends inward. Spots only approximate the
// track, so a `doubt` of 1 settles a close call as yes, and -1 as no.
fn leads_onto(inward: [Spot], line: Line, doubt: F64) -> Bool {
  (end, next) = (inward[0], inward[1])
  heading = (end.y - next.y).atan2(end.x - next.x)
  beyond = Spot { x: end.x + 5.0 * heading.cos(), y: end.y + 5.0 * heading.sin() }
  sides(line.spots, false).any(((a, b)) => {
    distance_to_side(beyond, a, b) <= 2.0 + 0.05 * doubt
      and ((b.y - a.y).atan2(b.x - a.x) - heading).cos().abs()
        >= (10.0 + 0.5 * doubt).to_radians().cos()
  })
}

// If there's no `other` line, this compares the end with the rest of its own.
fn overlaps(inward: [Spot], other: read Line?, spacing: F64, doubt: F64) -> Bool {
  count = inward.find_where(spot => apart(spot, inward[0]) >= spacing - doubt)
    else panic("the wagon fits on the track")
  others = if other is some(line) {
    sides(line.spots, false)
  } else {
    sides(inward[count + 9..], false)
  }

  inward[..count].all(spot => others.any(((a, b)) => {
    (a.x - spot.x).abs() < 1.0 and distance_to_side(spot, a, b) <= 0.01 + 0.001 * doubt
  }))
}

// Returns true if some end leads onto track, and overlaps no track that it leads onto. For
// each line, `spacings` has those of the wagons that may use it.
pub fn has_unswept_joint(lines: [Line], spacings: fn(Int) -> List<F64>, doubt: F64) -> Bool {
  for own, line in lines {
    if line.is_loop { continue }
    spacing = spacings(own).max() else continue
    for inward in [line.spots, line.spots.reversed()] {
      is_joint = lines.any(other => leads_onto(inward, other, doubt))
      is_swept = any index, other in lines {
        leads_onto(inward, other, -doubt)
          and overlaps(inward, if index == own { none } else { other }, spacing, -doubt)
      }

      if is_joint and not is_swept { return true }
    }
  }

  false
}

// Returns true if a wagon with this spacing has such a joint, on a layout of just the lines that it
// may use.
pub fn strands_wagon(
  lines: [Line],
  spacings: fn(Int) -> List<F64>,
  spacing: F64,
  doubt: F64,
) -> Bool {
  usable = List.filled_by(lines.size, index => index).filter(index => spacings(index).has(spacing))
  has_unswept_joint(usable.map(index => lines[index]), _ => [spacing], doubt)
}

// Returns true if two sides that aren't neighbors share a point. This is exact for whole numbers.
pub fn meets_itself(written: [Spot]) -> Bool {
  corners = sides(written, true).filter(((a, b)) => a != b).map(((a, _)) => a)
  all = sides(corners, true)
  any i, (a, b) in all {
    any j, (c, d) in all {
      i + 1 < j < i + all.size - 1
        and (sides_meet(a, b, c, d)
          or is_on(a, c, d)
          or is_on(b, c, d)
          or is_on(c, a, b)
          or is_on(d, a, b))
    }
  }
}

fn is_on(p: Spot, a: Spot, b: Spot) -> Bool {
  (a.x - p.x) * (b.y - p.y) == (a.y - p.y) * (b.x - p.x)
    and (a.x - p.x) * (b.x - p.x) + (a.y - p.y) * (b.y - p.y) <= 0.0
}
