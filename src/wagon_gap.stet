// Bounds the gap between two wagons, each of which is on a leg of its own run. Each one's corners
// are followed past the other's edges, as they're seen from that wagon. METHOD.md has the argument.
part of gap

// A wagon that's anywhere from one pose to a later one, or to the same one.
pub data Leg { run: read Run, start: Pose, end: Pose }

pub data Approach {
  low: F64,       // No two positions on the legs have a smaller gap.
  slack: F64,     // what `low` allows for numerical error
  blur: F64,      // what it allows for curved movement, which shorter legs would reduce
  may_hit: Bool,  // The wagons may overlap, and not just touch.
}

// Less blur than this, in millimeters, isn't worth reducing. Wagons that touch exactly would
// otherwise be searched at every tick near a curve.
pub const finest_blur = 0.0001

// Takes the best of three lower bounds. Those by boxes and by circles hold in any case, but the one
// by edges only holds if the wagons start apart, since one could be wholly inside the other.
pub fn approach(a: Leg, b: Leg) -> Approach {
  pair = Pair.new(a, b)
  (ours, theirs) = (pair.view(), pair.swapped().view())
  slack = pair.slack()
  blur = max(ours.blur(slack), theirs.blur(slack))
  apart = max(gap_by_boxes(ours, theirs), gap_by_circles(a, b) - slack)
  nearest = gap_by_edges(ours, theirs)
  if apart > 0.0 or (nearest > 0.0 and not pair.starts_overlapped()) {
    return Approach { low: max(apart, nearest), slack, blur, may_hit: false }
  }

  Approach { low: 0.0, slack, blur, may_hit: pair.may_overlap(apart, blur) }
}

// If this is negative, it bounds how deeply the wagons overlap.
fn gap_by_boxes(ours: View, theirs: View) -> F64 {
  max(beyond(ours.patches, ours.box), beyond(theirs.patches, theirs.box))
}

fn gap_by_circles(a: Leg, b: Leg) -> F64 {
  plane.distance(a.center(), b.center()) - a.radius() - b.radius()
}

// No corner of either wagon comes nearer than this to an edge of the other.
fn gap_by_edges(ours: View, theirs: View) -> F64 {
  ceiling = min(ours.likely_gap(), theirs.likely_gap())
  theirs.nearest(ours.nearest(ceiling))
}

// Returns false if wagons whose lower bound is 0 can at most touch. `apart` is the better of the
// bounds by boxes and by circles.
fn Pair.may_overlap(self, apart: F64, blur: F64) -> Bool {
  // Wagons that only touch can seem to overlap by twice a drift, since a patch may reach that far
  // past the true corner, and the bound then takes the drift off again. A drift is the slack plus
  // the blur. The slack is doubled once more as a margin for rounding, and only the finest blur is
  // let off, since shorter legs would remove the rest.
  touching = 4.0 * @slack() + 2.0 * min(blur, finest_blur)

  // Slices take longer than boxes, and can't show a touch while there's still blur.
  apart < -touching and (blur > finest_blur or @slices_may_hit(touching))
}

// Bounds the gap from above, while both wagons move steadily from one end of their legs to the
// other. If they're opposed, the second goes from its end to its start.
pub fn gap_in_step(a: Leg, b: Leg, is_opposed: Bool) -> F64 {
  pair = Pair.new(a, b)
  (ours, theirs) = (pair.view(), pair.swapped().view())
  body_trails = ours.patches.map(patch => patch.diagonal(false, is_opposed))
  other_trails = theirs.patches.map(patch => patch.diagonal(is_opposed, false))
  var high = F64.infinity()
  for trail in body_trails { high = min(high, trail.farthest(b.run.body)) }
  for trail in other_trails { high = min(high, trail.farthest(a.run.body)) }

  // The tests for overlap are slow, and can only show one that's deeper than the slack. The bound
  // by boxes takes the slack off too, so they can't succeed unless it's below twice that.
  if gap_by_boxes(ours, theirs) > -2.0 * pair.slack() { return high }

  shapes = MovingShapes {
    body: a.run.body,
    other: b.run.body,
    body_trails,
    other_trails,
    error: pair.error,
  }

  if shapes.always_overlaps() or shapes.has_edge_inside() { 0.0 } else { high }
}

// The whole wagon stays in this circle. On a long leg, that says more than a drift does.
fn Leg.center(self) -> Point { (@start.rear + @end.rear) * 0.5 }

fn Leg.radius(self) -> F64 {
  (@end.rear_distance.high - @start.rear_distance.low) / 2.0
    + @run.body.reach_from(plane.point(0.0, 0.0))
}

// The first wagon, as it's seen from the second.
type Pair { seen: Leg, viewer: Leg, seen_motion: Motion, viewer_motion: Motion, error: F64 }

fn Pair.new(seen: Leg, viewer: Leg) -> Pair {
  size = plane.distance(seen.center(), viewer.center())
    + (seen.radius() + seen.run.spacing.high)
    + (viewer.radius() + viewer.run.spacing.high)

  // A corner is placed by one pose, and then its error is turned by the other.
  error = 2.0 * max(pose_error(seen.start, size), pose_error(seen.end, size))
    + 2.0 * max(pose_error(viewer.start, size), pose_error(viewer.end, size))

  seen_motion = seen.run.motion(seen.start, seen.end)
  viewer_motion = viewer.run.motion(viewer.start, viewer.end)
  Pair { seen, viewer, seen_motion, viewer_motion, error }
}

// What each bound allows for numerical error. METHOD.md says why it's four times the error.
fn Pair.slack(self) -> F64 { 4.0 * @error }

fn Pair.swapped(self) -> Pair {
  Pair {
    seen: @viewer,
    viewer: @seen,
    seen_motion: @viewer_motion,
    viewer_motion: @seen_motion,
    error: @error,
  }
}

// A corner is always within `drift` of center + u * own + v * viewed, where u and v go steadily
// from -1 to 1 along its own wagon's leg and the viewer's.
type Patch { center: Point, own: Point, viewed: Point, drift: F64 }

fn Pair.patches(self) -> List<Patch> { @seen.run.body.points.map(p => @patch(p)) }

fn Pair.patch(self, p: Point) -> Patch {
  (first, last) = (@seen.start.to_layout(p), @seen.end.to_layout(p))
  (a, b) = (@viewer.start.to_wagon(first), @viewer.start.to_wagon(last))
  (c, d) = (@viewer.end.to_wagon(first), @viewer.end.to_wagon(last))
  reach = max(plane.distance(first, @viewer.start.rear), plane.distance(last, @viewer.start.rear))
  twist = (d - c - (b - a)).length() / 4.0
  Patch {
    center: (a + b + c + d) * 0.25,
    own: (b - a + (d - c)) * 0.25,
    viewed: (c - a + (d - b)) * 0.25,
    drift: @seen_motion.body_drift(p.length() + @error)
      + @viewer_motion.scenery_drift(reach + @error)
      + twist
      + @slack(),
  }
}

// Returns the corner's trail if both wagons cover their legs in the same time.
fn Patch.diagonal(self, is_backward: Bool, is_viewer_backward: Bool) -> Trail {
  half =
    (if is_backward { -@own } else { @own }) + (if is_viewer_backward { -@viewed } else { @viewed })

  Trail { chord: Segment { from: @center - half, to: @center + half }, drift: @drift }
}

// The corner never comes nearer to the edge than this.
fn Patch.nearest_to_edge(self, edge: Segment) -> F64 {
  (long, short) = (@own + @viewed, @own - @viewed)
  corners = [@center - long, @center + short, @center + long, @center - short]
  var way = edge.from - @center
  for index, corner in corners {
    side = Segment { from: corner, to: corners[(index + 1) % 4] }
    way = shorter(way, edge.nearest_to(corner) - corner)
    way = shorter(way, edge.from - side.nearest_to(edge.from))
    way = shorter(way, edge.to - side.nearest_to(edge.to))
  }

  // Any direction gives a true bound. Rounding can tilt a short one, so the normals are tried too.
  var apart = 0.0
  for axis in [
    way,
    (edge.to - edge.from).perpendicular(),
    @own.perpendicular(),
    @viewed.perpendicular(),
  ] {
    if axis.length_squared() < 1e-100 { continue }
    (from, to) = ((edge.from - @center).dot(axis), (edge.to - @center).dot(axis))
    width = @own.dot(axis).abs() + @viewed.dot(axis).abs()
    apart = max(apart, (((from + to).abs() - (from - to).abs()) / 2.0 - width) / axis.length())
  }

  apart - @drift
}

fn shorter(a: Point, b: Point) -> Point {
  if b.length_squared() < a.length_squared() { b } else { a }
}

// Returns how far the corner stays outside the box, along x or along y.
fn Patch.outside(self, box: BoundingBox) -> F64 {
  reach = @own.abs() + @viewed.abs() + box.size() * 0.5
  apart = (@center - box.middle()).abs() - reach
  max(apart.x, apart.y) - @drift
}

// One wagon's corners as they're seen from the other, and that other wagon's own body and box.
type View { patches: List<Patch>, body: read Shape, box: BoundingBox }

fn Pair.view(self) -> View {
  View { patches: @patches(), body: @viewer.run.body, box: @viewer.run.body.box() }
}

// Returns the most that any corner's drift allows for curved movement.
fn View.blur(self, slack: F64) -> F64 {
  var blur = 0.0
  for patch in @patches { blur = max(blur, patch.drift - slack) }
  blur
}

// Measures just the corner that looks nearest, so that most others can be ruled out by a box.
fn View.likely_gap(self) -> F64 {
  patch = @patches.min_by(patch => patch.outside(@box)) else panic("a wagon has corners")
  var way = @body.points[0] - patch.center
  for index in 0..@body.edge_count() {
    way = shorter(way, @body.edge(index).nearest_to(patch.center) - patch.center)
  }

  way.length() - patch.drift
}

// No corner comes nearer to the body's edges than this, which is at most `ceiling`.
fn View.nearest(self, ceiling: F64) -> F64 {
  var nearest = ceiling
  for patch in @patches {
    if patch.outside(@box) >= nearest { continue }
    for index in 0..@body.edge_count() {
      edge = @body.edge(index)
      if patch.outside(edge.box()) >= nearest { continue }
      nearest = min(nearest, patch.nearest_to_edge(edge))
    }
  }

  nearest
}

// Returns how far all of the corners stay to one side of the box, or beyond one of its ends. If
// that's negative, it bounds how deeply the wagons overlap.
fn beyond(patches: [Patch], box: BoundingBox) -> F64 {
  var above = plane.point(F64.infinity(), F64.infinity()), below = above
  for patch in patches {
    reach = patch.own.abs() + patch.viewed.abs() + plane.point(patch.drift, patch.drift)
    above = above.min(patch.center - reach - box.high)
    below = below.min(box.low - (patch.center + reach))
  }

  max(max(above.x, above.y), max(below.x, below.y))
}

// This is only right if no corner is within the slack of an edge.
fn Pair.starts_overlapped(self) -> Bool {
  fixed = @viewer.run.body
  points = @seen.run.body.points.map(p => @viewer.start.to_wagon(@seen.start.to_layout(p)))
  placed = Shape { points, is_filled: true }
  fixed.encloses(placed.points[0])
    or placed.encloses(fixed.points[0])
    or any i in 0..placed.edge_count() {
      any j in 0..fixed.edge_count() { placed.edge(i).crosses(fixed.edge(j), @error) }
    }
}
