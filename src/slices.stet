// Tells two wagons that only touch from two that overlap, where an outline isn't convex and so its
// box can't. None of this is used to call a stretch clear.
part of gap

// A convex part of a wagon, and its corners as they're seen from the other wagon.
type Slice { shape: Shape, box: BoundingBox, patches: List<Patch> }

fn Pair.slices(self) -> List<Slice> {
  @seen.run.body.slices()
    .map(shape => Slice { shape, box: shape.box(), patches: shape.points.map(p => @patch(p)) })
}

// Returns false if no slice of one wagon ever reaches more than `depth` into a slice of the other.
fn Pair.slices_may_hit(self, depth: F64) -> Bool {
  // Convex wagons can only slide along each other at the side of a box, which was already tried.
  if @seen.run.body.is_convex() and @viewer.run.body.is_convex() { return true }

  (ours, theirs) = (@slices(), @swapped().slices())
  ours.any(a => theirs.any(b => not a.keeps_out_of(b, depth) and not b.keeps_out_of(a, depth)))
}

// Looks for a side of the other slice, or of its box, that no corner gets more than `depth` past.
fn Slice.keeps_out_of(self, other: Slice, depth: F64) -> Bool {
  beyond(@patches, other.box) >= -depth or any index in 0..other.shape.edge_count() {
    edge = other.shape.edge(index)
    (edge.from - edge.to).perpendicular().normalize() is some(outward) and @patches.all(patch => {
      other.shape.points.all(p => patch.least_along(outward) - p.dot(outward) >= -depth)
    })
  }
}

fn Patch.least_along(self, axis: Point) -> F64 {
  @center.dot(axis) - @own.dot(axis).abs() - @viewed.dot(axis).abs() - @drift
}
