// Tells whether a wagon is the same when it's turned round, and so needs only one run on a track.
import ./plane { Shape }

// Half a turn takes every edge of the outline onto one of its edges.
pub spec fn is_symmetric(outline: Shape) -> Bool {
  opaque
  every i in 0..outline.points.size {
    any j in 0..outline.points.size { are_opposite_edges(outline, i, j) }
  }
}

spec fn are_opposite_edges(outline: Shape, i: Int, j: Int) -> Bool {
  require 0 <= i < outline.points.size, 0 <= j < outline.points.size

  outline.points[i] == -outline.points[j]
    and outline.points[outline.corner_after(i)] == -outline.points[outline.corner_after(j)]
}

// Returns true if half a turn takes each corner to the one that's halfway round the outline.
pub fn is_same_reversed(outline: Shape) -> Bool {
  claim if result { is_symmetric(outline) } by {
    half = outline.points.size / 2

    // An edge's opposite is halfway round the outline, either ahead of it or behind it.
    prove every i in 0..half { are_opposite_edges(outline, i, i + half) }
    prove every i in half..2 * half { are_opposite_edges(outline, i, i - half) }
  }

  count = outline.points.size
  count % 2 == 0 and every i in 0..count / 2 { outline.points[i] == -outline.points[i + count / 2] }
}
