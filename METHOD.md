# Why the bounds hold

This argument is made by hand. src/kinematics.stet proves the steps from its equations to its bounds,
and src/rounding.stet the step from a pose's errors to a corner's. README.md says where those stop.

Let P(s) be the centerline at distance s. The rear pivot is at A = P(s), and the front one is at
B = P(t), the first point ahead that's L from A. K bounds the curvature under the wagon during a
stretch, on however many pieces. Primes are derivatives by s.

## The front pivot has one place (src/run.stet)
Follow a point along the track from a pivot. Let r be its straight distance from the pivot, and β the
angle between that chord and the track at the point. Then d(r sin β)/dr is r times the curvature, up
to sign, so |sin β| ≤ K r / 2. And r grows at the rate cos β, which is positive for the first π / K of
track.

So if L < 2 / K, there's one front pivot, at most π L / 2 along the track. At both pivots the wagon
is at an angle of at most γ to the track, where sin γ = K L / 2. A guess whose chord is wrong by e
is within e / cos γ of the true place, which is how Newton's answer is checked.

## How fast the wagon moves (src/run.stet)
Let φ be the wagon's direction, and α and β the track's angles to it at A and B. Differentiating
B − A = L (cos φ, sin φ) twice, and taking the parts along and across the wagon, gives

    t' cos β = cos α              so |t'|  ≤ v = 1 / cos γ
    L φ' = t' sin β − sin α       so |φ'|  ≤ ω = (v + 1) K / 2
    t'' cos β = t'² κ(t) sin β − κ(s) sin α − L φ'²
                                  so |t''| ≤ a = v (L ω² + (v² + 1) K sin γ)
    L φ'' = t'' sin β + t'² κ(t) cos β − κ(s) cos α
                                  so |φ''| ≤ b = (a sin γ + (v + 1) K) / L

A point of the wagon that's d from A accelerates by at most K + d (b + ω²). Seen from the wagon, a
point of the scenery that's d from A accelerates by at most K + 2 ω + d (b + ω²). Curvature may jump
at a joint, but velocities don't. So over a stretch of length h, a point stays within h² / 8 times
its acceleration of moving steadily between its two sampled positions. The code calls that its drift.

## The gap all along a stretch (src/gap.stet)
Two shapes that are apart are nearest at a corner of one and an edge of the other. For each such
pair, in the frame where the edge is still:

- The corner is never nearer than the distance from its chord to the edge, less its drift.
- It's never farther than the larger of its two sampled distances, plus its drift.

The least of each over all pairs bounds the gap. Shapes can only begin or cease to overlap when a
corner touches an edge. So if every lower bound is positive, the first pose says whether they overlap
throughout. Otherwise the lower bound is 0, and the stretch isn't clear. A collision is proved by a
corner that stays inside the other shape, by two edges that stay crossed, or by an upper bound that's
within a post's radius or half a wall's thickness.

Where corners lie on edges, shapes can overlap with none of those. So each edge is also cut where the
other shape's corners touch it, and a part whose middle stays inside that shape proves a collision. A
point of an edge is a weighted mean of its ends, so it drifts no more than the larger of their drifts.

## Numerical error
The track and the poses are computed in interval arithmetic, starting from intervals around the
decimals in the files. Transitions use a power series with a bound on its remainder. Distances are
then computed in plain floats. Their error E is the pose's error at the farthest corner, plus 128
roundings at the scene's size. Each bound allows 4 E: one for the distance, one for a crossing that's
too slight to detect, and two so that the tests for overlap are clear of their own error.

## Subdivision (src/sweep.stet)
The whole run starts as one stretch. A stretch is halved if it may hide a collision. It's also halved
if it's uncertain and its bounds are over 0.0005 mm apart, or if it may be more than 0.0005 mm nearer
than the smallest gap so far. Halving stops at a length of 0.001 mm, or at `--limit` stretches.

## Two moving wagons (src/wagon_gap.stet, src/slices.stet)
Let each wagon be anywhere on a stretch of its own. A corner of the first is within its drift of a point
on its chord. The second sees that point as a weighted mean of the chord's two ends, which stand still on
the layout, and so drift as scenery does. So as the second sees it, the corner is within the sum of both
drifts of the bilinear mean of its four sampled places a, b, c and d. That mean is within
|a − b − c + d| / 4 of a parallelogram, which the code calls a patch. On straights all three terms are 0.

The lower bound is the least distance from a patch to an edge, less those terms, taken both ways round.
As with scenery, it only counts if it's positive and the wagons start apart. Two cruder bounds also hold,
and the best is used: every patch may be to one side of a box around the other wagon, or circles around
the two stretches may be apart.

Wagons that touch have a lower bound of 0, however finely they're divided, so the search for a collision
needs another reason to stop. They at most touch if every patch stays to one side of the box. A lookout
can slide along a side that's inside the box, so unless both outlines are convex, each is also cut across
at its corners into trapezoids. The wagons at most touch if each pair of those stays apart along the
normal of one of their sides, or of a track. On straights that's exact, since those are all the sides of
the convex shape that one sweeps around the other. None of this is used to call a stretch clear.

If both wagons cover their stretches in the same time, a corner follows a diagonal of its patch. That's
a chord with a drift, so the upper bound and the proofs of a collision are those for scenery. E is twice
the sum of both wagons' errors, since one pose places a corner and the other turns it.

## A passing (src/passing_sweep.stet, src/other_track.stet)
Each stretch of a run has rivals, which begin as the whole of every run on the other track. A rival is
set aside once its lower bound can't change the stretch's verdict, or undercut the smallest gap so far by
0.002 mm. The rest are halved along with the stretch. A bound holds for any part of what it was found
for, so the least over the rivals and over all that were set aside covers the whole of the other track.

An upper bound needs only one wagon that comes that near, for each position. A search proposes one at
each end of the stretch, and it's moved in step along the rest. A poor proposal only costs more halving.

## Joints (src/joint.stet)
Over a distance h along a track, a point moves by at most h and its heading by at most K h. So a section
is ruled out if its middle misses the target by more than half its length allows, and otherwise it's
halved. That finds a track that an end leads onto, however briefly it passes.

To show an overlap, one point moves steadily along each track. Each stays within K h² / 8 of moving
steadily along its chord, and the distance between two points that do so is greatest at the start or
the finish. A step is halved until that bound is within reach, so no bulge can hide between samples.
