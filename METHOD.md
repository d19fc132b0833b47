# Why the bounds hold

This argument is made by hand. src/kinematics.stet proves the steps from its equations to its bounds,
and src/rounding.stet the step from a pose's errors to a corner's. The last section says where those stop.

Let P(s) be the centerline at distance s. The rear pivot is at A = P(s), and the front one is at
B = P(t), the first point ahead that's L from A. K bounds the curvature under the wagon during a
stretch, on however many pieces. Primes are derivatives by s.

## The front pivot has one place (src/run.stet)
Follow a point along the track from a pivot. Let r be its straight distance from the pivot, and β the
angle between that chord and the track at the point. Then d(r sin β)/dr is r times the curvature, up
to sign, so |sin β| ≤ K r / 2. And r grows at the rate cos β, which is positive for the first π / K of
track.

So if L < 2 / K, there's one front pivot, at most π L / 2 along the track. At both pivots the wagon
is at an angle of at most γ to the track, where sin γ = K L / 2. A guess whose chord is wrong by e
is within e / cos γ of the true place, which is how Newton's answer is checked.

## How fast the wagon moves (src/run.stet)
Let φ be the wagon's direction, and α and β the track's angles to it at A and B. Differentiating
B − A = L (cos φ, sin φ) twice, and taking the parts along and across the wagon, gives

    t' cos β = cos α              so |t'|  ≤ v = 1 / cos γ
    L φ' = t' sin β − sin α       so |φ'|  ≤ ω = (v + 1) K / 2
    t'' cos β = t'² κ(t) sin β − κ(s) sin α − L φ'²
                                  so |t''| ≤ a = v (L ω² + (v² + 1) K sin γ)
    L φ'' = t'' sin β + t'² κ(t) cos β − κ(s) cos α
                                  so |φ''| ≤ b = (a sin γ + (v + 1) K) / L

A point of the wagon that's d from A accelerates by at most K + d (b + ω²). Seen from the wagon, a
point of the scenery that's d from A accelerates by at most K + 2 ω + d (b + ω²). Curvature may jump
at a joint, but velocities don't. So over a stretch of length h, a point stays within h² / 8 times
its acceleration of moving steadily between its two sampled positions. The code calls that its drift.

## The gap all along a stretch (src/gap.stet)
Two shapes that are apart are nearest at a corner of one and an edge of the other. For each such
pair, in the frame where the edge is still:

- The corner is never nearer than the distance from its chord to the edge, less its drift.
- It's never farther than the larger of its two sampled distances, plus its drift.

The least of each over all pairs bounds the gap. Shapes can only begin or cease to overlap when a
corner touches an edge. So if every lower bound is positive, the first pose says whether they overlap
throughout. Otherwise the lower bound is 0, and the stretch isn't clear. A collision is proved by a
corner that stays inside the other shape, by two edges that stay crossed, or by an upper bound that's
within a post's radius or half a wall's thickness.

Where corners lie on edges, shapes can overlap with none of those. So each edge is also cut where the
other shape's corners touch it, and a part whose middle stays inside that shape proves a collision. A
point of an edge is a weighted mean of its ends, so it drifts no more than the larger of their drifts.

## Numerical error
The track and the poses are computed in interval arithmetic, starting from intervals around the
decimals in the files. Transitions use a power series with a bound on its remainder. Distances are
then computed in plain floats. Their error E is the pose's error at the farthest corner, plus 128
roundings at the scene's size. Each bound allows 4 E: one for the distance, one for a crossing that's
too slight to detect, and two so that the tests for overlap are clear of their own error.

## Subdivision (src/sweep.stet)
The whole run starts as one stretch. A stretch is halved if it may hide a collision. It's also halved
if it's uncertain and its bounds are over 0.0005 mm apart, or if it may be more than 0.0005 mm nearer
than the smallest gap so far. Halving stops at a length of 0.001 mm, or at `--limit` stretches.

## Two moving wagons (src/wagon_gap.stet, src/slices.stet)
Let each wagon be anywhere on a stretch of its own. A corner of the first is within its drift of a point
on its chord. The second sees that point as a weighted mean of the chord's two ends, which stand still on
the layout, and so drift as scenery does. So as the second sees it, the corner is within the sum of both
drifts of the bilinear mean of its four sampled places a, b, c and d. That mean is within
|a − b − c + d| / 4 of a parallelogram, which the code calls a patch. On straights all three terms are 0.

The lower bound is the least distance from a patch to an edge, less those terms, taken both ways round.
As with scenery, it only counts if it's positive and the wagons start apart. Two cruder bounds also hold,
and the best is used: every patch may be to one side of a box around the other wagon, or circles around
the two stretches may be apart.

Wagons that touch have a lower bound of 0, however finely they're divided, so the search for a collision
needs another reason to stop. They at most touch if every patch stays to one side of the box. A lookout
can slide along a side that's inside the box, so unless both outlines are convex, each is also cut across
at its corners into trapezoids. The wagons at most touch if each pair of those stays apart along the
normal of one of their sides, or of a track. On straights that's exact, since those are all the sides of
the convex shape that one sweeps around the other. None of this is used to call a stretch clear.

If both wagons cover their stretches in the same time, a corner follows a diagonal of its patch. That's
a chord with a drift, so the upper bound and the proofs of a collision are those for scenery. E is twice
the sum of both wagons' errors, since one pose places a corner and the other turns it.

## A passing (src/passing_sweep.stet, src/other_track.stet)
Each stretch of a run has rivals, which begin as the whole of every run on the other track. A rival is
set aside once its lower bound can't change the stretch's verdict, or undercut the smallest gap so far by
0.002 mm. The rest are halved along with the stretch. A bound holds for any part of what it was found
for, so the least over the rivals and over all that were set aside covers the whole of the other track.

An upper bound needs only one wagon that comes that near, for each position. A search proposes one at
each end of the stretch, and it's moved in step along the rest. A poor proposal only costs more halving.

## Joints (src/joint.stet)
Over a distance h along a track, a point moves by at most h and its heading by at most K h. So a section
is ruled out if its middle misses the target by more than half its length allows, and otherwise it's
halved. That finds a track that an end leads onto, however briefly it passes.

To show an overlap, one point moves steadily along each track. Each stays within K h² / 8 of moving
steadily along its chord, and the distance between two points that do so is greatest at the start or
the finish. A step is halved until that bound is within reach, so no bulge can hide between samples.

## How far the proofs go
The compiler proves the arithmetic and the bookkeeping that are listed here, but not the calculus or the
geometry above. It doesn't prove that the command never crashes.

A *run* is one wagon, facing one way, along one track. It's divided into *stretches*, and each of those
gets a lower and an upper bound on its gap. A corner's *drift* is how far it may stray from a straight
path during a stretch.

**Movement.** Given the equations of motion, a wagon turns no faster than is allowed for, and the drift
covers every corner's acceleration, to within 1e-17 mm. That goes for an obstacle's corners too, as the
wagon sees them. It's proved for distances up to 100 km, and for pivots that span up to 0.999999 of a
curve's diameter.
- By hand, and tested: the equations, the limit on a wagon's angle to the track, and the step from an
  acceleration to a drift.
- Only tested: finding the sharpest curve under the wagon.

**Numerical error.** If the rear pivot and the wagon's direction are within their stated errors, then
each coordinate of every corner is within the error that's allowed for. That's proved up to 100 km from
the origin, for errors of up to a hundredth of the pivots' spacing, and 0.01 in direction. For numbers up
to 1e20, an interval's sum, difference, product, widening and radius cover the exact answer, and so does
a quotient by at least 1e-20.
- By hand, and tested: that four times that error is enough for a distance, and the remainder of a
  transition's series.
- Only tested: the stated errors themselves, and the rest of the interval arithmetic. The library's sine
  and cosine are trusted to be as accurate as it says.

**A stretch past scenery.** A lower bound above zero counts every corner against every edge of the other
shape. It allows for the drift, four times the numerical error, and a post's or a wall's thickness.
- Only tested: the distance between two segments, finding that shapes overlap, and the upper bound.

**Any run.** Its stretches cover it with no hole, and their number is within the limit. It's clear exactly
when every stretch's lower bound keeps the gap and is above zero. A stretch is called too close or a
collision exactly when its bounds show that, and merging neighbors changes no verdict. The smallest gap's
range starts no higher than any lower bound.

Past scenery, more is proved. Each stretch's bounds were worked out for its own two ends, and the smallest
gap's range ends at the least upper bound. Short of the limit, a stretch is only left uncertain if it's
0.001 mm long or its bounds have all but met.
- Only tested, for any run: telling whether a track is a loop, finding where a run ends, placing the wagon,
  and how narrow the smallest gap's range is.

**The whole layout.** Every wagon is run past every obstacle, with its own pivots and outline, on every
track that it isn't kept off. It's also run facing the other way, unless its outline is exactly the same
when it's turned round. There are no runs of anything else. A run depends on its wagon and its track
alone, so a `keep` changes nothing that another run finds about scenery. There's no verdict if a `keep`
has an unknown name, or if the layout or one side of a passing has no run. An obstacle's verdict is the
worst of its runs', and the result is the worst of the obstacles' and the passings'.
- Only tested: reading the files and the command line, handing on your `--limit`, and which layouts are
  refused, such as for a shape that crosses itself. It's proved that a mistake in a file, once it's found,
  stops the command.

**Passings.** None is left out, and a passing's verdict is the worst of its runs'. A stretch's lower bound
takes in every position of every wagon that its run is paired with on the other track.
- By hand, and tested: the bounds between two moving wagons, and their numerical error. So is telling
  wagons that only touch from those that overlap.
- Only tested: **that a passing is checked against your required gap, with the right wagons on the right
  parts of track.** So are which passings are refused, a range's upper end and width, the limit on
  positions and comparisons, and that the scenery's report stays the same.

**Joints.** There's no verdict unless both ends of every open track that a wagon may use were tried
against every track, with the longest pivot spacing among those wagons, and each was found to lead onto
none or to overlap one that it leads onto. The same goes for each wagon on its own, with its own spacing
and just the tracks that it may use.
- By hand, and tested: finding whether an end leads onto a track, and whether it overlaps it.
- Not checked at all: the missed cases under [Where tracks meet](README.md#where-tracks-meet).

**The report.** Each obstacle and each passing has a row with its own verdict, and so does each part of a
run that isn't clear. A check of a layout only gives a verdict's exit code after it has printed that whole
report, and that code is 0 only for clear.

A row also shows its own smallest gap, or its part's two ends. It's proved that the row is made from those
values, and that rounding a gap of up to 1,000 km only widens its range.
- Only tested: the numbers as they're printed, including counting a passing's positions from the track's
  start. So are the tables' layout and wording, each run's heading, each track's line, the closest wagons
  with their tracks and position, each "near" and "at" point, and the drawing.

**Your files.** The command changes no file except by saving under a name that ends in `.svg`. It's proved
that it only saves under a name that has passed its check for that ending.
- Only tested: that check itself, refusing a link that leads to any other name, and never saving over an
  input.

**The tests.** They use known answers, and a separate model on random scenes. Those have loops, reversed
wagons, origins up to 990 m away, pivots that span up to 0.999 of a curve's diameter, and each run's
last position. Scenes in round numbers put corners exactly on edges. One test writes random scenes in
the files' format, and checks the report against the model, including the parts that it doesn't list.
Others make the errors in a track or a pose large enough to see, and measure the wagon's acceleration in
the hardest bends. One swings a wagon through a reverse curve, where a corner uses over nine tenths of
its patch's drift. Random polygons are refused exactly when a model in whole numbers crosses or touches
itself. Random turnouts, near loops and helices are refused when the model says so, and only then, with
wagons kept off tracks too. Random passings are checked against the model too, from a corner's bounds up
to the printed report. Random stepped wagons that exactly touch must settle short of the limit, and
collide just where a model in whole numbers does.
