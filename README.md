# clearance

Sweeps model railroad wagons along track, seen from above, and either finds where they hit the scenery
or proves that they keep a required gap over the whole run, between sampled positions too. It does the
same for wagons that pass each other on neighboring tracks.

    stet build
    tmp/main examples/track.txt examples/wagons.txt examples/scenery.txt --svg tmp/plan.svg

`--svg` draws the swept area, and the wagon that comes closest to each obstacle. The name after it must
end in `.svg`, in capitals or not, or the command is refused. The command prints:

    Required gap: 3 mm
    Track main: 4341.593 mm, a loop
    Track siding: 836.332 mm, open, ends at 755.193,273.783 heading 0.000

    Obstacle    Verdict      Smallest gap  Wagon  Track   Position  Near
    platform    too close  0.593 to 0.594  coach  main    4157.506  50.0,-21.0
    goods-shed  clear      6.318 to 6.319  coach  siding   160.976  160.0,136.0
    tunnel      clear      5.074 to 5.076  coach  main    3523.303  -517.8,247.1
    signal      collision               0  coach  main     564.590  700.0,24.0
    mast        too close  0.712 to 0.713  coach  main    1423.192  1158.0,452.0

    ...

    signal, passed by coach on main: smallest gap 0
      uncertain  524.094  to  524.098  near 700.0,24.0
      too close  524.098  to  564.590  near 700.0,24.0
      collision  564.590  to  679.265  near 700.0,24.0
      too close  679.265  to  699.222  near 700.0,24.0
      uncertain  699.222  to  699.224  near 700.0,24.0

    ...

    Result: COLLISION (obstacles: 1 collision, 2 too close, 2 clear)

## Reading the report
The true smallest gap is between the two numbers shown. A position is the distance from the track's
start to the wagon's nearer pivot, and "near" is the point of the obstacle that's nearest there,
taking a post's center and a wall's center line. Each part of a run that isn't listed is clear.

| Verdict | At every position in that part of the run | Exit code |
|-|-|-|
| clear | the wagon keeps the gap, and doesn't touch | 0 |
| collision | it touches or overlaps the obstacle | 1 |
| too close | it's nearer than the gap, and may touch if the smallest gap's range starts at 0 | 1 |
| uncertain | none of those could be shown | 3 |

The worst verdict decides the exit code, and an error exits with 2. A sliver is always uncertain where
the gap passes through the required size, and a gap within about 0.0005 mm of that size may be too. So
is whatever is unsettled once a run is in 200,000 stretches, which `--limit N` changes.

## The files
Divide these among files as you like. Lengths are in millimeters. Angles are in degrees, and a heading
is counterclockwise from the x axis, with y up. A line break counts as a space, `#` starts a comment,
and names and points have no spaces in them.

    gap 3

    track main from 0,0 heading 0
      straight 600
      transition straight to left 450 length 150   # each end is straight, left R or right R
      arc left 450 angle 90                        # a curved piece has a length or an angle

    wagon coach pivots 190 body 280 34             # a rectangle's length and width
    wagon plow pivots 70 outline -50,-16 50,-16 75,0 50,16 -50,16

    post signal 700,60 diameter 1.5                # the diameter may be 0
    wall tunnel thickness 4 0,40 300,40 500,60     # a line, whose thickness is optional
    area platform 50,-21 400,-21 400,-80 50,-80    # a solid polygon

A wagon's outline has its origin midway between the pivots, which are on its x axis. Every wagon is
run on every track that it isn't kept off, facing both ways. List an outline's or an area's corners in
order around it. It's refused if two edges that aren't neighbors cross or touch, ignoring a corner that
repeats the one before it and a last one that repeats the first. A wall may cross itself.

A track that ends where it starts, heading the same way, is a loop, and is swept over that joint too.
One that misses by over 0.01 mm is open, and has two ends like any other. Write `loop` after a loop's
last piece to have it refused if it doesn't close, however far it misses.

## Keeping a wagon off a track
    keep WAGON off TRACK

That wagon isn't run on that track, facing either way. It isn't checked against scenery there, doesn't
stand there in a passing, isn't in that track's swept area, and needn't fit its curves or its length.
A statement names one wagon and one track. Write as many as you like, in any file, before or after what
they name. An unknown name is refused.

This coach would hit the crane, but it never goes into the spur:

    gap 3
    wagon coach pivots 210 body 303 36
    wagon van pivots 60 body 115 35
    track main from 0,0 heading 0 straight 1500
    track spur from 300,0 heading 0 straight 300 arc left 250 angle 90 straight 300
    keep coach off spur
    post crane 753,97 diameter 4

The track's line says so, and the row shows what the van has to spare:

    Track spur: 992.699 mm, open, ends at 850.000,550.000 heading 90.000; not for coach

    Obstacle  Verdict      Smallest gap  Wagon  Track  Position  Near
    crane     clear    12.318 to 12.319  van    spur    466.121  753.0,97.0

You may keep every wagon off a track, but a passing that names that track is then refused. So is a layout
in which no wagon may use any track.

## Wagons that pass each other
    passing NAME TRACK [from A] [to B] and TRACK [from A] [to B]

This checks every wagon on the first track against every wagon on the second, its own kind included.
Each faces either way and stands anywhere, and they need the same gap as scenery does. `from` and `to`
keep both pivots between those distances along the track. A track may pass itself if the two parts share
at most one distance. The statement goes in any file, and a layout that has one needs no scenery.

A part that covers a whole loop is the same as the loop's name alone, so wagons stand over its joint too.
That's when `from` is 0 or left out, and `to` is left out or within 0.001 mm of the loop's length. Any
other part of a loop stops at the joint, and leaves out a wagon that has a pivot on each side of it.

Two coaches can't pass on this double track:

    gap 3
    wagon coach pivots 210 body 303 36
    track inner from 371,0 heading 90 arc left 371 angle 360
    track outer from 421,0 heading 90 arc left 421 angle 360
    passing double inner and outer

The row names the two wagons that come closest, and `--svg` draws them there:

    Passing  Verdict    Smallest gap  Wagon  Track  Wagon  Track
    double   collision             0  coach  inner  coach  outer

Tracks that join or cross get no exemption, so a passing also finds where a wagon may stand in a siding:

    track main from 0,0 heading 0 straight 2000
    track siding from 300,0 heading 0
      straight 300 arc left 900 angle 14 arc right 900 angle 14 straight 700
    passing parked main and siding

A position's verdict is the worst that any wagon on the other track can do to one that stands there, and
"at" is the track's point at the line's first position. The same coach is clear from 593.508 on, so
`passing parked main and siding from 594` is clear:

    parked, coach on siding passing main: smallest gap 0
      collision    0.000  to  578.973  at 300.0,0.0
      too close  578.973  to  593.499  at 875.5,39.1
      uncertain  593.499  to  593.508  at 889.8,41.6

A passing's gaps are found to 0.002 mm and rounded outward to hundredths, and one that's within 0.002 mm
of the required size may be uncertain.

`--limit N` is counted for each run of each passing, which is one wagon facing one way on one part.
Dividing stops once that run is in N stretches. It also stops once it has used, on average for each run
on the other track, N positions of that wagon or 50 N comparisons with it. Two 20 m loops with five
wagons take 3 to 8 s on four cores.

## Where tracks meet
A wagon is never run from one track onto another. So tracks that join have to overlap, far enough for
the wagon to stand on both, and a layout is refused if they don't:

- Either end of an open track *leads onto* a track, its own included, if the point 5 mm straight out
  beyond that end is within 2 mm of that track's centerline, where it runs within 10 degrees of the same
  direction or the opposite one.
- Such an end has to overlap a track that it leads onto, and any one will do. It must stay within
  0.01 mm of that track, or of another part of itself as a helix does, from the end back to the first
  point that's the longest pivot spacing away in a straight line. That's the longest among the wagons
  that may use the end's own track.
- An end that passes is then tried for each of those wagons. If it leads onto any track that the wagon
  may use, it has to overlap one of those, by that wagon's own pivot spacing. The refusal names the wagon.
- Tracks that only cross, or only set off together from one point, need no overlap.

This branch leaves the main line at 600,0. It starts 300 mm earlier, which covers the coach's 280:

    gap 3
    wagon coach pivots 280 body 400 30
    track main from 0,0 heading 0 straight 1500
    track branch from 300,0 heading 0 straight 300 arc left 500 angle 60
    post signal 600,20 diameter 1

The report finds that a coach taking the turnout hits the signal:

    Obstacle  Verdict    Smallest gap  Wagon  Track   Position  Near
    signal    collision             0  coach  branch    98.942  600.0,20.0

**These are still missed, and can be called clear over a hit.** To check one, write the whole route as
a track of its own.
- A wagon on two turnouts at once, as when it comes in by one branch and leaves by another less than its
  pivot spacing further on. No one track has both of its pivots.
- A wagon that changes tracks where neither of them ends, as at a slip.
- A wagon that goes onto a second track which an end leads onto, if that end only overlaps the first.
- A joint that's written too loosely to lead onto anything, such as one with a gap of over 7 mm or a
  kink of over 10 degrees.

## What's proved, and what's only tested
[METHOD.md](METHOD.md) has the argument that "clear" rests on. **The compiler proves its arithmetic and
its bookkeeping, but not its calculus or its geometry.** It doesn't prove that the command never crashes.

A *run* is one wagon, facing one way, along one track. It's divided into *stretches*, and each of those
gets a lower and an upper bound on its gap. A corner's *drift* is how far it may stray from a straight
path during a stretch.

**Movement.** Given the equations of motion, a wagon turns no faster than is allowed for, and the drift
covers every corner's acceleration, to within 1e-17 mm. That goes for an obstacle's corners too, as the
wagon sees them. It's proved for distances up to 100 km, and for pivots that span up to 0.999999 of a
curve's diameter.
- By hand, and tested: the equations, the limit on a wagon's angle to the track, and the step from an
  acceleration to a drift.
- Only tested: finding the sharpest curve under the wagon.

**Numerical error.** If the rear pivot and the wagon's direction are within their stated errors, then
each coordinate of every corner is within the error that's allowed for. That's proved up to 100 km from
the origin, for errors of up to a hundredth of the pivots' spacing, and 0.01 in direction. For numbers up
to 1e20, an interval's sum, difference, product, widening and radius cover the exact answer, and so does
a quotient by at least 1e-20.
- By hand, and tested: that four times that error is enough for a distance, and the remainder of a
  transition's series.
- Only tested: the stated errors themselves, and the rest of the interval arithmetic. The library's sine
  and cosine are trusted to be as accurate as it says.

**A stretch past scenery.** A lower bound above zero counts every corner against every edge of the other
shape. It allows for the drift, four times the numerical error, and a post's or a wall's thickness.
- Only tested: the distance between two segments, finding that shapes overlap, and the upper bound.

**Any run.** Its stretches cover it with no hole, and their number is within the limit. It's clear exactly
when every stretch's lower bound keeps the gap and is above zero. A stretch is called too close or a
collision exactly when its bounds show that, and merging neighbors changes no verdict. The smallest gap's
range starts no higher than any lower bound.

Past scenery, more is proved. Each stretch's bounds were worked out for its own two ends, and the smallest
gap's range ends at the least upper bound. Short of the limit, a stretch is only left uncertain if it's
0.001 mm long or its bounds have all but met.
- Only tested, for any run: telling whether a track is a loop, finding where a run ends, placing the wagon,
  and how narrow the smallest gap's range is.

**The whole layout.** Every wagon is run past every obstacle, with its own pivots and outline, on every
track that it isn't kept off. It's also run facing the other way, unless its outline is exactly the same
when it's turned round. There are no runs of anything else. A run depends on its wagon and its track
alone, so a `keep` changes nothing that another run finds about scenery. There's no verdict if a `keep`
has an unknown name, or if the layout or one side of a passing has no run. An obstacle's verdict is the
worst of its runs', and the result is the worst of the obstacles' and the passings'.
- Only tested: reading the files and the command line, handing on your `--limit`, and which layouts are
  refused, such as for a shape that crosses itself. It's proved that a mistake in a file, once it's found,
  stops the command.

**Passings.** None is left out, and a passing's verdict is the worst of its runs'. A stretch's lower bound
takes in every position of every wagon that its run is paired with on the other track.
- By hand, and tested: the bounds between two moving wagons, and their numerical error. So is telling
  wagons that only touch from those that overlap.
- Only tested: **that a passing is checked against your required gap, with the right wagons on the right
  parts of track.** So are which passings are refused, a range's upper end and width, the limit on
  positions and comparisons, and that the scenery's report stays the same.

**Joints.** There's no verdict unless both ends of every open track that a wagon may use were tried
against every track, with the longest pivot spacing among those wagons, and each was found to lead onto
none or to overlap one that it leads onto. The same goes for each wagon on its own, with its own spacing
and just the tracks that it may use.
- By hand, and tested: finding whether an end leads onto a track, and whether it overlaps it.
- Not checked at all: the missed cases under [Where tracks meet](#where-tracks-meet).

**The report.** Each obstacle and each passing has a row with its own verdict, and so does each part of a
run that isn't clear. A check of a layout only gives a verdict's exit code after it has printed that whole
report, and that code is 0 only for clear.

A row also shows its own smallest gap, or its part's two ends. It's proved that the row is made from those
values, and that rounding a gap of up to 1,000 km only widens its range.
- Only tested: the numbers as they're printed, including counting a passing's positions from the track's
  start. So are the tables' layout and wording, each run's heading, each track's line, the closest wagons
  with their tracks and position, each "near" and "at" point, and the drawing.

**Your files.** The command changes no file except by saving under a name that ends in `.svg`. It's proved
that it only saves under a name that has passed its check for that ending.
- Only tested: that check itself, refusing a link that leads to any other name, and never saving over an
  input.

The tests use known answers, and a separate model on random scenes. Those have loops, reversed wagons,
origins up to 990 m away, pivots that span up to 0.999 of a curve's diameter, and each run's last
position. Scenes in round numbers put corners exactly on edges. One test writes random scenes in the
files' format, and checks the report against the model, including the parts that it doesn't list. Others
make the errors in a track or a pose large enough to see, and measure the wagon's acceleration in the
hardest bends. Random polygons are refused exactly when a model in whole numbers crosses or touches
itself. Random turnouts, near loops and helices are refused when the model says so, and only then,
with wagons kept off tracks too. Random passings are checked against the model too, from a corner's
bounds up to the printed report. Random stepped wagons that exactly touch must settle short of the limit,
and collide just where a model in whole numbers does.
