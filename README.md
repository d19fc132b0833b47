# clearance

Before you glue down a platform or a tunnel wall, this command tells you whether every wagon will get
past it. You describe your track, wagons and scenery as they're seen from above, and say what gap you want.
It runs each wagon along each track, and either finds where one comes too close or shows that the gap is
kept all the way, and not just at sampled positions. It can also check wagons that pass each other.

## A first layout
Save this as layout.txt. It has one coach, a straight that leads into a curve, a platform and a signal.
All lengths are in millimeters.

    gap 3
    wagon coach pivots 190 body 280 34
    track main from 0,0 heading 0 straight 600 arc left 450 angle 90
    area platform 50,-22 300,-22 300,-80 50,-80
    post signal 700,24 diameter 1.5

Build the command, and run it on that file:

    stet build
    tmp/main layout.txt

It prints this report, and exits with 1:

    Required gap: 3 mm
    Track main: 1306.858 mm, open, ends at 1050.000,450.000 heading 90.000

    Obstacle  Verdict      Smallest gap  Wagon  Track  Position  Near
    platform  clear      4.999 to 5.001  coach  main    139.427  300.0,-22.0
    signal    collision               0  coach  main    479.423  700.0,24.0

    signal, passed by coach on main: smallest gap 0
      uncertain  463.207  to  463.208  near 700.0,24.0
      too close  463.208  to  479.423  near 700.0,24.0
      collision  479.423  to  728.055  near 700.0,24.0
      too close  728.055  to  739.252  near 700.0,24.0
      uncertain  739.252  to  739.253  near 700.0,24.0

    Result: COLLISION (obstacles: 1 collision, 1 clear)

The coach clears the platform by 5 mm, but its side cuts inside the curve and hits the signal.

Add `--svg plan.svg` to draw the swept area too, with the wagon that comes closest to each obstacle. The
name must end in `.svg`, in capitals or not, or the command is refused. There's a larger layout in
examples/, which is divided among three files:

    tmp/main examples/track.txt examples/wagons.txt examples/scenery.txt --svg tmp/plan.svg

## Reading the report
A *run* is one wagon, facing one way, along one track. The table has a row for each obstacle, which names
the run that comes closest to it. Below that are the parts of each run that aren't clear, so any part that
isn't listed is clear.

The true smallest gap is between the two numbers shown. A position is the distance from the track's
start to the wagon's nearer pivot, and "near" is the point of the obstacle that's nearest there,
taking a post's center and a wall's center line.

| Verdict | At every position in that part of the run | Exit code |
|-|-|-|
| clear | the wagon keeps the gap, and doesn't touch | 0 |
| collision | it touches or overlaps the obstacle | 1 |
| too close | it's nearer than the gap, and may touch if the smallest gap's range starts at 0 | 1 |
| uncertain | none of those could be shown | 3 |

The worst verdict decides the exit code, and an error exits with 2. A sliver is always uncertain where
the gap passes through the required size, and a gap within about 0.0005 mm of that size may be too. So
is whatever is still unsettled at [the limit](#limiting-the-work).

## The files
You can divide a layout among files as you like. Lengths are in millimeters. Angles are in degrees, and a
heading is counterclockwise from the x axis, with y up. A line break counts as a space, `#` starts a
comment, and names and points have no spaces in them.

    gap 3

    track main from 0,0 heading 0
      straight 600
      transition straight to left 450 length 150   # each end is straight, left R or right R
      arc left 450 angle 90                        # a curved piece has a length or an angle

    wagon coach pivots 190 body 280 34             # a rectangle's length and width
    wagon plow pivots 70 outline -50,-16 50,-16 75,0 50,16 -50,16

    post signal 700,60 diameter 1.5                # the diameter may be 0
    wall tunnel thickness 4 0,40 300,40 500,60     # a line, whose thickness is optional
    area platform 50,-21 400,-21 400,-80 50,-80    # a solid polygon

A wagon's outline has its origin midway between the pivots, which are on its x axis. Every wagon is
run on every track that it isn't kept off, facing both ways. List an outline's or an area's corners in
order around it. It's refused if two edges that aren't neighbors cross or touch, ignoring a corner that
repeats the one before it and a last one that repeats the first. A wall may cross itself.

A track that ends where it starts, heading the same way, is a loop, and is swept over that joint too.
One that misses by over 0.01 mm is open, and has two ends like any other. Write `loop` after a loop's
last piece to have it refused if it doesn't close, however far it misses.

## Keeping a wagon off a track
    keep WAGON off TRACK

That wagon isn't run on that track, facing either way. It isn't checked against scenery there, doesn't
stand there in a passing, isn't in that track's swept area, and needn't fit its curves or its length.
A statement names one wagon and one track. Write as many as you like, in any file, before or after what
they name. An unknown name is refused.

This coach would hit the crane, but it never goes into the spur:

    gap 3
    wagon coach pivots 210 body 303 36
    wagon van pivots 60 body 115 35
    track main from 0,0 heading 0 straight 1500
    track spur from 300,0 heading 0 straight 300 arc left 250 angle 90 straight 300
    keep coach off spur
    post crane 753,97 diameter 4

The track's line says so, and the row shows what the van has to spare:

    Track spur: 992.699 mm, open, ends at 850.000,550.000 heading 90.000; not for coach

    Obstacle  Verdict      Smallest gap  Wagon  Track  Position  Near
    crane     clear    12.318 to 12.319  van    spur    466.121  753.0,97.0

You may keep every wagon off a track, but a passing that names that track is then refused. So is a layout
in which no wagon may use any track.

## Wagons that pass each other
    passing NAME TRACK [from A] [to B] and TRACK [from A] [to B]

This checks every wagon on the first track against every wagon on the second, its own kind included.
Each faces either way and stands anywhere, and they need the same gap as scenery does. `from` and `to`
keep both pivots between those distances along the track. A track may pass itself if the two parts share
at most one distance. The statement goes in any file, and a layout that has one needs no scenery.

A part that covers a whole loop is the same as the loop's name alone, so wagons stand over its joint too.
That's when `from` is 0 or left out, and `to` is left out or within 0.001 mm of the loop's length. Any
other part of a loop stops at the joint, and leaves out a wagon that has a pivot on each side of it.

Two coaches can't pass on this double track:

    gap 3
    wagon coach pivots 210 body 303 36
    track inner from 371,0 heading 90 arc left 371 angle 360
    track outer from 421,0 heading 90 arc left 421 angle 360
    passing double inner and outer

The row names the two wagons that come closest, and `--svg` draws them there:

    Passing  Verdict    Smallest gap  Wagon  Track  Wagon  Track
    double   collision             0  coach  inner  coach  outer

Tracks that join or cross get no exemption, so a passing also finds where a wagon may stand in a siding:

    gap 3
    wagon coach pivots 210 body 303 36
    track main from 0,0 heading 0 straight 2000
    track siding from 300,0 heading 0
      straight 300 arc left 900 angle 14 arc right 900 angle 14 straight 700
    passing parked main and siding

A position's verdict is the worst that any wagon on the other track can do to one that stands there, and
"at" is the track's point at the line's first position. The coach is clear from 593.508 on, so
`passing parked main and siding from 594` is clear:

    parked, coach on siding passing main: smallest gap 0
      collision    0.000  to  578.973  at 300.0,0.0
      too close  578.973  to  593.499  at 875.5,39.1
      uncertain  593.499  to  593.508  at 889.8,41.6

A passing's gaps are found to 0.002 mm and rounded outward to hundredths, and one that's within 0.002 mm
of the required size may be uncertain.

## Where tracks meet
A wagon is never run from one track onto another. So tracks that join have to overlap, far enough for
the wagon to stand on both, and a layout is refused if they don't:

- Either end of an open track *leads onto* a track, its own included, if the point 5 mm straight out
  beyond that end is within 2 mm of that track's centerline, where it runs within 10 degrees of the same
  direction or the opposite one.
- Such an end has to overlap a track that it leads onto, and any one will do. It must stay within
  0.01 mm of that track, or of another part of itself as a helix does, from the end back to the first
  point that's the longest pivot spacing away in a straight line. That's the longest among the wagons
  that may use the end's own track.
- An end that passes is then tried for each of those wagons. If it leads onto any track that the wagon
  may use, it has to overlap one of those, by that wagon's own pivot spacing. The refusal names the wagon.
- Tracks that only cross, or only set off together from one point, need no overlap.

This branch leaves the main line at 600,0. It starts 300 mm earlier, which covers the coach's 280:

    gap 3
    wagon coach pivots 280 body 400 30
    track main from 0,0 heading 0 straight 1500
    track branch from 300,0 heading 0 straight 300 arc left 500 angle 60
    post signal 600,20 diameter 1

The report finds that a coach taking the turnout hits the signal:

    Obstacle  Verdict    Smallest gap  Wagon  Track   Position  Near
    signal    collision             0  coach  branch    98.942  600.0,20.0

**These are still missed, and can be called clear over a hit.** To check one, write the whole route as
a track of its own.
- A wagon on two turnouts at once, as when it comes in by one branch and leaves by another less than its
  pivot spacing further on. No one track has both of its pivots.
- A wagon that changes tracks where neither of them ends, as at a slip.
- A wagon that goes onto a second track which an end leads onto, if that end only overlaps the first.
- A joint that's written too loosely to lead onto anything, such as one with a gap of over 7 mm or a
  kink of over 10 degrees.

## Limiting the work
The command divides a run into shorter and shorter stretches, until it has a verdict for each. It stops
at 200,000 stretches, or at N if you give `--limit N`. The report then says so, and whatever is unsettled
is called uncertain. A lower limit gives a quicker and vaguer answer.

Past scenery, the limit is counted for each run and each obstacle. In a passing it's counted for each run
on each of the two parts. There, dividing also stops once a run has used, on average for each run on the
other track, N positions of that wagon or 50 N comparisons with it. Two 20 m loops with five wagons take
3 to 8 s on four cores.

## What's proved, and what's only tested
For each stretch of a run, the command works out a figure that the gap never falls below. **The compiler
proves the bookkeeping around that figure and parts of its arithmetic, but not its geometry.** That's
argued by hand, and tested. [METHOD.md](METHOD.md) has the argument, and says exactly
[how far each proof goes](METHOD.md#how-far-the-proofs-go).

These are proved:
- Every wagon is run past every obstacle, on every track that it isn't kept off. It faces both ways,
  unless it's exactly the same when it's turned round. No passing is left out, and a run's stretches
  cover it with no hole.
- A run past scenery is only called clear if every stretch's figure keeps your gap. That figure counts
  every corner against every edge, and allows for a post's or a wall's thickness, for the wagon's swing
  between sampled positions, and for rounding error.
- In a passing, the figure takes in every position of every wagon that the run is checked against.
- The worst verdict decides the result. Each obstacle and each passing has a row in the report, and so
  does each part of a run that isn't clear. A check only exits with 0 if its result is clear and the
  whole report was printed.
- There's no verdict until both ends of every open track that a wagon may use have passed the check for
  an overlap.
- No file is changed, except by saving under a name that has passed the check for `.svg`.

These are only tested, mostly against known answers and a separate, slow model on random layouts:
- The geometry: where a wagon stands, where its run ends, how far apart two shapes are, and whether they
  overlap. So a collision, a "too close" and the high end of a smallest gap all rest on tests.
- That the allowances for swing and for rounding error are large enough. Some steps of that are proved for
  scenery, up to 100 km and for pivots that span up to 0.999999 of a curve's diameter. The rest is argued
  by hand, and so is the figure for two moving wagons.
- **That a passing is checked against your required gap, with the right wagons on the right parts of
  track.**
- Finding whether an end leads onto a track, and whether it overlaps it.
- Reading your files and the command line, and most of the reasons for refusing a layout.
- The numbers and places as they're printed, and the drawing.
- The check for `.svg` itself, including links, and never saving over an input.

Nothing checks the missed joints under [Where tracks meet](#where-tracks-meet). It isn't proved that the
command never crashes, and the library's sine and cosine are trusted to be as accurate as it says.

## Working on the code
`stet test` runs the tests, and `stet prove` proves the claims. Before a change lands, it has to pass
`stet prove --thorough` and `stet test --thorough --scripts`. [NOTES.md](NOTES.md) has the rules that it
must keep.

Start reading at src/survey.stet, which takes a layout through its checks and then sweeps it. Passings
begin in src/passing.stet, and joints in src/joint.stet. The tests of the whole command are in
src/command/, with a file for each subject, and the slow model is src/model.tests.
