# Reviews

## 2027-01-06, at 5fd3c17: no bug found

### What was tried
- About 2,700 random layouts, against a model written for this review, with the passing checked in 1,600
  of them. They had transitions, loops, very tight curves, lopsided outlines, keeps, parts of tracks, far
  origins and small limits. Every verdict and range held at the positions tried.
- The 24 given cases. Exact touches, exactly the required gap, and a few thousandths either side of each.
  A post with no width on a kilometer of track.
- Odd numbers and names, a file given twice, a pipe, the drawing as an input, and `--svg` naming a folder
  or either kind of link to an input. No file was harmed.
- 2,000 posts with 30 wagons (5 s), a passing of 30 wagons (7 s), a double helix of eight turns (11 s), a
  wall of 1,000 corners (4 s) and a track of 10,000 pieces (under 1 s).

A name with the noncharacter U+FFFF in it makes a drawing that isn't valid XML. No real user would have
one, so it isn't counted.

### For the owner to decide
README.md or NOTES.md names each of these gaps, so they aren't counted as bugs. But each layout below
prints CLEAR and exits with 0 over a real hit, with no warning. Should any be refused, or warned of?
Begin each with:

    gap 3
    wagon coach pivots 280 body 400 30

1. **A keep hides a hit at a joint.** The coach may use both a and b, and is called clear by 3.699 mm.
   Without the keep it's a collision, and without c the joint is refused.

       track a from -600,0 heading 0 straight 600
       track b from 0,0 heading 0 arc left 500 angle 60
       track c from -600,0 heading 0 straight 600 arc left 500 angle 60
       keep coach off c
       post p 0,20 diameter 1

2. **`from 0` on a loop leaves out wagons that stand over its joint.** This is clear by 9.59 mm, and so is
   `from 0 to 3141.593`, the loop's whole length. With plain `ring` it's a collision. Only NOTES.md says so.

       track ring from 0,0 heading 0 arc left 500 angle 360
       track spur from 0,500 heading -90 straight 410
       passing p ring from 0 and spur

3. **A loose joint isn't swept.** This circle is a degree short, and is clear by 3.699 mm. At 360 it's a
   collision. Two tracks that are 8 mm apart end to end, or 2.1 mm apart sideways, miss the same hit.

       track a from 0,0 heading 0 arc left 500 angle 359
       post p 0,20 diameter 1

4. **A wagon on two turnouts at once isn't swept.** This is clear by 3.492 mm. The route in by a and out
   by b is a collision when it's written as one track.

       track m from -900,0 heading 0 straight 1800
       track a from -500,500 heading -90 arc left 500 angle 90 straight 300
       track b from -280,0 heading 0 straight 300 arc left 500 angle 90
       post p 0,31 diameter 1

5. **Nor is one that changes tracks where neither ends.** This is clear by 3.492 mm, and the route from b
   onto c is a collision. It stays clear with `track a from -500,500 heading -90 arc left 500 angle 90`
   added, whose end leads onto both and only overlaps b.

       track b from -500,500 heading -90 arc left 500 angle 90 straight 900
       track c from -600,0 heading 0 straight 600 arc left 500 angle 90
       post p 0,31 diameter 1

### What's called proved
In a scratch copy, `stet prove` still passed with all of these slips at once. The program has none of
them, and README.md now says that these parts aren't proved.
- Every passing is judged against a required gap of 0, and not the layout's. This one most deserves a claim.
- A passing's positions subtract its `from`, where they should add it.
- A smallest gap prints its lower end twice.
- A mistake on the command line exits with 0, and a `--limit` under 500 is ignored.
- The test for a drawing's name accepts `.txt`.
