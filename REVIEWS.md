# Reviews

## 2027-01-07, at 54dbc4f: one bug found

### Bug: a passing takes minutes if a wagon's lookout exactly touches another's side
This van is 36 mm wide, with a lookout that sticks out 4 mm on each side. The tracks are 40 mm apart.

    gap 3
    wagon brake pivots 60 outline -50,-18 -10,-18 -10,-22 10,-22 10,-18 50,-18
      50,18 10,18 10,22 -10,22 -10,18 -50,18
    track main from 0,0 heading 0 straight 1000
    track siding from 200,40 heading 0 straight 800
    passing p main and siding

- **Right answer:** on main, too close from 137 and a collision from 180, within seconds. With the siding
  at 40.01 or 39.99 the report takes 0.02 s. NOTES.md gives about 70 s for the slowest passing of
  neighboring tracks, and that's five wagons on 20 m circles.
- **What it did:** it printed nothing for **6 minutes**, and then a right but coarser report, with
  "Subdividing stopped at the limit". A van with one lookout took 8 minutes. Other jobs were running for
  part of that time.
- **A user could have it,** by giving widths and track spacing in whole millimeters. Four of 300 random
  layouts in such numbers had a passing that ran for over a minute, each with a stepped outline that
  exactly touches. One, an oval with its keep taken out, was stopped after 10 minutes. Rectangles that
  touch are quick.

With a longer wagon, the same kind of touch costs the verdict:

    gap 3
    wagon brake pivots 350 outline -250,-32 -10,-32 -10,-38 10,-38 10,-32 250,-32
      250,32 10,32 10,38 -10,38 -10,32 -250,32
    track up from 0,0 heading 0 straight 2000
    track down from 2030,70 heading 180 straight 2000
    passing p up and down

- **Right answer:** a collision from 10 to 1650 on each track, since the lookouts overlap by 6 mm. With
  the tracks 70.01 apart, it says so in 0.03 s.
- **What it did:** after 8 s it said TOO CLOSE from 0 to 1650, with no collision, and that `--limit`
  raises the limit. README.md allows that answer, and it exits with 1. But with `--limit 1000000` there
  was still no report after 4 minutes.

### What else was tried
- The places that the report names, in the other 296 random layouts, against a new model: each row's wagon,
  position and "near", each "at", and a passing's closest pair. The wagons had steps, couplers and waists.
  Ranges were narrow, and short of the limit, "uncertain" was only said near the required gap.
- Those layouts' drawings, by their coordinates and not by eye: which runs are swept, where each starts
  and ends, and the closest wagons' outlines. A name with markup in it is escaped.
- The ticket's two rules, on about 70 of them. Without keeps, the report and drawing are byte for byte
  those of b72aee8. With keeps, the other runs' scenery listings don't change.
- 2,000 random joints: turnouts and end-to-end overlaps, written in either direction, on transitions and
  over a loop's joint, with exactly the overlap, too little, or set sideways. Each was accepted or refused
  as README.md says, and each refusal gave the right length.
- Passings of 40-corner trams, a crossing, a figure of eight, a 79 m garden oval and tracks 3 m apart
  (4 s at worst).
- Latin-1 and UTF-16 files, a pipe that's removed while in use, standard input that is the drawing, dangling
  links, a full output device and extreme limits. Each worked or was refused, and no file was harmed.

Thirty lopsided wagons on eight ovals of about 13 m make a drawing of 191 MB, in 14 s. That isn't counted.
The owner's five questions from the review below are still open.

## 2027-01-06, at 5fd3c17: no bug found

### What was tried
- About 2,700 random layouts, against a model written for this review, with the passing checked in 1,600
  of them. They had transitions, loops, very tight curves, lopsided outlines, keeps, parts of tracks, far
  origins and small limits. Every verdict and range held at the positions tried.
- The 24 given cases. Exact touches, exactly the required gap, and a few thousandths either side of each.
  A post with no width on a kilometer of track.
- Odd numbers and names, a file given twice, a pipe, the drawing as an input, and `--svg` naming a folder
  or either kind of link to an input. No file was harmed.
- 2,000 posts with 30 wagons (5 s), a passing of 30 wagons (7 s), a double helix of eight turns (11 s), a
  wall of 1,000 corners (4 s) and a track of 10,000 pieces (under 1 s).

A name with the noncharacter U+FFFF in it makes a drawing that isn't valid XML. No real user would have
one, so it isn't counted.

### For the owner to decide
README.md or NOTES.md names each of these gaps, so they aren't counted as bugs. But each layout below
prints CLEAR and exits with 0 over a real hit, with no warning. Should any be refused, or warned of?
Begin each with:

    gap 3
    wagon coach pivots 280 body 400 30

1. **A keep hides a hit at a joint.** The coach may use both a and b, and is called clear by 3.699 mm.
   Without the keep it's a collision, and without c the joint is refused.

       track a from -600,0 heading 0 straight 600
       track b from 0,0 heading 0 arc left 500 angle 60
       track c from -600,0 heading 0 straight 600 arc left 500 angle 60
       keep coach off c
       post p 0,20 diameter 1

2. **`from 0` on a loop leaves out wagons that stand over its joint.** This is clear by 9.59 mm, and so is
   `from 0 to 3141.593`, the loop's whole length. With plain `ring` it's a collision. Only NOTES.md says so.

       track ring from 0,0 heading 0 arc left 500 angle 360
       track spur from 0,500 heading -90 straight 410
       passing p ring from 0 and spur

3. **A loose joint isn't swept.** This circle is a degree short, and is clear by 3.699 mm. At 360 it's a
   collision. Two tracks that are 8 mm apart end to end, or 2.1 mm apart sideways, miss the same hit.

       track a from 0,0 heading 0 arc left 500 angle 359
       post p 0,20 diameter 1

4. **A wagon on two turnouts at once isn't swept.** This is clear by 3.492 mm. The route in by a and out
   by b is a collision when it's written as one track.

       track m from -900,0 heading 0 straight 1800
       track a from -500,500 heading -90 arc left 500 angle 90 straight 300
       track b from -280,0 heading 0 straight 300 arc left 500 angle 90
       post p 0,31 diameter 1

5. **Nor is one that changes tracks where neither ends.** This is clear by 3.492 mm, and the route from b
   onto c is a collision. It stays clear with `track a from -500,500 heading -90 arc left 500 angle 90`
   added, whose end leads onto both and only overlaps b.

       track b from -500,500 heading -90 arc left 500 angle 90 straight 900
       track c from -600,0 heading 0 straight 600 arc left 500 angle 90
       post p 0,31 diameter 1

### What's called proved
In a scratch copy, `stet prove` still passed with all of these slips at once. The program has none of
them, and README.md now says that these parts aren't proved.
- Every passing is judged against a required gap of 0, and not the layout's. This one most deserves a claim.
- A passing's positions subtract its `from`, where they should add it.
- A smallest gap prints its lower end twice.
- A mistake on the command line exits with 0, and a `--limit` under 500 is ignored.
- The test for a drawing's name accepts `.txt`.
