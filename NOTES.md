# Notes

## Open questions
None.

## Rules that must always hold
These hold for scenery and for passings alike.

1. If it says clear, my wagon keeps the gap everywhere on that stretch, and not just at the sampled
   positions. That goes for the thinnest post, for a wagon that straddles two pieces, and in a passing
   for every wagon anywhere on the other track's part. What it couldn't settle is called uncertain.
2. No part of a run is skipped, and no wagon, track, obstacle or passing is left out, except that a wagon
   isn't run on a track that I keep it off.
3. The true smallest gap lies between the two numbers that it prints.
4. If it says collision or too close, that really happens, at the place that it names.
5. What's found about one wagon on one track, past scenery, doesn't depend on any passing, or on a `keep`
   for another wagon or another track.
6. A mistake in my files, such as a solid shape that crosses itself, is refused, saying where it is. It's
   never read as something else.
7. If a track's end leads onto track without overlapping it, I get a refusal and never a verdict. If a
   wagon may use both an end's track and one that it leads onto, I get a verdict only if that end overlaps
   a track that the wagon may use.
8. The command never writes to a file whose name doesn't end in `.svg`, and never saves over an input.

## Other rules

### Verdicts
- A gap of exactly the required size is uncertain, and never clear, since rounding error can't be
  bounded by zero.
- A verdict needs a stretch of at least 0.001 mm. If wagons are only too close or colliding for less than
  that, the run has the milder verdict, and its smallest gap's range takes in that whole stretch.
- Wagons that touch exactly are too close, or uncertain if the required gap is 0. Near a curve, so may be
  two that overlap by under 0.0002 mm.
- A run that's clear is still listed, with a note, if the limit left its smallest gap vague.
- "Reversed" means that the outline's x axis points toward the start of the track.

### Tracks and joints
- On open track, a run goes from one pivot at the start to the other pivot at the end.
- One piece of track turns through at most a full circle. A transition that changes from left to right
  needs a length, and not an angle.
- A loop may miss its start's heading by 0.001 degrees, and a track that misses by more is open. Past a
  loop's last joint, the front pivot follows the first pieces laid again from where the last one ends, so
  a gap there is only as exact as the loop closes.
- Exactly 2 mm or 10 degrees leads onto a track, and exactly 0.01 mm overlaps it. To allow for rounding,
  so may a few millionths of a millimeter or a radian more.
- An end needs its whole overlap even if its longest wagon is kept off the track that it leads onto.
- A wagon may be kept off every track. A track that no wagon may use still has its line in the report and
  its centerline in the drawing, and its own ends need no overlap.

### Passings
- Wagons are only checked against each other where a passing asks for it.
- A distance that's up to 0.001 mm beyond the track's end means that end. A part that's exactly as long as
  a wagon's pivots need is too short, as a track is.
- A loop's start and end count as different distances, so `ring to 900 and ring from 900` is accepted.

### The files
- No number may be beyond 1,000,000, and a length, radius or angle must be at least 0.001. That keeps
  rounding errors small. A gap, a diameter or a thickness may be 0.
- A wall's thickness is centered on its line, and its ends and corners are round.
- In checking whether a shape crosses itself, points within rounding error of each other are the same.
  That's under 1e-14 of its farthest corner's distance from the origin.
- A line, and so a comment, ends at LF, CR LF, a lone CR, a vertical tab, a form feed, or one of
  Unicode's three other line breaks. Any kind of space separates words, even a no-break one.
- A name can't have a comma, a control character, a mark that changes the direction of text, U+FFFE or
  U+FFFF. It's refused with its file and line, so the drawing is always valid XML.
- A comment straight after a name needs a space on each side of its `#`. So `tunnel#2` and `tunnel #2`
  are refused, since the rest of the line would be lost.

### Refusals
- The whole command is refused if a wagon's pivots are as far apart as the diameter of a track's
  tightest curve, or if a track is too short for them, unless it's kept off that track. It's also refused
  if there's no gap, track or wagon, if there's neither an obstacle nor a passing, if the gap is given
  twice, or if two tracks, wagons or obstacles share a name.
- Only one mistake is named. Those found in reading the files come first. Then come a missing gap, an
  unknown name in a `keep`, a mistaken passing or a wagon that doesn't fit its tracks, a missing track,
  wagon or obstacle, a wagon that doesn't fit another track, a layout and then a passing that's left with
  no wagon, and last a joint.
- If a `keep` has an unknown wagon and an unknown track, the refusal names the wagon.
- A refused passing is located by the line of the word `passing`, even if the obstacle that has its name
  comes later. A word that can't be read is located by its own line.
- A refusal names one joint: the first such end, and the first track that it leads onto. Ends are only
  tried wagon by wagon once all have passed for their longest wagon. Such a refusal names the first track
  there that its wagon may use.

### The drawing
- It's made from sampled positions, so it proves nothing.
- If the name after `--svg` is a link, the file that it leads to must end in `.svg` too. If `--svg` is
  repeated, every name is checked and the last is used.
- It goes into a new hidden file, which is then renamed, so it's never left half written. If it can't be
  saved, or its `.svg` file is an input, the report is printed first and the exit code is 2.

### Speed
- Detailed outlines are slow, since every corner is measured against every edge. One wagon of 40 corners
  in a round tunnel of 360 takes about 20 s, and a plain one that exactly touches a platform of 200
  corners about 30 s. A lower `--limit` helps.
- A passing is slowest when every pair of wagons ties for closest. On two 20 m circles, five equal coaches
  take about 20 s, and five that have eight corners and differ only at one end about 70 s. Curves that
  are hundreds of meters apart can take minutes, and may reach the limit.
- Two stepped wagons of a dozen corners that exactly touch are settled within 10 s, and short of the
  default limit.
