# Notes

## Open questions
- **Is a gap of exactly the required size clear?** Rounding error can't be bounded by zero, so such a
  gap is reported as uncertain, and never as clear.
- **Where does a run begin and end?** The spec doesn't say. On open track it goes from one pivot at
  the start to the other pivot at the end. On a loop it goes all the way round, over the joint.
- **Which way does a wagon face?** The spec doesn't say, so both ways are checked.
- **Can wagons on neighboring tracks hit each other?** The spec only names scenery, so that isn't
  checked.

## Rules that must always hold
1. If it says clear, my wagon keeps the gap everywhere on that stretch, and not just at the sampled
   positions. That goes for the thinnest post, and for a wagon that straddles two pieces.
2. No part of the run is skipped, and no wagon, track or obstacle is left out.
3. What it couldn't settle is called uncertain, and is never passed as clear.
4. The true smallest gap lies between the two numbers that it prints.
5. If it says collision or too close, that really happens, at the place that it names.
6. A mistake in my files is refused with its file and line, and is never read as something else.
