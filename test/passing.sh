#!/bin/sh
# Runs the built program on two 20 m loops with five wagons, three of which differ when reversed.
# Circles are the hardest case, since every position is as near as every other.
set -eu

cat > layout <<END
gap 3
wagon coach pivots 210 body 303 36
wagon van pivots 90 body 140 32
wagon spreader pivots 100 outline -70,-16 70,-16 70,24 -70,24
wagon crane pivots 90 outline -70,-16 70,-16 70,-4 125,-2 125,2 70,4 70,16 -70,16
wagon plow pivots 70 outline -50,-16 50,-16 75,0 50,16 -50,16
track inner from 3183,0 heading 90 arc left 3183 angle 360
track outer from 3243,0 heading 90 arc left 3243 angle 360
passing double inner and outer
END

"$PROGRAM" layout --svg plan.svg > out
test -s plan.svg

# By Pythagoras, two spreaders pass 11.243 mm apart.
grep -q '^double  *clear  *11.24 to 11.25  spreader (reversed)  inner  spreader  outer' out
test "$(grep -c 'stopped at the limit' out)" = 0
