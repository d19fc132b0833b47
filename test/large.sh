#!/bin/sh
# Runs the built program on a club-sized layout: 97 m of track, 10 wagons and 97 posts.
set -eu

awk 'BEGIN {
  print "gap 3 track main from 0,0 heading 0"
  for (i = 0; i < 24; i++) {
    side = i % 2 ? "right" : "left"
    print "straight 2500 arc", side, 500, "angle 180"
    for (j = 0; j < 4; j++) printf "post p%d-%d %d,%d diameter 2\n", i, j, 800 + 300 * j, 1000 * i + 22 + j > "posts"
  }
  for (i = 0; i < 10; i++) print "wagon w" i, "pivots", 100 + 10 * i, "body", 160 + 12 * i, 34
  print "post needle -492.1,21500 diameter 0" > "posts"
}' > layout

code=0
"$PROGRAM" layout posts --svg plan.svg > out || code=$?
test "$code" = 1
test -s plan.svg

# Every post beside a straight is clear by a whole number of millimeters, to the last digit.
test "$(grep -c '^p[0-9]*-0  *clear  *3.999 to 4.001' out)" = 24
grep -q '^needle  *collision' out
grep -qF 'Result: COLLISION (obstacles: 1 collision, 96 clear)' out

# An area with 100,000 corners along one side is checked for crossing itself without trying each pair.
awk 'BEGIN {
  print "gap 3 wagon coach pivots 280 body 400 30 track main from 0,0 heading 0 straight 1000"
  print "area platform 900,100"
  for (i = 0; i < 100000; i++) print "500," 100 + i
}' > detailed

"$PROGRAM" detailed > out
grep -q '^platform  *clear  *84.999 to 85.001' out
