#!/bin/sh
# Runs the built program on lookouts that exactly touch another wagon's side. Each passing must
# settle within 10 s, at the default limit.
set -eu

expect_settled() {
  code=0
  echo "$2" > passing
  timeout 10 "$PROGRAM" "$1" passing > out || code=$?
  if [ "$code" != 1 ] || grep -q limit out || ! grep -q "$3" out; then
    echo "$2: expected '$3', but got exit code $code and: $(cat out)"
    exit 1
  fi
}

cat > short <<END
gap 3
wagon brake pivots 60 outline -50,-18 -10,-18 -10,-22 10,-22 10,-18 50,-18
  50,18 10,18 10,22 -10,22 -10,18 -50,18
track main from 0,0 heading 0 straight 1000
track siding from 200,40 heading 0 straight 800
track outer from 0,1000 heading 0
  straight 1000 arc left 540 angle 180 straight 1000 arc left 540 angle 180
track inner from 0,1040 heading 0
  straight 1000 arc left 500 angle 180 straight 1000 arc left 500 angle 180
END

expect_settled short 'passing p main from 145 to 235 and siding to 80' '^Result: TOO CLOSE'
expect_settled short 'passing p main and siding' 'collision  *180.001  to  *940.000'
expect_settled short 'passing p outer and inner' '^Result: COLLISION'

cat > long <<END
gap 3
wagon brake pivots 350 outline -250,-32 -10,-32 -10,-38 10,-38 10,-32 250,-32
  250,32 10,32 10,38 -10,38 -10,32 -250,32
track up from 0,0 heading 0 straight 2000
track down from 2030,70 heading 180 straight 2000
END

expect_settled long 'passing p up and down' 'collision  *10.001  to  *1650.000'
