gap 3

wagon coach pivots 190 body 280 34

# The jib sticks out at one end.
wagon crane pivots 90 outline
  -70,-16 70,-16 70,-4 125,-2 125,2 70,4 70,16 -70,16
