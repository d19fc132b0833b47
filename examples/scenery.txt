area platform 50,-21 520,-21 520,-80 50,-80
area goods-shed 20,136 160,136 160,230 20,230
wall tunnel thickness 4
  -452,765 -500,696 -536,619 -558,537 -566,452 -558,368 -536,286 -500,209 -452,139
post signal 700,24 diameter 1.5
post mast 1158,452 diameter 2
