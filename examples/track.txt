# An oval with eased curves, and a siding inside it.
track main from 0,0 heading 0
  straight 600
  transition straight to left 450 angle 10
  arc left 450 angle 160
  transition left 450 to straight angle 10
  straight 600
  transition straight to left 450 angle 10
  arc left 450 angle 160
  transition left 450 to straight angle 10
  loop

track siding from -50,110 heading 0
  straight 250
  arc left 500 angle 25
  transition left 500 to right 500 length 150
  arc right 500 angle 25
