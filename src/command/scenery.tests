// What the command reports about posts, walls and areas.
import server/scenarios { CommandResult }
import ../main { run_layout, run_with, with_tool }

test "the first layout in README.md gives the report that's shown there" with scenarios {
  text = """
    gap 3
    wagon coach pivots 190 body 280 34
    track main from 0,0 heading 0 straight 600 arc left 450 angle 90
    area platform 50,-22 300,-22 300,-80 50,-80
    post signal 700,24 diameter 1.5
    """

  expect run_layout(text) == CommandResult {
    exit_code: 1,
    stdout: """
      Required gap: 3 mm
      Track main: 1306.858 mm, open, ends at 1050.000,450.000 heading 90.000

      Obstacle  Verdict      Smallest gap  Wagon  Track  Position  Near
      platform  clear      4.999 to 5.001  coach  main    139.427  300.0,-22.0
      signal    collision               0  coach  main    479.423  700.0,24.0

      signal, passed by coach on main: smallest gap 0
        uncertain  463.207  to  463.208  near 700.0,24.0
        too close  463.208  to  479.423  near 700.0,24.0
        collision  479.423  to  728.055  near 700.0,24.0
        too close  728.055  to  739.252  near 700.0,24.0
        uncertain  739.252  to  739.253  near 700.0,24.0

      Result: COLLISION (obstacles: 1 collision, 1 clear)

      """,
  }
}

test "a collision is located, and the other obstacles are still bounded" with scenarios {
  with_tool(() => {
    expect run_with("post signal 500.0005,14 diameter 0\nwall fence 600,-19.2345 700,-40")
      == CommandResult {
        exit_code: 1,
        stdout: """
          Required gap: 3 mm
          Track main: 1000.000 mm, open, ends at 1000.000,0.000 heading 0.000

          Obstacle  Verdict      Smallest gap  Wagon  Track  Position  Near
          signal    collision               0  coach  main    160.001  500.0,14.0
          fence     clear      4.234 to 4.235  coach  main    360.000  600.0,-19.2

          signal, passed by coach on main: smallest gap 0
            uncertain  157.000  to  157.001  near 500.0,14.0
            too close  157.001  to  160.001  near 500.0,14.0
            collision  160.001  to  560.000  near 500.0,14.0
            too close  560.000  to  563.000  near 500.0,14.0
            uncertain  563.000  to  563.001  near 500.0,14.0

          Result: COLLISION (obstacles: 1 collision, 1 clear)

          """,
      }
  })
}

test "a collision stops where a long jib swings clear" with scenarios {
  text = """
    gap 0
    track main from 0,0 heading 0 straight 51
      arc left 300 length 100 arc right 300 length 200 arc left 300 length 100 straight 51
    wagon crane pivots 100 outline 0,-5 1000,0 0,5
    area shed 500,-68 994,-68 994,72 500,72
    """

  expect run_layout(text) == CommandResult {
    exit_code: 1,
    stdout: """
      Required gap: 0 mm
      Track main: 502.000 mm, open, ends at 494.634,0.000 heading 0.000

      Obstacle  Verdict    Smallest gap  Wagon  Track  Position  Near
      shed      collision             0  crane  main      0.000  994.0,39.7

      shed, passed by crane on main: smallest gap 0
        collision    0.000  to   50.355  near 994.0,39.7
        uncertain   50.355  to   50.356  near 500.0,72.0
        uncertain  150.738  to  150.739  near 500.0,72.0
        collision  150.739  to  401.861  near 500.0,72.0

      Result: COLLISION (obstacles: 1 collision)

      """,
  }
}

test "a clear run still says if the limit kept its smallest gap vague" with scenarios {
  with_tool(() => {
    stopped = run_with("post signal 500,50 diameter 0", "--limit 1")
    expect stopped.exit_code == 0 and stopped.stdout.contains("stopped at the limit")
  })
}

test "a wall at exactly the required gap is uncertain all along" with scenarios {
  text = """
    gap 3
    wagon coach pivots 280 body 400 30
    track main from 0,0 heading 0 straight 1000
    wall fence thickness 4 -100,20 1100,20
    """

  expect run_layout(text) == CommandResult {
    exit_code: 3,
    stdout: """
      Required gap: 3 mm
      Track main: 1000.000 mm, open, ends at 1000.000,0.000 heading 0.000

      Obstacle  Verdict      Smallest gap  Wagon  Track  Position  Near
      fence     uncertain  2.999 to 3.001  coach  main      0.000  340.0,20.0

      fence, passed by coach on main: smallest gap 2.999 to 3.001
        uncertain  0.000  to  720.000  near 340.0,20.0

      Result: UNCERTAIN (obstacles: 1 uncertain)

      """,
  }
}

test "a wagon that's only too close when it's reversed is named so" with scenarios {
  text = """
    gap 3  # millimeters
    wagon spreader pivots 100 outline -70,-16 70,-16 70,24 -70,24
    # An oval with eased curves.
    track oval from 0,0 heading 0
      straight 600
      transition straight to left 450 angle 10
      arc left 450 angle 160
      transition left 450 to straight angle 10
      straight 600
      transition straight to left 450 angle 10
      arc left 450 angle 160
      transition left 450 to straight angle 10
      loop
    wall tunnel thickness 3 250.0005,-27 350.0005,-27
    """

  expect run_layout(text.replace("\n", "\r\n")) == CommandResult {
    exit_code: 1,
    stdout: """
      Required gap: 3 mm
      Track oval: 4341.593 mm, a loop

      Obstacle  Verdict      Smallest gap  Wagon                Track  Position  Near
      tunnel    too close  1.499 to 1.501  spreader (reversed)  oval    135.674  250.0,-27.0

      tunnel, passed by spreader (reversed) on oval: smallest gap 1.499 to 1.501
        uncertain  126.646  to  126.647  near 250.0,-27.0
        too close  126.647  to  373.354  near 250.0,-27.0
        uncertain  373.354  to  373.355  near 350.0,-27.0

      Result: TOO CLOSE (obstacles: 1 too close)

      """,
  }
}
