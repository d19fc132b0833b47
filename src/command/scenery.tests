// What the command reports about posts, walls and areas.
import server/scenarios { CommandResult }
import ../main { run_layout, run_with, with_tool }

test "a collision is located, and the other obstacles are still bounded" with scenarios {
  with_tool(() => {
    expect run_with("post signal 500.0005,14 diameter 0\nwall fence 600,-19.2345 700,-40")
      == CommandResult {
        exit_code: 1,
        stdout: """
          Required gap: 3 mm
          Track main: 1000.000 mm, open, ends at 1000.000,0.000 heading 0.000

          Obstacle  Verdict      Smallest gap  Wagon  Track  Position  Near
          signal    collision               0  coach  main    160.001  500.0,14.0
          fence     clear      4.234 to 4.235  coach  main    360.000  600.0,-19.2

          signal, passed by coach on main: smallest gap 0
            uncertain  157.000  to  157.001  near 500.0,14.0
            too close  157.001  to  160.001  near 500.0,14.0
            collision  160.001  to  560.000  near 500.0,14.0
            too close  560.000  to  563.000  near 500.0,14.0
            uncertain  563.000  to  563.001  near 500.0,14.0

          Result: COLLISION (obstacles: 1 collision, 1 clear)

          """,
      }
  })
}

test "a collision stops where a long jib swings clear" with scenarios {
  text = """
    gap 0
    track main from 0,0 heading 0 straight 51
      arc left 300 length 100 arc right 300 length 200 arc left 300 length 100 straight 51
    wagon crane pivots 100 outline 0,-5 1000,0 0,5
    area shed 500,-68 994,-68 994,72 500,72
    """

  expect run_layout(text) == CommandResult {
    exit_code: 1,
    stdout: """
      Required gap: 0 mm
      Track main: 502.000 mm, open, ends at 494.634,0.000 heading 0.000

      Obstacle  Verdict    Smallest gap  Wagon  Track  Position  Near
      shed      collision             0  crane  main      0.000  994.0,39.7

      shed, passed by crane on main: smallest gap 0
        collision    0.000  to   50.355  near 994.0,39.7
        uncertain   50.355  to   50.356  near 500.0,72.0
        uncertain  150.738  to  150.739  near 500.0,72.0
        collision  150.739  to  401.861  near 500.0,72.0

      Result: COLLISION (obstacles: 1 collision)

      """,
  }
}

test "a clear run still says if the limit kept its smallest gap vague" with scenarios {
  with_tool(() => {
    stopped = run_with("post signal 500,50 diameter 0", "--limit 1")
    expect stopped.exit_code == 0 and stopped.stdout.contains("stopped at the limit")
  })
}
