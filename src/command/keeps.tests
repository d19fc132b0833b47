// Keeping a wagon off a track. What that does to a joint is in joints.tests.
import server/scenarios { CommandResult, read_file, run_command, write_file }
import ../main { coach_and_van, refused, run_layout, run_with, with_tool }

test "a wagon isn't checked against scenery on a track that it's kept off" with scenarios {
  text = coach_and_van + """
    track main from 0,0 heading 0 straight 1500
    track spur from 300,0 heading 0 straight 300 arc left 250 angle 90 straight 300
    keep coach off spur
    post signal -80,30 diameter 1
    post crane 753,97 diameter 4
    """

  expect run_layout(text) == CommandResult {
    exit_code: 0,
    stdout: """
      Required gap: 3 mm
      Track main: 1500.000 mm, open, ends at 1500.000,0.000 heading 0.000
      Track spur: 992.699 mm, open, ends at 850.000,550.000 heading 90.000; not for coach

      Obstacle  Verdict      Smallest gap  Wagon  Track  Position  Near
      signal    clear    35.084 to 35.086  coach  main      0.000  -80.0,30.0
      crane     clear    12.318 to 12.319  van    spur    466.121  753.0,97.0

      Result: CLEAR (obstacles: 2 clear)

      """,
  }
}

test "a keep may come first and be repeated, and hides no other collision" with scenarios {
  with_tool(() => {
    write_file("rules.txt", "keep coach off spur\nkeep coach off spur\n")
    text = coach_and_van + """
      track main from 0,0 heading 0 straight 1500
      track spur from 300,0 heading 0 straight 300 arc left 250 angle 90 straight 300
      post signal -40,10 diameter 1
      post keep 850,570 diameter 2
      """

    write_file("layout.txt", text)
    expect run_command("rules.txt layout.txt") == CommandResult {
      exit_code: 1,
      stdout: """
        Required gap: 3 mm
        Track main: 1500.000 mm, open, ends at 1500.000,0.000 heading 0.000
        Track spur: 992.699 mm, open, ends at 850.000,550.000 heading 90.000; not for coach

        Obstacle  Verdict    Smallest gap  Wagon  Track  Position  Near
        signal    collision             0  coach  main      0.000  -40.0,10.0
        keep      collision             0  van    spur    924.200  850.0,570.0

        signal, passed by coach on main: smallest gap 0
          collision  0.000  to   6.999  near -40.0,10.0
          too close  6.999  to   9.999  near -40.0,10.0
          uncertain  9.999  to  10.001  near -40.0,10.0

        keep, passed by van on spur: smallest gap 0
          uncertain  921.199  to  921.200  near 850.0,570.0
          too close  921.200  to  924.200  near 850.0,570.0
          collision  924.200  to  932.699  near 850.0,570.0

        Result: COLLISION (obstacles: 2 collision)

        """,
    }
  })
}

test "a wagon needn't fit a track that it's kept off" with scenarios {
  text = coach_and_van + """
    wagon loco pivots 120 outline -95,-17 90,-17 100,-10 100,10 90,17 -95,17
    track main from 0,0 heading 0 straight 1500
    track tram from 100,400 heading 90 arc left 100 angle 360
    track stub from 0,-200 heading 0 straight 100
    keep loco off tram
    keep coach off tram
    keep coach off stub
    keep loco off stub
    post clock 0,430 diameter 20
    post buffer -50,-230 diameter 2
    """

  expect run_layout(text) == CommandResult {
    exit_code: 0,
    stdout: """
      Required gap: 3 mm
      Track main: 1500.000 mm, open, ends at 1500.000,0.000 heading 0.000
      Track tram: 628.319 mm, a loop; not for coach, loco
      Track stub: 100.000 mm, open, ends at 100.000,-200.000 heading 0.000; not for coach, loco

      Obstacle  Verdict      Smallest gap  Wagon  Track  Position  Near
      clock     clear    37.893 to 37.895  van    tram    126.551  0.0,430.0
      buffer    clear    24.739 to 24.740  van    stub      0.000  -50.0,-230.0

      Result: CLEAR (obstacles: 2 clear)

      """,
  }
}

test "a wagon doesn't stand in a passing on a track that it's kept off" with scenarios {
  text = coach_and_van + """
    track inner from 371,0 heading 90 arc left 371 angle 360
    track outer from 428,0 heading 90 arc left 428 angle 360
    passing double inner and outer
    keep coach off outer
    """

  expect run_layout(text) == CommandResult {
    exit_code: 0,
    stdout: """
      Required gap: 3 mm
      Track inner: 2331.062 mm, a loop
      Track outer: 2689.203 mm, a loop; not for coach

      Passing  Verdict  Smallest gap  Wagon  Track  Wagon  Track
      double   clear    6.08 to 6.09  coach  inner  van    outer

      Result: CLEAR (obstacles: none; passings: 1 clear)

      """,
  }
}

test "a track's line names each wagon that's kept off it once, as they were defined"
    with scenarios {
  with_tool(() => {
    ran = run_with("""
      keep off off keep keep coach off keep keep van off keep keep off off keep
      wagon van pivots 60 body 115 35 wagon tub pivots 20 body 40 20 wagon off pivots 90 body 140 32
      track keep from 0,500 heading 0 arc left 500 angle 360
      post signal 500,50 diameter 1
      """)
    expect ran.stdout.lines()[1..3] == [
      "Track main: 1000.000 mm, open, ends at 1000.000,0.000 heading 0.000",
      "Track keep: 3141.593 mm, a loop; not for coach, van, off",
    ]
  })
}

const disused = "track old from 0,9000 heading 0 straight 9 keep coach off old "

test "a track that no wagon may use is still listed, and drawn within the picture" with scenarios {
  with_tool(() => {
    ran = run_with(disused + "post signal 500,50 diameter 1", "--svg plan.svg")
    expect ran.exit_code == 0
    expect ran.stdout.lines()[2]
      == "Track old: 9.000 mm, open, ends at 9.000,9000.000 heading 0.000; not for coach"

    svg = read_file("plan.svg") else panic("there's no drawing")
    expect svg.count("fill='#c5d9ec'") == 1 and svg.contains(" 9.00,-9000.00' fill='none'")
    expect svg.contains("viewBox='-1502.40 -9540.90 4004.80 10096.80'")
  })
}

test "scenery or a passing that's left with no wagon is refused" with scenarios {
  with_tool(() => {
    expect run_with(disused + "keep coach off main post signal 500,0 diameter 1")
      == refused("every wagon is kept off every track, so there's nothing to check")
    expect run_with(disused + "\npassing a {each("main and old", "old and main")}")
      == refused("scenery:2: passing a: every wagon is kept off track old")
  })
}

test "a keep with an unknown name is refused with its own file and first line" with scenarios {
  (statement, message) = each(
    ("couch off main", "couch off main: there's no wagon couch"),
    ("\ncoach off\nsiding", "coach off siding: there's no track siding"),
    ("main off coach", "main off coach: there's no wagon main"),
  )

  // The slip is what's reported, and not the misfit that the statement was meant to prevent.
  with_tool(() => {
    write_file("stub", "track stub from 0,99 heading 0 straight 9 passing a main and stub")
    write_file("rules", "keep coach off main\nkeep {statement}")
    expect run_command("track stub rules stock --svg plan.svg")
      == refused("rules:2: keep {message}")
    expect read_file("plan.svg") is none
  })
}
