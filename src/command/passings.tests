// Wagons that pass each other. What a keep does to a passing is in keeps.tests.
import server/scenarios { CommandResult, read_file, run_command, write_file }
import ../main { refused, run_layout, run_with, with_tool }

test "coaches that overlap on a double track collide all the way round" with scenarios {
  text = """
    gap 3
    wagon coach pivots 210 body 303 36
    track inner from 371,0 heading 90 arc left 371 angle 360
    track outer from 421,0 heading 90 arc left 421 angle 360
    passing double inner and outer
    """

  expect run_layout(text) == CommandResult {
    exit_code: 1,
    stdout: """
      Required gap: 3 mm
      Track inner: 2331.062 mm, a loop
      Track outer: 2645.221 mm, a loop

      Passing  Verdict    Smallest gap  Wagon  Track  Wagon  Track
      double   collision             0  coach  inner  coach  outer

      double, coach on inner passing outer: smallest gap 0
        collision  0.000  to  2331.062  at 371.0,0.0

      double, coach on outer passing inner: smallest gap 0
        collision  0.000  to  2645.221  at 421.0,0.0

      Result: COLLISION (obstacles: none; passings: 1 collision)

      """,
  }
}

test "a passing may come before its tracks, and pairs wagons of different kinds" with scenarios {
  with_tool(() => {
    write_file("pairs.txt", "passing double up and down")
    write_file(
      "layout.txt",
      """
        gap 3
        wagon coach pivots 210 body 303 36
        wagon crane pivots 90 body 246 32
        track up from 0,0 heading 0 straight 400 transition straight to left 371 angle 10 arc left 371 angle 80 straight 400
        track down from 902,773 heading 270 straight 400 arc right 438 angle 90 straight 464
        post signal 200,30 diameter 2
        """,
    )
    expect run_command("pairs.txt layout.txt") == CommandResult {
      exit_code: 0,
      stdout: """
        Required gap: 3 mm
        Track up: 1447.517 mm, open, ends at 835.686,772.882 heading 90.000
        Track down: 1552.009 mm, open, ends at 0.000,-65.000 heading 180.000

        Obstacle  Verdict      Smallest gap  Wagon  Track  Position  Near
        signal    clear    10.999 to 11.001  coach  up        0.000  200.0,30.0

        Passing  Verdict  Smallest gap  Wagon  Track  Wagon  Track
        double   clear    3.06 to 3.07  crane  up     coach  down

        Result: CLEAR (obstacles: 1 clear; passings: 1 clear)

        """,
    }
  })
}

test "a passing tries each wagon both ways, and can decide the result" with scenarios {
  text = """
    gap 3
    wagon van pivots 90 body 140 32
    wagon spreader pivots 100 outline -70,-16 70,-16 70,24 -70,24
    track up from 0,0 heading 0 straight 1000
    track down from 0,50 heading 0 straight 1000
    passing station up and down
    post lamp 500,-40 diameter 2
    """

  expect run_layout(text) == CommandResult {
    exit_code: 1,
    stdout: """
      Required gap: 3 mm
      Track up: 1000.000 mm, open, ends at 1000.000,0.000 heading 0.000
      Track down: 1000.000 mm, open, ends at 1000.000,50.000 heading 0.000

      Obstacle  Verdict      Smallest gap  Wagon                Track  Position  Near
      lamp      clear    14.999 to 15.001  spreader (reversed)  up      450.000  500.0,-40.0

      Passing  Verdict    Smallest gap  Wagon     Track  Wagon                Track
      station  too close  1.99 to 2.01  spreader  up     spreader (reversed)  down

      station, spreader on up passing down: smallest gap 1.99 to 2.01
        too close  0.000  to  900.000  at 0.0,0.0

      station, spreader (reversed) on down passing up: smallest gap 1.99 to 2.01
        too close  0.000  to  900.000  at 0.0,50.0

      Result: TOO CLOSE (obstacles: 1 clear; passings: 1 too close)

      """,
  }
}

test "a wagon that's far enough into a siding is clear" with scenarios {
  text = """
    gap 3
    wagon coach pivots 210 body 303 36
    track main from 0,0 heading 0 straight 2000
    track siding from 300,0 heading 0 straight 300 arc left 900 angle 14 arc right 900 angle 14 straight 700
    passing parked main and siding from 630
    """

  expect run_layout(text) == CommandResult {
    exit_code: 0,
    stdout: """
      Required gap: 3 mm
      Track main: 2000.000 mm, open, ends at 2000.000,0.000 heading 0.000
      Track siding: 1439.823 mm, open, ends at 1735.459,53.468 heading 0.000

      Passing  Verdict  Smallest gap  Wagon  Track  Wagon  Track
      parked   clear    9.30 to 9.31  coach  main   coach  siding

      Result: CLEAR (obstacles: none; passings: 1 clear)

      """,
  }
}

test "positions on a part of a track are counted from the track's start" with scenarios {
  text = """
    gap 3
    wagon coach pivots 280 body 400 30
    track main from 0,0 heading 0 straight 1000
    track cross from 500.0004,-500.0004 heading 90 straight 1000
    passing diamond main to 800 and cross from 100
    """

  expect run_layout(text) == CommandResult {
    exit_code: 1,
    stdout: """
      Required gap: 3 mm
      Track main: 1000.000 mm, open, ends at 1000.000,0.000 heading 0.000
      Track cross: 1000.000 mm, open, ends at 500.000,500.000 heading 90.000

      Passing  Verdict    Smallest gap  Wagon  Track  Wagon  Track
      diamond  collision             0  coach  main   coach  cross

      diamond, coach on main passing cross: smallest gap 0
        uncertain  142.000  to  142.002  at 142.0,0.0
        too close  142.002  to  145.001  at 142.0,0.0
        collision  145.001  to  520.000  at 145.0,0.0

      diamond, coach on cross passing main: smallest gap 0
        uncertain  142.000  to  142.001  at 500.0,-358.0
        too close  142.001  to  145.001  at 500.0,-358.0
        collision  145.001  to  575.000  at 500.0,-355.0
        too close  575.000  to  578.000  at 500.0,75.0
        uncertain  578.000  to  578.002  at 500.0,78.0

      Result: COLLISION (obstacles: none; passings: 1 collision)

      """,
  }
}

test "a dogbone passes itself" with scenarios {
  text = """
    gap 3
    wagon coach pivots 210 body 300 36
    track bone from 0,0 heading 0 straight 1000 arc right 500 angle 57 arc left 500 angle 294 arc right 500 angle 57 straight 1000
    passing waist bone to 1600 and bone from 4000
    """

  expect run_layout(text) == CommandResult {
    exit_code: 0,
    stdout: """
      Required gap: 3 mm
      Track bone: 5560.472 mm, open, ends at 0.000,89.278 heading 180.000

      Passing  Verdict    Smallest gap  Wagon  Track  Wagon  Track
      waist    clear    32.11 to 32.12  coach  bone   coach  bone

      Result: CLEAR (obstacles: none; passings: 1 clear)

      """,
  }
}

const ring_and_spur = """
  gap 3
  wagon coach pivots 280 body 400 30
  track ring from 0,0 heading 0 arc left 500 angle 360
  track spur from 0,500 heading -90 straight 380

  """

test "a part that covers a whole loop has wagons that stand over its joint" with scenarios {
  text = ring_and_spur + """
    passing p ring from 0 and spur
    passing q spur and ring to 3141.593
    passing r ring from 0 to 3141.593 and spur
    """

  expect run_layout(text) == CommandResult {
    exit_code: 0,
    stdout: """
      Required gap: 3 mm
      Track ring: 3141.593 mm, a loop
      Track spur: 380.000 mm, open, ends at 0.000,120.000 heading 270.000

      Passing  Verdict    Smallest gap  Wagon  Track  Wagon  Track
      p        clear    24.74 to 24.75  coach  ring   coach  spur
      q        clear    24.74 to 24.75  coach  spur   coach  ring
      r        clear    24.74 to 24.75  coach  ring   coach  spur

      Result: CLEAR (obstacles: none; passings: 3 clear)

      """,
  }

  changed = text.replace("straight 380", "straight 410")

  expect run_layout(changed).stdout.contains("passings: 3 collision")
}

test "any other part of a loop stops at its joint" with scenarios {
  text = ring_and_spur + "passing p ring from 20 and spur\npassing q ring from 0 to 3000 and spur\n"

  expect run_layout(text) == CommandResult {
    exit_code: 0,
    stdout: """
      Required gap: 3 mm
      Track ring: 3141.593 mm, a loop
      Track spur: 380.000 mm, open, ends at 0.000,120.000 heading 270.000

      Passing  Verdict    Smallest gap  Wagon  Track  Wagon  Track
      p        clear    38.39 to 38.41  coach  ring   coach  spur
      q        clear    38.39 to 38.41  coach  ring   coach  spur

      Result: CLEAR (obstacles: none; passings: 2 clear)

      """,
  }
}

const lookouts = """
  gap 3
  wagon brake pivots 60 outline -50,-18 -10,-18 -10,-22 10,-22 10,-18 50,-18
    50,18 10,18 10,22 -10,22 -10,18 -50,18
  track main from 0,0 heading 0 straight 1000
  track siding from 200,40 heading 0 straight 800

  """

// These use a low limit, so that they fail quickly. test/touching.sh uses the default one.
test "a lookout that only touches another wagon's side is too close" with scenarios {
  expect run_layout(lookouts + "passing p main from 145 to 235 and siding to 80\n", "--limit 500")
    == CommandResult {
      exit_code: 1,
      stdout: """
        Required gap: 3 mm
        Track main: 1000.000 mm, open, ends at 1000.000,0.000 heading 0.000
        Track siding: 800.000 mm, open, ends at 1000.000,40.000 heading 0.000

        Passing  Verdict    Smallest gap  Wagon  Track  Wagon  Track
        p        too close  0.00 to 0.01  brake  main   brake  siding

        p, brake on main passing siding: smallest gap 0.00 to 0.01
          too close  145.000  to  175.000  at 145.0,0.0

        p, brake on siding passing main: smallest gap 0.00 to 0.01
          too close  0.000  to  20.000  at 200.0,40.0

        Result: TOO CLOSE (obstacles: none; passings: 1 too close)

        """,
    }
}

test "such a lookout collides from where it reaches the other's lookout" with scenarios {
  whole = run_layout(lookouts + "passing p main and siding\n", "--limit 500").stdout
  expect whole.contains("collision  180.001  to  940.000") and not whole.contains("limit")

  text = """
    gap 3
    wagon brake pivots 350 outline -250,-32 -10,-32 -10,-38 10,-38 10,-32 250,-32
      250,32 10,32 10,38 -10,38 -10,32 -250,32
    track up from 0,0 heading 0 straight 2000
    track down from 2030,70 heading 180 straight 2000
    passing p up and down
    """

  long = run_layout(text, "--limit 500").stdout
  expect long.count("collision  10.001  to  1650.000") == 2 and not long.contains("limit")
}

test "the limit bounds a passing's work too, and the report says so" with scenarios {
  with_tool(() => {
    crossing =
      "track side from 500,-500 heading 90 straight 1000 passing diamond main and side from 20"
    stopped = run_with(crossing, "--limit 1")
    expect stopped.exit_code == 3 and stopped.stdout.ends_with("""
        uncertain  20.000  to  720.000  at 500.0,-480.0
        Subdividing stopped at the limit, which --limit raises.

      Result: UNCERTAIN (obstacles: none; passings: 1 uncertain)

      """)
    expect run_with(crossing, "--limit {Int.max_value()}") == run_with(crossing)
  })
}

test "runs that reach the limit are listed for scenery and then for passings" with scenarios {
  text = """
    gap 3
    wagon coach pivots 280 body 400 30
    track main from 0,0 heading 0 straight 1000
    track cross from 500.0004,-500.0004 heading 90 straight 1000
    post signal 500,0 diameter 0
    passing diamond main and cross from 20
    """

  expect run_layout(text, "--limit 1") == CommandResult {
    exit_code: 3,
    stdout: """
      Required gap: 3 mm
      Track main: 1000.000 mm, open, ends at 1000.000,0.000 heading 0.000
      Track cross: 1000.000 mm, open, ends at 500.000,500.000 heading 90.000

      Obstacle  Verdict        Smallest gap  Wagon  Track  Position  Near
      signal    uncertain  0.000 to 160.702  coach  main      0.000  500.0,0.0

      Passing  Verdict      Smallest gap  Wagon  Track  Wagon  Track
      diamond  uncertain  0.00 to 191.45  coach  main   coach  cross

      signal, passed by coach on main: smallest gap 0.000 to 160.702
        uncertain  0.000  to  720.000  near 500.0,0.0
        Subdividing stopped at the limit, which --limit raises.

      signal, passed by coach on cross: smallest gap 0.000 to 160.702
        uncertain  0.000  to  720.000  near 500.0,0.0
        Subdividing stopped at the limit, which --limit raises.

      diamond, coach on main passing cross: smallest gap 0.00 to 191.45
        uncertain  0.000  to  720.000  at 0.0,0.0
        Subdividing stopped at the limit, which --limit raises.

      diamond, coach on cross passing main: smallest gap 0.00 to 191.45
        uncertain  20.000  to  720.000  at 500.0,-480.0
        Subdividing stopped at the limit, which --limit raises.

      Result: UNCERTAIN (obstacles: 1 uncertain; passings: 1 uncertain)

      """,
  }
}

const end_to_end = "track side from 1122,0 heading 0 straight 1000 passing <ends> side and main"

test "the drawing outlines and labels both wagons of a passing, in its color" with scenarios {
  with_tool(() => {
    expect run_with(end_to_end, "--svg plan.svg").exit_code == 1
    svg = read_file("plan.svg") else panic("there's no drawing")
    for (rear, front) in [(660, 1060), (1062, 1462)] {
      corners = "M{rear}.00,15.00 {front}.00,15.00 {front}.00,-15.00 {rear}.00,-15.00Z"
      expect svg.contains("<path d='{corners}' fill='none' stroke='#e67700'")
    }

    for text in ["fill='#e67700'>", ">&lt;ends&gt;: too close<", ">coach, gap 1.99 to 2.01<"] {
      expect svg.count(text) == 2
    }
  })
}

test "a mistaken passing is refused with its own file and first line" with scenarios {
  beyond = "is beyond the end of track main, which is 1000.000 mm long"
  backward = "on track main, 'from' must be below 'to', which is the track's end if it's left out"
  too_short = "must be longer than the pivots of wagon coach need to stand on it"
  overlap = "a: the two parts of track main overlap"
  cases: List<(Text, Text)> = [
    ("a main and sidng from 630", "a: there's no track sidng"),
    ("a mian and side", "a: there's no track mian"),
    ("a main and side passing a side and main", "a: the name 'a' is already used"),
    ("lamp main and side", "lamp: the name 'lamp' is already used"),
    ("a main and side\npost a 0,0 diameter 1", "a: the name 'a' is already used"),
    ("a main\nfrom -0.0001 and side", "a: the distance -0.0001 is negative"),
    ("a side and main to -5", "a: the distance -5 is negative"),
    ("a main to 1000.0011 and side", "a: the distance 1000.0011 {beyond}"),
    ("a side and\nmain from 1200", "a: the distance 1200 {beyond}"),
    ("a main from 400 to 400 and side", "a: {backward}"),
    ("a main from 900 to 100 and side", "a: {backward}"),
    ("a main to 0 and side", "a: {backward}"),
    ("a main from 1000.0005 and side", "a: {backward}"),
    ("a main and side from 800 to 1000", "a: its part of track side {too_short}"),
    ("a main from 1000.0002 to 1000.001 and side", "a: its part of track main {too_short}"),
    (
      "a main and stub track stub from 0,99 heading 0 straight 9",
      "a: its part of track stub {too_short}",
    ),
    ("a main and main", overlap),
    ("a main to 500.0001 and main from 500", overlap),
    ("a main from 300 to 700 and main", overlap),
  ]

  (statement, message) = cases[each(0..cases.size)]
  with_tool(() => {
    write_file("pairs", "post lamp 0,500 diameter 1\npassing {statement}")
    write_file("side", "track side from 0,50 heading 0 straight 1000")
    expect run_command("track pairs stock side --svg plan.svg")
      == refused("pairs:2: passing {message}")
    expect read_file("plan.svg") is none
  })
}

test "of two passings with one name, the later is refused" with scenarios {
  with_tool(() => {
    statement = "passing a main to 500 and main from 500\n"
    expect run_with(statement + statement)
      == refused("scenery:2: passing a: the name 'a' is already used")
  })
}
