// These tests run the real main on a simulated machine.
import file_details
import system
import tasks
import server/scenarios { CommandResult, read_file, run_command, write_file }

const track = "track main from 0,0 heading 0\n  straight 1000\n"
const stock = "gap 3\nwagon coach pivots 280 body 400 30\n"

fn run_with(scenery: Str, options: Str = "") -> CommandResult {
  write_file("scenery", scenery)
  run_command("track stock scenery {options}")
}

fn with_tool(scene: fn()) {
  scenarios.run(main, autostart: false, files: [("track", track), ("stock", stock)], scene)
}

// Runs the command on this text alone, which is in layout.txt.
fn run_layout(text: Str, options: Str = "") -> CommandResult {
  var ran = CommandResult {}
  with_tool(() => {
    write_file("layout.txt", text)
    ran = run_command("layout.txt {options}")
  })

  ran
}

test "a collision is located, and the other obstacles are still bounded" with scenarios {
  with_tool(() => {
    expect run_with("post signal 500.0005,14 diameter 0\nwall fence 600,-19.2345 700,-40")
      == CommandResult {
        exit_code: 1,
        stdout: """
          Required gap: 3 mm
          Track main: 1000.000 mm, open, ends at 1000.000,0.000 heading 0.000

          Obstacle  Verdict      Smallest gap  Wagon  Track  Position  Near
          signal    collision               0  coach  main    160.001  500.0,14.0
          fence     clear      4.234 to 4.235  coach  main    360.000  600.0,-19.2

          signal, passed by coach on main: smallest gap 0
            uncertain  157.000  to  157.001  near 500.0,14.0
            too close  157.001  to  160.001  near 500.0,14.0
            collision  160.001  to  560.000  near 500.0,14.0
            too close  560.000  to  563.000  near 500.0,14.0
            uncertain  563.000  to  563.001  near 500.0,14.0

          Result: COLLISION (obstacles: 1 collision, 1 clear)

          """,
      }
  })
}

test "a collision stops where a long jib swings clear" with scenarios {
  text = """
    gap 0
    track main from 0,0 heading 0 straight 51
      arc left 300 length 100 arc right 300 length 200 arc left 300 length 100 straight 51
    wagon crane pivots 100 outline 0,-5 1000,0 0,5
    area shed 500,-68 994,-68 994,72 500,72
    """

  expect run_layout(text) == CommandResult {
    exit_code: 1,
    stdout: """
      Required gap: 0 mm
      Track main: 502.000 mm, open, ends at 494.634,0.000 heading 0.000

      Obstacle  Verdict    Smallest gap  Wagon  Track  Position  Near
      shed      collision             0  crane  main      0.000  994.0,39.7

      shed, passed by crane on main: smallest gap 0
        collision    0.000  to   50.355  near 994.0,39.7
        uncertain   50.355  to   50.356  near 500.0,72.0
        uncertain  150.738  to  150.739  near 500.0,72.0
        collision  150.739  to  401.861  near 500.0,72.0

      Result: COLLISION (obstacles: 1 collision)

      """,
  }
}

test "each verdict has its exit code" with scenarios {
  with_tool(() => {
    expect run_with("post signal 500,19 diameter 1").exit_code == 0
    expect run_with("post signal 500,18 diameter 1").exit_code == 1
    expect run_with("post signal 500,18.5 diameter 1").exit_code == 3

    stopped = run_with("post signal 500,0 diameter 0", "--limit 1")
    expect stopped.exit_code == 3 and stopped.stdout.contains("uncertain  0.000  to  720.000")
    expect stopped.stdout.contains("stopped at the limit")
  })
}

test "a clear run still says if the limit kept its smallest gap vague" with scenarios {
  with_tool(() => {
    stopped = run_with("post signal 500,50 diameter 0", "--limit 1")
    expect stopped.exit_code == 0 and stopped.stdout.contains("stopped at the limit")
  })
}

fn refused(message: Str) -> CommandResult {
  CommandResult { exit_code: 2, stderr: "clearance: {message}\n" }
}

test "bad input is refused, with no report" with scenarios {
  with_tool(() => {
    expect run_command("track nowhere") == refused("nowhere: no such file or folder")
    expect run_with("") == refused("the files have no post, wall or area")
    expect run_with("\npost a 1,1 radius 2")
      == refused("scenery:2: expected 'diameter', but found 'radius'")
    expect run_with(
      "post a 1,1 diameter 2 track tram from 0,0 heading 0 arc left 140 angle 270"
    ).stderr.contains("diameter of the tightest curve on track tram")
    expect run_with("post a 1,1 diameter 2", "--limit 0").exit_code == 2
    expect run_command("").exit_code == 2
  })
}

test "a track that leads onto track without overlapping it is refused" with scenarios {
  (tracks, scenery, names) = each(
    (
      "track main from 0,0 heading 0 straight 1500 "
        + "track branch from 600,0 heading 0 arc left 500 angle 60",
      "post signal 600,20 diameter 1",
      "the start of track branch, at 600.000,0.000, leads onto track main",
    ),
    (
      "track eastern from 0,-500 heading 0 arc left 500 angle 90 "
        + "track northern from 0,500 heading 0 arc right 500 angle 90",
      "post signal 470,0 diameter 1",
      "the end of track eastern, at 500.000,0.000, leads onto track northern",
    ),
  )

  with_tool(() => {
    write_file("track", tracks)
    expect run_with(scenery, "--svg plan.svg") == refused(
      "{names}, and no wagon would be run over that joint. Overlap the tracks by 280 mm, measured "
        + "in a straight line from there"
    )
    expect read_file("plan.svg") is none
  })
}

test "a circle that misses closing is refused" with scenarios {
  with_tool(() => {
    write_file("track", "track circle from 500,0 heading 90 arc left 500 angle 359.99")
    expect run_with("post signal 470,0 diameter 1") == refused(
      "the start of track circle, at 500.000,0.000, leads onto track circle, and no wagon would be "
        + "run over that joint. Close the loop, or overlap the track with itself by 280 mm, "
        + "measured in a straight line from there"
    )
  })
}

test "a turnout whose tracks overlap is swept" with scenarios {
  with_tool(() => {
    write_file(
      "track",
      """
        track main from 0,0 heading 0 straight 1500
        track branch from 300,0 heading 0 straight 300 arc left 500 angle 60
        """,
    )
    expect run_with("post signal 600,20 diameter 1") == CommandResult {
      exit_code: 1,
      stdout: """
        Required gap: 3 mm
        Track main: 1500.000 mm, open, ends at 1500.000,0.000 heading 0.000
        Track branch: 823.599 mm, open, ends at 1033.013,250.000 heading 60.000

        Obstacle  Verdict    Smallest gap  Wagon  Track   Position  Near
        signal    collision             0  coach  branch    98.942  600.0,20.0

        signal, passed by coach on branch: smallest gap 0
          uncertain   61.966  to   61.971  near 600.0,20.0
          too close   61.971  to   98.942  near 600.0,20.0
          collision   98.942  to  284.629  near 600.0,20.0
          too close  284.629  to  297.347  near 600.0,20.0
          uncertain  297.347  to  297.348  near 600.0,20.0

        Result: COLLISION (obstacles: 1 collision)

        """,
    }
  })
}

test "an outline with two corners swapped is refused" with scenarios {
  with_tool(() => {
    write_file("track", "track circle from 500,0 heading 90 arc left 500 angle 360")
    write_file("stock", "gap 3\nwagon coach pivots 280 outline -200,-15 200,15 200,-15 -200,15\n")
    expect run_with("post signal 470,0 diameter 1", "--svg plan.svg") == refused(
      "stock:2: 'coach' crosses or touches itself, where its edge from -200,-15 to 200,15 meets "
        + "the one from 200,-15 to -200,15. List its corners in order around it"
    )
    expect read_file("plan.svg") is none
  })
}

test "the drawing is saved, but never over an input" with scenarios {
  with_tool(() => {
    scenery = "post <signal> 500,14 diameter 1"
    expect run_with(scenery, "--svg plan.svg") == run_with(scenery)
    svg = read_file("plan.svg") else panic("there's no drawing")
    expect svg.starts_with("<svg") and svg.contains("&lt;signal&gt;: collision")
    expect svg.contains("M-60.00,15.00 340.00,15.00 340.00,-15.00 -60.00,-15.00Z")

    expect run_with(scenery, "--svg ./stock").exit_code == 2
    expect read_file("stock") == stock

    write_file("stock.svg", stock)
    expect run_command("track stock.svg scenery --svg ./stock.svg").exit_code == 2
    expect read_file("stock.svg") == stock
  })
}

test "a name that a drawing can't hold is refused" with scenarios {
  name = each("a\u{ffff}b", "a\u{fffe}b")
  with_tool(() => {
    ran = run_with("\npost {name} -40,40 diameter 1", "--svg plan.svg")
    expect ran == refused("scenery:2: expected a name, but found '{name}'")
    expect read_file("plan.svg") is none
  })
}

test "a forgotten drawing name doesn't cost a layout file" with scenarios {
  with_tool(() => {
    platform = "area platform 500,-20 900,-20 900,-20 900,-80 500,-80 500,-20\n"
    write_file("platform.txt", platform)
    write_file(
      "rest.txt",
      stock + """
        track main from 0,0 heading 0 straight 1500
        track branch from 0,0 heading 0 arc left 500 angle 60
        track helix from 3000,0 heading 0 arc left 500 angle 360 arc left 500 angle 90
        post signal 3000,40 diameter 1
        """,
    )

    expect run_command("--svg platform.txt rest.txt")
      == refused("the name after --svg must end in .svg, but it's 'platform.txt'")
    expect read_file("platform.txt") == platform
    expect run_command("platform.txt rest.txt") == CommandResult {
      exit_code: 0,
      stdout: """
        Required gap: 3 mm
        Track main: 1500.000 mm, open, ends at 1500.000,0.000 heading 0.000
        Track branch: 523.599 mm, open, ends at 433.013,250.000 heading 60.000
        Track helix: 3926.991 mm, open, ends at 3500.000,500.000 heading 90.000

        Obstacle  Verdict    Smallest gap  Wagon  Track  Position  Near
        platform  clear    4.999 to 5.001  coach  main    610.000  900.0,-20.0
        signal    clear    4.499 to 4.501  coach  helix  2999.676  3000.0,40.0

        Result: CLEAR (obstacles: 2 clear)

        """,
    }
  })
}

test "only a file whose name ends in .svg is ever written, even through links" with scenarios {
  (name, is_drawing) = each(
    ("plan.svg", true),
    ("Plan.SVG", true),
    ("plan.txt.sVg", true),
    ("plan.txt", false),
    ("plansvg", false),
    ("plan.svg.txt", false),
    ("plan.svgz", false),
    ("plans.svg/plan", false),
  )

  before: Text? = each(none, "# my platforms")
  links = each(0..=2)
  with_tool(() => {
    write_file("plans.svg/other", "")
    if before is some(text) { write_file(name, text) }
    var out: Text = name
    for link in 0..links {
      next = "link{link}.svg"
      scenarios.main_host().run_function(() => {
        file_details.make_symlink(system.any_path(out), system.any_path(next)) catch e {
          panic("{e}")
        }
      })

      out = next
    }

    ran = run_with("post signal 500,50 diameter 1", "--svg {out}")
    if is_drawing {
      expect ran.exit_code == 0 and read_file(name) is some(svg) and svg.starts_with("<svg")
    } else {
      expect ran.exit_code == 2 and ran.stdout == "" and ran.stderr.contains("'{out}'")
      expect read_file(name) == before
    }
  })
}

test "a wrong name after --svg isn't passed over because another --svg follows" with scenarios {
  with_tool(() => {
    signal = "post signal 500,50 diameter 1"
    expect run_with(signal, "--svg platform.txt --svg plan.svg")
      == refused("the name after --svg must end in .svg, but it's 'platform.txt'")
    expect run_with(signal, "--svg first.svg --svg plan.svg").exit_code == 0
    expect read_file("first.svg") is none and read_file("plan.svg") is not none
  })
}

const extremes: List<Text> = ["0", "0.001", "0.0021", "1", "-1", "359.999", "1e6", "-1e6", "1e-300"]

// The numbers between bars may be changed.
const with_scenery = """
  gap |3| track main from |0|,0 heading |0| straight |200| arc left |300| angle |90|
  transition left |300| to right |400| length |100| wagon van pivots |80| body |120| |30|
  post signal |250|,|40| diameter |2| area platform |0|,-20 200,-20 100,|50|
  """

const with_passing = """
  gap |3| track main from |0|,0 heading |0| straight |200| arc left |300| angle |90|
  track side from 0,|50| heading 0 straight |600| wagon van pivots |80| body |120| |30|
  passing pair main from |10| to |500| and side from |20|
  """

test "extreme numbers give a report or a refusal" (changes: [(u8, u8); 3]) {
  for template in [with_scenery, with_passing] {
    text = with_extremes(template, changes)
    _ = tasks.isolated(limits: tasks.Limits { cpu: :total(5s), memory: 1 << 28 }, () => {
      var layout = Layout {}
      layout.add_file(text) catch _ { return }
      printed = report.report(survey.survey(layout, 100) catch _ { return })
      expect not printed.contains("NaN") and not printed.contains("Infinity")
    })
  }
}

// Each change chooses one of the template's numbers, and an extreme to put in its place.
fn with_extremes(template: Str, changes: [(u8, u8)]) -> Text {
  var parts = template.split('|').map(part => "{part}")
  for (at, choice) in changes {
    parts[2 * (Int(at) % (parts.size / 2)) + 1] = extremes[Int(choice) % extremes.size]
  }

  parts.join("")
}

expect with_extremes("gap |3| at |4|,5 |6|", [(1, 4)]) == "gap 3 at -1,5 6"

test "a mistaken passing is refused with its own file and first line" with scenarios {
  beyond = "is beyond the end of track main, which is 1000.000 mm long"
  backward = "on track main, 'from' must be below 'to', which is the track's end if it's left out"
  too_short = "must be longer than the pivots of wagon coach need to stand on it"
  overlap = "a: the two parts of track main overlap"
  cases: List<(Text, Text)> = [
    ("a main and sidng from 630", "a: there's no track sidng"),
    ("a mian and side", "a: there's no track mian"),
    ("a main and side passing a side and main", "a: the name 'a' is already used"),
    ("lamp main and side", "lamp: the name 'lamp' is already used"),
    ("a main and side\npost a 0,0 diameter 1", "a: the name 'a' is already used"),
    ("a main\nfrom -0.0001 and side", "a: the distance -0.0001 is negative"),
    ("a side and main to -5", "a: the distance -5 is negative"),
    ("a main to 1000.0011 and side", "a: the distance 1000.0011 {beyond}"),
    ("a side and\nmain from 1200", "a: the distance 1200 {beyond}"),
    ("a main from 400 to 400 and side", "a: {backward}"),
    ("a main from 900 to 100 and side", "a: {backward}"),
    ("a main to 0 and side", "a: {backward}"),
    ("a main from 1000.0005 and side", "a: {backward}"),
    ("a main and side from 800 to 1000", "a: its part of track side {too_short}"),
    ("a main from 1000.0002 to 1000.001 and side", "a: its part of track main {too_short}"),
    (
      "a main and stub track stub from 0,99 heading 0 straight 9",
      "a: its part of track stub {too_short}",
    ),
    ("a main and main", overlap),
    ("a main to 500.0001 and main from 500", overlap),
    ("a main from 300 to 700 and main", overlap),
  ]

  (statement, message) = cases[each(0..cases.size)]
  with_tool(() => {
    write_file("pairs", "post lamp 0,500 diameter 1\npassing {statement}")
    write_file("side", "track side from 0,50 heading 0 straight 1000")
    expect run_command("track pairs stock side --svg plan.svg")
      == refused("pairs:2: passing {message}")
    expect read_file("plan.svg") is none
  })
}

test "of two passings with one name, the later is refused" with scenarios {
  with_tool(() => {
    statement = "passing a main to 500 and main from 500\n"
    expect run_with(statement + statement)
      == refused("scenery:2: passing a: the name 'a' is already used")
  })
}

test "coaches that overlap on a double track collide all the way round" with scenarios {
  text = """
    gap 3
    wagon coach pivots 210 body 303 36
    track inner from 371,0 heading 90 arc left 371 angle 360
    track outer from 421,0 heading 90 arc left 421 angle 360
    passing double inner and outer
    """

  expect run_layout(text) == CommandResult {
    exit_code: 1,
    stdout: """
      Required gap: 3 mm
      Track inner: 2331.062 mm, a loop
      Track outer: 2645.221 mm, a loop

      Passing  Verdict    Smallest gap  Wagon  Track  Wagon  Track
      double   collision             0  coach  inner  coach  outer

      double, coach on inner passing outer: smallest gap 0
        collision  0.000  to  2331.062  at 371.0,0.0

      double, coach on outer passing inner: smallest gap 0
        collision  0.000  to  2645.221  at 421.0,0.0

      Result: COLLISION (obstacles: none; passings: 1 collision)

      """,
  }
}

test "a passing may come before its tracks, and pairs wagons of different kinds" with scenarios {
  with_tool(() => {
    write_file("pairs.txt", "passing double up and down")
    write_file(
      "layout.txt",
      """
        gap 3
        wagon coach pivots 210 body 303 36
        wagon crane pivots 90 body 246 32
        track up from 0,0 heading 0 straight 400 transition straight to left 371 angle 10 arc left 371 angle 80 straight 400
        track down from 902,773 heading 270 straight 400 arc right 438 angle 90 straight 464
        post signal 200,30 diameter 2
        """,
    )
    expect run_command("pairs.txt layout.txt") == CommandResult {
      exit_code: 0,
      stdout: """
        Required gap: 3 mm
        Track up: 1447.517 mm, open, ends at 835.686,772.882 heading 90.000
        Track down: 1552.009 mm, open, ends at 0.000,-65.000 heading 180.000

        Obstacle  Verdict      Smallest gap  Wagon  Track  Position  Near
        signal    clear    10.999 to 11.001  coach  up        0.000  200.0,30.0

        Passing  Verdict  Smallest gap  Wagon  Track  Wagon  Track
        double   clear    3.06 to 3.07  crane  up     coach  down

        Result: CLEAR (obstacles: 1 clear; passings: 1 clear)

        """,
    }
  })
}

test "a passing tries each wagon both ways, and can decide the result" with scenarios {
  text = """
    gap 3
    wagon van pivots 90 body 140 32
    wagon spreader pivots 100 outline -70,-16 70,-16 70,24 -70,24
    track up from 0,0 heading 0 straight 1000
    track down from 0,50 heading 0 straight 1000
    passing station up and down
    post lamp 500,-40 diameter 2
    """

  expect run_layout(text) == CommandResult {
    exit_code: 1,
    stdout: """
      Required gap: 3 mm
      Track up: 1000.000 mm, open, ends at 1000.000,0.000 heading 0.000
      Track down: 1000.000 mm, open, ends at 1000.000,50.000 heading 0.000

      Obstacle  Verdict      Smallest gap  Wagon                Track  Position  Near
      lamp      clear    14.999 to 15.001  spreader (reversed)  up      450.000  500.0,-40.0

      Passing  Verdict    Smallest gap  Wagon     Track  Wagon                Track
      station  too close  1.99 to 2.01  spreader  up     spreader (reversed)  down

      station, spreader on up passing down: smallest gap 1.99 to 2.01
        too close  0.000  to  900.000  at 0.0,0.0

      station, spreader (reversed) on down passing up: smallest gap 1.99 to 2.01
        too close  0.000  to  900.000  at 0.0,50.0

      Result: TOO CLOSE (obstacles: 1 clear; passings: 1 too close)

      """,
  }
}

test "a wagon that's far enough into a siding is clear" with scenarios {
  text = """
    gap 3
    wagon coach pivots 210 body 303 36
    track main from 0,0 heading 0 straight 2000
    track siding from 300,0 heading 0 straight 300 arc left 900 angle 14 arc right 900 angle 14 straight 700
    passing parked main and siding from 630
    """

  expect run_layout(text) == CommandResult {
    exit_code: 0,
    stdout: """
      Required gap: 3 mm
      Track main: 2000.000 mm, open, ends at 2000.000,0.000 heading 0.000
      Track siding: 1439.823 mm, open, ends at 1735.459,53.468 heading 0.000

      Passing  Verdict  Smallest gap  Wagon  Track  Wagon  Track
      parked   clear    9.30 to 9.31  coach  main   coach  siding

      Result: CLEAR (obstacles: none; passings: 1 clear)

      """,
  }
}

test "a dogbone passes itself" with scenarios {
  text = """
    gap 3
    wagon coach pivots 210 body 300 36
    track bone from 0,0 heading 0 straight 1000 arc right 500 angle 57 arc left 500 angle 294 arc right 500 angle 57 straight 1000
    passing waist bone to 1600 and bone from 4000
    """

  expect run_layout(text) == CommandResult {
    exit_code: 0,
    stdout: """
      Required gap: 3 mm
      Track bone: 5560.472 mm, open, ends at 0.000,89.278 heading 180.000

      Passing  Verdict    Smallest gap  Wagon  Track  Wagon  Track
      waist    clear    32.11 to 32.12  coach  bone   coach  bone

      Result: CLEAR (obstacles: none; passings: 1 clear)

      """,
  }
}

const end_to_end = "track side from 1122,0 heading 0 straight 1000 passing <ends> side and main"

test "the drawing outlines and labels both wagons of a passing, in its color" with scenarios {
  with_tool(() => {
    expect run_with(end_to_end, "--svg plan.svg").exit_code == 1
    svg = read_file("plan.svg") else panic("there's no drawing")
    for (rear, front) in [(660, 1060), (1062, 1462)] {
      corners = "M{rear}.00,15.00 {front}.00,15.00 {front}.00,-15.00 {rear}.00,-15.00Z"
      expect svg.contains("<path d='{corners}' fill='none' stroke='#e67700'")
    }

    for text in ["fill='#e67700'>", ">&lt;ends&gt;: too close<", ">coach, gap 1.99 to 2.01<"] {
      expect svg.count(text) == 2
    }
  })
}

test "the limit bounds a passing's work too, and the report says so" with scenarios {
  with_tool(() => {
    crossing =
      "track side from 500,-500 heading 90 straight 1000 passing diamond main and side from 20"
    stopped = run_with(crossing, "--limit 1")
    expect stopped.exit_code == 3 and stopped.stdout.ends_with("""
        uncertain  20.000  to  720.000  at 500.0,-480.0
        Subdividing stopped at the limit, which --limit raises.

      Result: UNCERTAIN (obstacles: none; passings: 1 uncertain)

      """)
    expect run_with(crossing, "--limit {Int.max_value()}") == run_with(crossing)
  })
}

test "a keep with an unknown name is refused with its own file and first line" with scenarios {
  (statement, message) = each(
    ("couch off main", "couch off main: there's no wagon couch"),
    ("\ncoach off\nsiding", "coach off siding: there's no track siding"),
    ("main off coach", "main off coach: there's no wagon main"),
  )

  // The slip is what's reported, and not the misfit that the statement was meant to prevent.
  with_tool(() => {
    write_file("stub", "track stub from 0,99 heading 0 straight 9 passing a main and stub")
    write_file("rules", "keep coach off main\nkeep {statement}")
    expect run_command("track stub rules stock --svg plan.svg")
      == refused("rules:2: keep {message}")
    expect read_file("plan.svg") is none
  })
}

test "a track's line names each wagon that's kept off it once, as they were defined"
    with scenarios {
  with_tool(() => {
    ran = run_with("""
      keep off off keep keep coach off keep keep van off keep keep off off keep
      wagon van pivots 60 body 115 35 wagon tub pivots 20 body 40 20 wagon off pivots 90 body 140 32
      track keep from 0,500 heading 0 arc left 500 angle 360
      post signal 500,50 diameter 1
      """)
    expect ran.stdout.lines()[1..3] == [
      "Track main: 1000.000 mm, open, ends at 1000.000,0.000 heading 0.000",
      "Track keep: 3141.593 mm, a loop; not for coach, van, off",
    ]
  })
}

const coach_and_van = "gap 3\nwagon coach pivots 210 body 303 36\nwagon van pivots 60 body 115 35\n"

test "a wagon isn't checked against scenery on a track that it's kept off" with scenarios {
  text = coach_and_van + """
    track main from 0,0 heading 0 straight 1500
    track spur from 300,0 heading 0 straight 300 arc left 250 angle 90 straight 300
    keep coach off spur
    post signal -80,30 diameter 1
    post crane 753,97 diameter 4
    """

  expect run_layout(text) == CommandResult {
    exit_code: 0,
    stdout: """
      Required gap: 3 mm
      Track main: 1500.000 mm, open, ends at 1500.000,0.000 heading 0.000
      Track spur: 992.699 mm, open, ends at 850.000,550.000 heading 90.000; not for coach

      Obstacle  Verdict      Smallest gap  Wagon  Track  Position  Near
      signal    clear    35.084 to 35.086  coach  main      0.000  -80.0,30.0
      crane     clear    12.318 to 12.319  van    spur    466.121  753.0,97.0

      Result: CLEAR (obstacles: 2 clear)

      """,
  }
}

test "a keep may come first and be repeated, and hides no other collision" with scenarios {
  with_tool(() => {
    write_file("rules.txt", "keep coach off spur\nkeep coach off spur\n")
    text = coach_and_van + """
      track main from 0,0 heading 0 straight 1500
      track spur from 300,0 heading 0 straight 300 arc left 250 angle 90 straight 300
      post signal -40,10 diameter 1
      post keep 850,570 diameter 2
      """

    write_file("layout.txt", text)
    expect run_command("rules.txt layout.txt") == CommandResult {
      exit_code: 1,
      stdout: """
        Required gap: 3 mm
        Track main: 1500.000 mm, open, ends at 1500.000,0.000 heading 0.000
        Track spur: 992.699 mm, open, ends at 850.000,550.000 heading 90.000; not for coach

        Obstacle  Verdict    Smallest gap  Wagon  Track  Position  Near
        signal    collision             0  coach  main      0.000  -40.0,10.0
        keep      collision             0  van    spur    924.200  850.0,570.0

        signal, passed by coach on main: smallest gap 0
          collision  0.000  to   6.999  near -40.0,10.0
          too close  6.999  to   9.999  near -40.0,10.0
          uncertain  9.999  to  10.001  near -40.0,10.0

        keep, passed by van on spur: smallest gap 0
          uncertain  921.199  to  921.200  near 850.0,570.0
          too close  921.200  to  924.200  near 850.0,570.0
          collision  924.200  to  932.699  near 850.0,570.0

        Result: COLLISION (obstacles: 2 collision)

        """,
    }
  })
}

test "a wagon needn't fit a track that it's kept off" with scenarios {
  text = coach_and_van + """
    wagon loco pivots 120 outline -95,-17 90,-17 100,-10 100,10 90,17 -95,17
    track main from 0,0 heading 0 straight 1500
    track tram from 100,400 heading 90 arc left 100 angle 360
    track stub from 0,-200 heading 0 straight 100
    keep loco off tram
    keep coach off tram
    keep coach off stub
    keep loco off stub
    post clock 0,430 diameter 20
    post buffer -50,-230 diameter 2
    """

  expect run_layout(text) == CommandResult {
    exit_code: 0,
    stdout: """
      Required gap: 3 mm
      Track main: 1500.000 mm, open, ends at 1500.000,0.000 heading 0.000
      Track tram: 628.319 mm, a loop; not for coach, loco
      Track stub: 100.000 mm, open, ends at 100.000,-200.000 heading 0.000; not for coach, loco

      Obstacle  Verdict      Smallest gap  Wagon  Track  Position  Near
      clock     clear    37.893 to 37.895  van    tram    126.551  0.0,430.0
      buffer    clear    24.739 to 24.740  van    stub      0.000  -50.0,-230.0

      Result: CLEAR (obstacles: 2 clear)

      """,
  }
}

test "a wagon doesn't stand in a passing on a track that it's kept off" with scenarios {
  text = coach_and_van + """
    track inner from 371,0 heading 90 arc left 371 angle 360
    track outer from 428,0 heading 90 arc left 428 angle 360
    passing double inner and outer
    keep coach off outer
    """

  expect run_layout(text) == CommandResult {
    exit_code: 0,
    stdout: """
      Required gap: 3 mm
      Track inner: 2331.062 mm, a loop
      Track outer: 2689.203 mm, a loop; not for coach

      Passing  Verdict  Smallest gap  Wagon  Track  Wagon  Track
      double   clear    6.08 to 6.09  coach  inner  van    outer

      Result: CLEAR (obstacles: none; passings: 1 clear)

      """,
  }
}

test "an end only overlaps by the longest wagon that may use its own track" with scenarios {
  text = coach_and_van + """
    track main from 0,0 heading 0 straight 1500
    track spur from 500,0 heading 0 straight 100 arc left 250 angle 90 straight 300
    keep coach off spur
    post signal -80,30 diameter 1
    """

  expect run_layout(text) == CommandResult {
    exit_code: 0,
    stdout: """
      Required gap: 3 mm
      Track main: 1500.000 mm, open, ends at 1500.000,0.000 heading 0.000
      Track spur: 792.699 mm, open, ends at 850.000,550.000 heading 90.000; not for coach

      Obstacle  Verdict      Smallest gap  Wagon  Track  Position  Near
      signal    clear    35.084 to 35.086  coach  main      0.000  -80.0,30.0

      Result: CLEAR (obstacles: 1 clear)

      """,
  }

  changed = text.replace("500,0 heading 0 straight 100", "555,0 heading 0 straight 45")

  expect run_layout(changed) == refused(
    "the start of track spur, at 555.000,0.000, leads onto track main, and no wagon would be run "
      + "over that joint. Overlap the tracks by 60 mm, measured in a straight line from there"
  )
}

const disused = "track old from 0,9000 heading 0 straight 9 keep coach off old "

test "a track that no wagon may use is still listed, and drawn within the picture" with scenarios {
  with_tool(() => {
    ran = run_with(disused + "post signal 500,50 diameter 1", "--svg plan.svg")
    expect ran.exit_code == 0
    expect ran.stdout.lines()[2]
      == "Track old: 9.000 mm, open, ends at 9.000,9000.000 heading 0.000; not for coach"

    svg = read_file("plan.svg") else panic("there's no drawing")
    expect svg.count("fill='#c5d9ec'") == 1 and svg.contains(" 9.00,-9000.00' fill='none'")
    expect svg.contains("viewBox='-1502.40 -9540.90 4004.80 10096.80'")
  })
}

test "scenery or a passing that's left with no wagon is refused" with scenarios {
  with_tool(() => {
    expect run_with(disused + "keep coach off main post signal 500,0 diameter 1")
      == refused("every wagon is kept off every track, so there's nothing to check")
    expect run_with(disused + "\npassing a {each("main and old", "old and main")}")
      == refused("scenery:2: passing a: every wagon is kept off track old")
  })
}

// Tracks a and b meet end to end, where a coach would hit the signal. The bridge overlaps both.
const bridged = coach_and_van + """
  track a from 0,0 heading 0 straight 600 arc left 400 angle 10
  track b from 669.459271,6.076899 heading 10 arc left 400 angle 10 straight 600
  track bridge from 300,0 heading 0 straight 300 arc left 400 angle 20 straight 300
  post signal 664.6,33.6 diameter 1
  keep coach off bridge

  """

test "a track that a wagon is kept off doesn't carry it over a joint" with scenarios {
  with_tool(() => {
    write_file("layout.txt", bridged)
    expect run_command("layout.txt --svg plan.svg") == refused(
      "the end of track a, at 669.459,6.077, leads onto track b, and wagon coach wouldn't be run "
        + "over that joint. Overlap the tracks by 210 mm, measured in a straight line from there"
    )
    expect read_file("plan.svg") is none
  })
}

test "a wagon needs no overlap if it's kept off all that an end leads onto" with scenarios {
  expect run_layout(bridged + "keep coach off b\n") == CommandResult {
    exit_code: 0,
    stdout: """
      Required gap: 3 mm
      Track a: 669.813 mm, open, ends at 669.459,6.077 heading 10.000
      Track b: 669.813 mm, open, ends at 1300.624,229.335 heading 20.000; not for coach
      Track bridge: 739.626 mm, open, ends at 1018.716,126.729 heading 20.000; not for coach

      Obstacle  Verdict    Smallest gap  Wagon  Track   Position  Near
      signal    clear    8.822 to 8.823  van    bridge   339.481  664.6,33.6

      Result: CLEAR (obstacles: 1 clear)

      """,
  }
}

test "a wagon's own tracks only overlap by its own pivot spacing" with scenarios {
  text = coach_and_van + """
    track a from 0,0 heading 0 straight 600
    track b from 535,0 heading 0 straight 65 arc left 400 angle 20 straight 600
    track bridge from 300,0 heading 0 straight 300 arc left 400 angle 20 straight 300
    keep van off bridge
    post signal -80,30 diameter 1
    """

  expect run_layout(text) == CommandResult {
    exit_code: 0,
    stdout: """
      Required gap: 3 mm
      Track a: 600.000 mm, open, ends at 600.000,0.000 heading 0.000
      Track b: 804.626 mm, open, ends at 1300.624,229.335 heading 20.000
      Track bridge: 739.626 mm, open, ends at 1018.716,126.729 heading 20.000; not for van

      Obstacle  Verdict      Smallest gap  Wagon  Track  Position  Near
      signal    clear    35.084 to 35.086  coach  a         0.000  -80.0,30.0

      Result: CLEAR (obstacles: 1 clear)

      """,
  }

  changed = text.replace("535,0 heading 0 straight 65", "545,0 heading 0 straight 55")

  expect run_layout(changed) == refused(
    "the end of track a, at 600.000,0.000, leads onto track b, and wagon van wouldn't be run over "
      + "that joint. Overlap the tracks by 60 mm, measured in a straight line from there"
  )
}

const ring_and_spur = """
  gap 3
  wagon coach pivots 280 body 400 30
  track ring from 0,0 heading 0 arc left 500 angle 360
  track spur from 0,500 heading -90 straight 380

  """

test "a part that covers a whole loop has wagons that stand over its joint" with scenarios {
  text = ring_and_spur + """
    passing p ring from 0 and spur
    passing q spur and ring to 3141.593
    passing r ring from 0 to 3141.593 and spur
    """

  expect run_layout(text) == CommandResult {
    exit_code: 0,
    stdout: """
      Required gap: 3 mm
      Track ring: 3141.593 mm, a loop
      Track spur: 380.000 mm, open, ends at 0.000,120.000 heading 270.000

      Passing  Verdict    Smallest gap  Wagon  Track  Wagon  Track
      p        clear    24.74 to 24.75  coach  ring   coach  spur
      q        clear    24.74 to 24.75  coach  spur   coach  ring
      r        clear    24.74 to 24.75  coach  ring   coach  spur

      Result: CLEAR (obstacles: none; passings: 3 clear)

      """,
  }

  changed = text.replace("straight 380", "straight 410")

  expect run_layout(changed).stdout.contains("passings: 3 collision")
}

test "any other part of a loop stops at its joint" with scenarios {
  text = ring_and_spur + "passing p ring from 20 and spur\npassing q ring from 0 to 3000 and spur\n"

  expect run_layout(text) == CommandResult {
    exit_code: 0,
    stdout: """
      Required gap: 3 mm
      Track ring: 3141.593 mm, a loop
      Track spur: 380.000 mm, open, ends at 0.000,120.000 heading 270.000

      Passing  Verdict    Smallest gap  Wagon  Track  Wagon  Track
      p        clear    38.39 to 38.41  coach  ring   coach  spur
      q        clear    38.39 to 38.41  coach  ring   coach  spur

      Result: CLEAR (obstacles: none; passings: 2 clear)

      """,
  }
}

const lookouts = """
  gap 3
  wagon brake pivots 60 outline -50,-18 -10,-18 -10,-22 10,-22 10,-18 50,-18
    50,18 10,18 10,22 -10,22 -10,18 -50,18
  track main from 0,0 heading 0 straight 1000
  track siding from 200,40 heading 0 straight 800

  """

// These use a low limit, so that they fail quickly. test/touching.sh uses the default one.
test "a lookout that only touches another wagon's side is too close" with scenarios {
  expect run_layout(lookouts + "passing p main from 145 to 235 and siding to 80\n", "--limit 500")
    == CommandResult {
      exit_code: 1,
      stdout: """
        Required gap: 3 mm
        Track main: 1000.000 mm, open, ends at 1000.000,0.000 heading 0.000
        Track siding: 800.000 mm, open, ends at 1000.000,40.000 heading 0.000

        Passing  Verdict    Smallest gap  Wagon  Track  Wagon  Track
        p        too close  0.00 to 0.01  brake  main   brake  siding

        p, brake on main passing siding: smallest gap 0.00 to 0.01
          too close  145.000  to  175.000  at 145.0,0.0

        p, brake on siding passing main: smallest gap 0.00 to 0.01
          too close  0.000  to  20.000  at 200.0,40.0

        Result: TOO CLOSE (obstacles: none; passings: 1 too close)

        """,
    }
}

test "such a lookout collides from where it reaches the other's lookout" with scenarios {
  whole = run_layout(lookouts + "passing p main and siding\n", "--limit 500").stdout
  expect whole.contains("collision  180.001  to  940.000") and not whole.contains("limit")

  text = """
    gap 3
    wagon brake pivots 350 outline -250,-32 -10,-32 -10,-38 10,-38 10,-32 250,-32
      250,32 10,32 10,38 -10,38 -10,32 -250,32
    track up from 0,0 heading 0 straight 2000
    track down from 2030,70 heading 180 straight 2000
    passing p up and down
    """

  long = run_layout(text, "--limit 500").stdout
  expect long.count("collision  10.001  to  1650.000") == 2 and not long.contains("limit")
}
