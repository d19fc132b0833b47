// Saving a drawing with --svg, and never harming another file.
import file_details
import system
import server/scenarios { CommandResult, read_file, run_command, write_file }
import ../main { refused, run_with, stock, with_tool }

test "the drawing is saved, but never over an input" with scenarios {
  with_tool(() => {
    scenery = "post <signal> 500,14 diameter 1"
    expect run_with(scenery, "--svg plan.svg") == run_with(scenery)
    svg = read_file("plan.svg") else panic("there's no drawing")
    expect svg.starts_with("<svg") and svg.contains("&lt;signal&gt;: collision")
    expect svg.contains("M-60.00,15.00 340.00,15.00 340.00,-15.00 -60.00,-15.00Z")

    expect run_with(scenery, "--svg ./stock").exit_code == 2
    expect read_file("stock") == stock

    write_file("stock.svg", stock)
    expect run_command("track stock.svg scenery --svg ./stock.svg").exit_code == 2
    expect read_file("stock.svg") == stock
  })
}

test "a name that a drawing can't hold is refused" with scenarios {
  name = each("a\u{ffff}b", "a\u{fffe}b")
  with_tool(() => {
    ran = run_with("\npost {name} -40,40 diameter 1", "--svg plan.svg")
    expect ran == refused("scenery:2: expected a name, but found '{name}'")
    expect read_file("plan.svg") is none
  })
}

test "a forgotten drawing name doesn't cost a layout file" with scenarios {
  with_tool(() => {
    platform = "area platform 500,-20 900,-20 900,-20 900,-80 500,-80 500,-20\n"
    write_file("platform.txt", platform)
    write_file(
      "rest.txt",
      stock + """
        track main from 0,0 heading 0 straight 1500
        track branch from 0,0 heading 0 arc left 500 angle 60
        track helix from 3000,0 heading 0 arc left 500 angle 360 arc left 500 angle 90
        post signal 3000,40 diameter 1
        """,
    )

    expect run_command("--svg platform.txt rest.txt")
      == refused("the name after --svg must end in .svg, but it's 'platform.txt'")
    expect read_file("platform.txt") == platform
    expect run_command("platform.txt rest.txt") == CommandResult {
      exit_code: 0,
      stdout: """
        Required gap: 3 mm
        Track main: 1500.000 mm, open, ends at 1500.000,0.000 heading 0.000
        Track branch: 523.599 mm, open, ends at 433.013,250.000 heading 60.000
        Track helix: 3926.991 mm, open, ends at 3500.000,500.000 heading 90.000

        Obstacle  Verdict    Smallest gap  Wagon  Track  Position  Near
        platform  clear    4.999 to 5.001  coach  main    610.000  900.0,-20.0
        signal    clear    4.499 to 4.501  coach  helix  2999.676  3000.0,40.0

        Result: CLEAR (obstacles: 2 clear)

        """,
    }
  })
}

test "only a file whose name ends in .svg is ever written, even through links" with scenarios {
  (name, is_drawing) = each(
    ("plan.svg", true),
    ("Plan.SVG", true),
    ("plan.txt.sVg", true),
    ("plan.txt", false),
    ("plansvg", false),
    ("plan.svg.txt", false),
    ("plan.svgz", false),
    ("plans.svg/plan", false),
  )

  before: Text? = each(none, "# my platforms")
  links = each(0..=2)
  with_tool(() => {
    write_file("plans.svg/other", "")
    if before is some(text) { write_file(name, text) }
    var out: Text = name
    for link in 0..links {
      next = "link{link}.svg"
      scenarios.main_host().run_function(() => {
        file_details.make_symlink(system.any_path(out), system.any_path(next)) catch e {
          panic("{e}")
        }
      })

      out = next
    }

    ran = run_with("post signal 500,50 diameter 1", "--svg {out}")
    if is_drawing {
      expect ran.exit_code == 0 and read_file(name) is some(svg) and svg.starts_with("<svg")
    } else {
      expect ran.exit_code == 2 and ran.stdout == "" and ran.stderr.contains("'{out}'")
      expect read_file(name) == before
    }
  })
}

test "a wrong name after --svg isn't passed over because another --svg follows" with scenarios {
  with_tool(() => {
    signal = "post signal 500,50 diameter 1"
    expect run_with(signal, "--svg platform.txt --svg plan.svg")
      == refused("the name after --svg must end in .svg, but it's 'platform.txt'")
    expect run_with(signal, "--svg first.svg --svg plan.svg").exit_code == 0
    expect read_file("first.svg") is none and read_file("plan.svg") is not none
  })
}
