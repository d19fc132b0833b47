// Mistakes in the files or on the command line. Those in a joint, a passing or a keep are tested
// with that subject, but which of several is named is tested here.
import tasks
import server/scenarios { read_file, run_command, write_file }
import ../layout { Layout }
import ../main { refused, run_layout, run_with, stock, with_tool }
import ../report
import ../survey

test "bad input is refused, with no report" with scenarios {
  with_tool(() => {
    expect run_command("track nowhere") == refused("nowhere: no such file or folder")
    expect run_with("") == refused("the files have no post, wall or area")
    expect run_with("\npost a 1,1 radius 2")
      == refused("scenery:2: expected 'diameter', but found 'radius'")
    expect run_with(
      "post a 1,1 diameter 2 track tram from 0,0 heading 0 arc left 140 angle 270"
    ).stderr.contains("diameter of the tightest curve on track tram")
    expect run_with("post a 1,1 diameter 2", "--limit 0").exit_code == 2
    expect run_command("").exit_code == 2
  })
}

test "an outline with two corners swapped is refused" with scenarios {
  with_tool(() => {
    write_file("track", "track circle from 500,0 heading 90 arc left 500 angle 360")
    write_file("stock", "gap 3\nwagon coach pivots 280 outline -200,-15 200,15 200,-15 -200,15\n")
    expect run_with("post signal 470,0 diameter 1", "--svg plan.svg") == refused(
      "stock:2: 'coach' crosses or touches itself, where its edge from -200,-15 to 200,15 meets "
        + "the one from 200,-15 to -200,15. List its corners in order around it"
    )
    expect read_file("plan.svg") is none
  })
}

test "a track that's called a loop must close" with scenarios {
  text = stock + """
    track circle from 0,0 heading 0 arc left 500 angle 350 loop
    post signal 0,60 diameter 1
    """

  expect run_layout(text) == refused(
    "layout.txt:3: a loop must end within 0.01 mm and 0.001 degrees of its start, but this track "
      + "ends at -86.824,7.596 heading 350.000"
  )
}

const main_line = "track main from 0,0 heading 0 straight 1000\n"

// Each of these makes a mistake, if it's added to the main line and the coach.
const bad_joint = "track branch from 600,0 heading 0 arc left 500 angle 60\n"
const tram = "track tram from 0,300 heading 0 arc left 140 angle 360\n"
const stub = "track stub from 0,-300 heading 0 straight 9\n"
const disused = "track old from 0,-200 heading 0 straight 500\nkeep coach off old\n"

const too_tight = "the pivots of wagon coach must be nearer together than the diameter of the "
  + "tightest curve on track tram"

// They're in the order of the checks, and each layout also has a mistake that's checked later.
test "of several mistakes, the same one is always named" with scenarios {
  laid = stock + main_line
  (text, message) = each(
    ("keep couch off main", "the files have no gap"),
    (
      laid + "keep couch off main passing a main and main passing a main and main",
      "layout.txt:4: keep couch off main: there's no wagon couch",
    ),
    (
      laid + "passing a main and sidng\npassing a main and main",
      "layout.txt:5: passing a: the name 'a' is already used",
    ),
    ("gap 3 passing a up and down", "layout.txt:1: passing a: there's no track up"),
    ("gap 3", "the files have no track"),
    ("gap 3 " + main_line, "the files have no wagon"),
    (laid + tram, "the files have no post, wall or area"),
    (laid + tram + disused + "passing a main and old", too_tight),
    (
      laid + disused + "keep coach off main passing a main and old",
      "every wagon is kept off every track, so there's nothing to check",
    ),
    (
      laid + bad_joint + disused + "passing parked main and old",
      "layout.txt:7: passing parked: every wagon is kept off track old",
    ),
  )

  expect run_layout(text) == refused(message)
}

test "an unknown name in a keep comes before one in a passing, and before a joint" with scenarios {
  text = stock + main_line + bad_joint + "passing parked main and sidng\nkeep couch off branch\n"
  expect run_layout(text) == refused("layout.txt:6: keep couch off branch: there's no wagon couch")
}

test "wagons are fitted to a passing's whole track, then its part, then other tracks"
    with scenarios {
  too_short = "must be longer than the pivots of wagon"
  (text, message) = each(
    (tram + "passing street main and tram from 10", too_tight),
    (stub + tram + "passing a main and tram to 9", too_tight),
    (
      "wagon long pivots 1200 body 1300 30 passing a main to 9 and main from 9",
      "layout.txt:4: passing a: its part of track main {too_short} long need to stand on it",
    ),
    (
      tram + "passing a main to 9 and main from 9",
      "layout.txt:5: passing a: its part of track main {too_short} coach need to stand on it",
    ),
  )

  expect run_layout(stock + main_line + text) == refused(message)
}

const extremes: List<Text> = ["0", "0.001", "0.0021", "1", "-1", "359.999", "1e6", "-1e6", "1e-300"]

// The numbers between bars may be changed.
const with_scenery = """
  gap |3| track main from |0|,0 heading |0| straight |200| arc left |300| angle |90|
  transition left |300| to right |400| length |100| wagon van pivots |80| body |120| |30|
  post signal |250|,|40| diameter |2| area platform |0|,-20 200,-20 100,|50|
  """

const with_passing = """
  gap |3| track main from |0|,0 heading |0| straight |200| arc left |300| angle |90|
  track side from 0,|50| heading 0 straight |600| wagon van pivots |80| body |120| |30|
  passing pair main from |10| to |500| and side from |20|
  """

test "extreme numbers give a report or a refusal" (changes: [(u8, u8); 3]) {
  for template in [with_scenery, with_passing] {
    text = with_extremes(template, changes)
    _ = tasks.isolated(limits: tasks.Limits { cpu: :total(5s), memory: 1 << 28 }, () => {
      var layout = Layout {}
      layout.add_file(text) catch _ { return }
      printed = report.report(survey.survey(layout, 100) catch _ { return })
      expect not printed.contains("NaN") and not printed.contains("Infinity")
    })
  }
}

// Each change chooses one of the template's numbers, and an extreme to put in its place.
fn with_extremes(template: Str, changes: [(u8, u8)]) -> Text {
  var parts = template.split('|').map(part => "{part}")
  for (at, choice) in changes {
    parts[2 * (Int(at) % (parts.size / 2)) + 1] = extremes[Int(choice) % extremes.size]
  }

  parts.join("")
}

expect with_extremes("gap |3| at |4|,5 |6|", [(1, 4)]) == "gap 3 at -1,5 6"
