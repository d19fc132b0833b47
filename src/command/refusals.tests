// Mistakes in the files or on the command line. Those in a joint, a passing or a keep are tested
// with that subject.
import tasks
import server/scenarios { read_file, run_command, write_file }
import ../layout { Layout }
import ../main { refused, run_with, with_tool }
import ../report
import ../survey

test "bad input is refused, with no report" with scenarios {
  with_tool(() => {
    expect run_command("track nowhere") == refused("nowhere: no such file or folder")
    expect run_with("") == refused("the files have no post, wall or area")
    expect run_with("\npost a 1,1 radius 2")
      == refused("scenery:2: expected 'diameter', but found 'radius'")
    expect run_with(
      "post a 1,1 diameter 2 track tram from 0,0 heading 0 arc left 140 angle 270"
    ).stderr.contains("diameter of the tightest curve on track tram")
    expect run_with("post a 1,1 diameter 2", "--limit 0").exit_code == 2
    expect run_command("").exit_code == 2
  })
}

test "an outline with two corners swapped is refused" with scenarios {
  with_tool(() => {
    write_file("track", "track circle from 500,0 heading 90 arc left 500 angle 360")
    write_file("stock", "gap 3\nwagon coach pivots 280 outline -200,-15 200,15 200,-15 -200,15\n")
    expect run_with("post signal 470,0 diameter 1", "--svg plan.svg") == refused(
      "stock:2: 'coach' crosses or touches itself, where its edge from -200,-15 to 200,15 meets "
        + "the one from 200,-15 to -200,15. List its corners in order around it"
    )
    expect read_file("plan.svg") is none
  })
}

const extremes: List<Text> = ["0", "0.001", "0.0021", "1", "-1", "359.999", "1e6", "-1e6", "1e-300"]

// The numbers between bars may be changed.
const with_scenery = """
  gap |3| track main from |0|,0 heading |0| straight |200| arc left |300| angle |90|
  transition left |300| to right |400| length |100| wagon van pivots |80| body |120| |30|
  post signal |250|,|40| diameter |2| area platform |0|,-20 200,-20 100,|50|
  """

const with_passing = """
  gap |3| track main from |0|,0 heading |0| straight |200| arc left |300| angle |90|
  track side from 0,|50| heading 0 straight |600| wagon van pivots |80| body |120| |30|
  passing pair main from |10| to |500| and side from |20|
  """

test "extreme numbers give a report or a refusal" (changes: [(u8, u8); 3]) {
  for template in [with_scenery, with_passing] {
    text = with_extremes(template, changes)
    _ = tasks.isolated(limits: tasks.Limits { cpu: :total(5s), memory: 1 << 28 }, () => {
      var layout = Layout {}
      layout.add_file(text) catch _ { return }
      printed = report.report(survey.survey(layout, 100) catch _ { return })
      expect not printed.contains("NaN") and not printed.contains("Infinity")
    })
  }
}

// Each change chooses one of the template's numbers, and an extreme to put in its place.
fn with_extremes(template: Str, changes: [(u8, u8)]) -> Text {
  var parts = template.split('|').map(part => "{part}")
  for (at, choice) in changes {
    parts[2 * (Int(at) % (parts.size / 2)) + 1] = extremes[Int(choice) % extremes.size]
  }

  parts.join("")
}

expect with_extremes("gap |3| at |4|,5 |6|", [(1, 4)]) == "gap 3 at -1,5 6"
