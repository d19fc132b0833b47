import ./checks { survey_of }
import ./drawing

const gap_line = "gap 3\n"
const track_line = "track main from 0,0 heading 0 straight 500\n"
const van_line = "wagon van pivots 60 body 100 30\n"
const post_line = "post signal 250,20 diameter 0\n"

test "a step on one side is tried on both sides of the track" {
  stepped = "wagon stepped pivots 60 outline -50,-15 0,-22 50,-15 50,15 0,15 -50,15\n"
  surveyed = survey_of(gap_line + track_line + van_line + stepped + post_line)
  expect surveyed.runs.map(run => "{run.wagon_name} {run.is_reversed}")
    == ["van false", "stepped false", "stepped true"]

  finding = surveyed.findings[0]
  expect finding.sweeps.by_run.map(swept => swept.verdict) == [:clear, :clear, :collision]
  expect finding.sweeps.closest_run() == 2 and surveyed.verdict() == :collision
}

test "an obstacle's smallest gap is the least on any track" {
  siding = "track siding from 500,39 heading 180 straight 500\n"
  finding = survey_of(gap_line + track_line + siding + van_line + post_line).findings[0]
  expect finding.sweeps.verdict() == :clear and finding.sweeps.closest_run() == 1
  expect finding.sweeps.smallest_gap().has(4) and finding.sweeps.smallest_gap().radius() < 0.001
}

test "a layout with something missing isn't called clear" {
  expect survey_of(track_line + van_line + post_line) fails :missing("gap")
  expect survey_of(gap_line + van_line + post_line) fails :missing("track")
  expect survey_of(gap_line + track_line + post_line) fails :missing("wagon")
  expect survey_of(gap_line + track_line + van_line) fails :missing("post, wall or area")
}

test "a wagon that doesn't fit a track is refused, and not skipped" {
  long = "wagon long pivots 600 body 700 30\n"
  expect survey_of(gap_line + track_line + van_line + long + post_line) fails :misfit(
    run_list.BadFit { wagon: "long", track: "main", misfit: :track_too_short }
  )
}

test "a loop is swept over the joint where it closes" {
  // The wagon's middle only passes this post while its pivots are on either side of that joint.
  rest = "gap 0 wagon coach pivots 280 body 400 30 post signal 0,34.9 diameter 0 "
  circle = "track circle from 0,0 heading 0 arc left 500 angle "
  expect survey_of(rest + circle + each("360", "360 loop")).verdict() == :collision
  expect survey_of(rest + circle + "359").verdict() == :clear
}

test "a track that returns to its start at an angle isn't a loop" {
  teardrop = "track drop from 0,0 heading 0 straight 300 arc left 300 angle 270 straight 300 "
  expect not survey_of(gap_line + teardrop + van_line + post_line).runs[0].track.is_loop
}

test "a wagon that runs into something exactly as wide as itself collides" {
  obstacle = each("area parked 200,-15 350,-15 350,15 200,15", "wall gate 200,-15 200,15")
  expect survey_of(gap_line + track_line + van_line + obstacle).verdict() == :collision
}

const ring_line = "track ring from 0,40 heading 0 arc left 500 angle 360\n"

test "a loop is only passed over its joint if the part covers all of it" {
  // This loop is 3141.59 mm long, which closes it to within 0.003 mm.
  ring = "track ring from 0,40 heading 0 arc left 500 length 3141.59\n"
  (from, is_at_start) =
    each(("", true), ("from 0", true), ("from -0", true), ("from 0.0001", false))
  (to, end, is_at_end) = each(
    ("", 3141.59, true),
    ("to 3141.591", 3141.59, true),
    ("to 3141.59", 3141.59, true),
    ("to 3141.589", 3141.589, true),
    ("to 3141.5889", 3141.5889, false),
  )

  surveyed =
    survey_of(gap_line + track_line + ring + van_line + "passing a main and ring {from} {to}")
  run = surveyed.passings[0].sides.second[0]
  last = run.pose(run.last_tick)
  if is_at_start and is_at_end {
    expect last.rear_distance.middle().is_near(3141.59, 1e-6)
  } else {
    expect last.front_distance.middle().is_near(end, 1e-6)
  }
}

test "a passing may reach just beyond the end, and two parts may share a distance" {
  parts = each(
    "main to 500.001 and ring",
    "main to 250.1 and main from 250.1",
    "main from 250 and main from -0 to 250",
    "ring to 900 and ring from 900",
  )

  expect survey_of(gap_line + track_line + ring_line + van_line + "passing a {parts}") succeeds
}

fn label(run: Run) -> Text {
  "{run.wagon_name} {run.is_reversed} {run.track.name} {run.last_tick}"
}

fn swept_areas(surveyed: Survey) -> List<Text> {
  svg = drawing.draw(surveyed).text()
  svg.lines().filter(line => line.contains("#c5d9ec")).map(line => "{line}")
}

test "keeping wagons off tracks takes away their runs there, and changes no other" {
  text = gap_line + track_line + van_line + post_line + """
    wagon stepped pivots 70 outline -50,-15 0,-22 50,-15 50,15 0,15 -50,15
    track spur from 100,45 heading 0 straight 150 arc left 300 angle 30
    wall fence 100,68 200,69
    """

  keeps = ["van off main", "van off spur", "stepped off main", "stepped off spur"].filter(
    _ => each(false, true)
  )
  rules = keeps.map(words => " keep {words} ").join("")
  if keeps.size == 4 {
    expect survey_of(text + rules) fails :nothing_to_run
    return
  }

  passing = " passing a main to 400 and spur"
  (all, fewer) = (survey_of(text + passing), survey_of(text + rules))
  left =
    List.filled_by(all.runs.size, index => index).filter(index => is_left(all.runs[index], keeps))
  areas = swept_areas(all)
  expect fewer.runs.map(label) == left.map(index => label(all.runs[index]))
  expect swept_areas(fewer) == left.map(index => areas[index])
  expect fewer.findings.map(finding => finding.sweeps.by_run)
    == all.findings.map(finding => left.map(index => finding.sweeps.by_run[index]))

  before = all.passings[0].sides
  sides =
    [before.first, before.second].map(runs => runs.filter(run => is_left(run, keeps)).map(label))
  if sides.any(side => side.is_empty()) {
    expect survey_of(text + rules + passing) fails :passing(_, _)
  } else {
    after = survey_of(text + rules + passing).passings[0].sides
    expect sides == [after.first.map(label), after.second.map(label)]
  }
}

fn is_left(run: Run, keeps: [Str]) -> Bool {
  not keeps.has("{run.wagon_name} off {run.track.name}")
}
