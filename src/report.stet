// Writes a survey as text.
import unicode
import ./interval { Interval }
import ./plane { coordinates, fixed }
import ./run { Run, ticks_per_mm }
import ./survey { Finding, Survey }
import ./sweep { Sweep, Verdict }
import ./track { Track }

pub fn report(survey: Survey) -> Text {
  var text = "Required gap: {survey.required_gap} mm\n"
  for runs in survey.runs.chunks_by(run => run.track.name) { text.add(track_line(runs[0].track)) }
  text.add("\n" + summary(survey))
  for finding in survey.findings {
    for index, swept in finding.sweeps {
      if swept.verdict != :clear or swept.reached_limit {
        text.add("\n" + details(finding, survey.runs[index], swept))
      }
    }
  }

  text + "\n" + conclusion(survey)
}

fn track_line(track: Track) -> Text {
  ending: Text = if track.is_loop { "a loop" } else { "open, ends at {track.end}" }
  "Track {track.name}: {fixed(track.length.middle(), 3)} mm, {ending}\n"
}

fn summary(survey: Survey) -> Text {
  var rows: List<List<Text>> = [
    ["Obstacle", "Verdict", "Smallest gap", "Wagon", "Track", "Position", "Near"],
  ]
  for finding in survey.findings {
    run = survey.runs[finding.closest_run()]
    tick = finding.sweeps[finding.closest_run()].closest_tick
    rows.push([
      finding.obstacle.name,
      finding.verdict().label,
      bounds(finding.smallest_gap()),
      wagon(run),
      run.track.name,
      position(tick),
      place(finding, run, tick),
    ])
  }

  unicode.format_table(rows, [:left, :left, :right, :left, :left, :right, :left])
}

// Lists every span that isn't clear.
fn details(finding: Finding, run: Run, swept: Sweep) -> Text {
  rows: List<List<Text>> = swept.spans.filter(span => span.verdict != :clear).map(span => [
    "  {span.verdict.label}",
    position(span.from),
    "to",
    position(span.to),
    "near {place(finding, run, span.from)}",
  ])

  "{finding.obstacle.name}, passed by {wagon(run)} on {run.track.name}: "
    + "smallest gap {bounds(swept.smallest_gap)}\n"
    + unicode.format_table(rows, [:left, :right, :left, :right, :left])
    + if swept.reached_limit {
      "  Subdividing stopped at the limit, which --limit raises.\n"
    } else {
      ""
    }
}

fn conclusion(survey: Survey) -> Text {
  counts = Verdict.all.reversed().filter_map(verdict => {
    count = survey.findings.count(finding => finding.verdict() == verdict)
    if count == 0 { none } else { "{count} {verdict.label}" }
  })

  "Result: {survey.verdict().label.upper_ascii()} (obstacles: {counts.join(", ")})\n"
}

fn wagon(run: Run) -> Text {
  if run.is_reversed { "{run.wagon_name} (reversed)" } else { run.wagon_name }
}

fn position(tick: Int) -> Text { fixed(F64(tick) / F64(ticks_per_mm), 3) }

fn place(finding: Finding, run: Run, tick: Int) -> Text {
  coordinates(finding.obstacle.shape.point_nearest(run.body_at(tick)), 1)
}

// The bounds are rounded outward, so the printed ones still hold.
pub fn bounds(gap: Interval) -> Text {
  if gap.high == 0.0 { return "0" }
  "{fixed(rounded_down(gap.low), 3)} to {fixed(rounded_up(gap.high), 3)}"
}

fn rounded_down(x: F64) -> F64 {
  claim if 0.0 <= x <= 1e9 { x - 0.0011 <= result <= x } by { cases x < 0.0005 }

  (x * (1000.0 - 1e-12)).floor() / 1000.0
}

fn rounded_up(x: F64) -> F64 {
  claim if 0.0 <= x <= 1e9 { x <= result <= x + 0.0011 } by { cases x < 0.0005 }

  (x * (1000.0 + 1e-12)).ceil() / 1000.0
}

expect bounds(Interval { low: 2.9996, high: 3.0001 }) == "2.999 to 3.001"
expect bounds(Interval { low: 0.0, high: 1e-12 }) == "0.000 to 0.001"
