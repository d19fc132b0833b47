// Writes a survey as text.
import unicode
import ./interval { Interval }
import ./plane { coordinates, fixed }
import ./run { Run, ticks_per_mm }
import ./survey { Finding, Survey }
import ./sweep { Span, Sweep, Verdict }
import ./track { Track }

pub fn report(survey: Survey) -> Text {
  claim result == paragraphs(survey).join("\n")

  paragraphs(survey).join("\n")
}

fn paragraphs(survey: Survey) -> List<Text> {
  claim result.has(summary(survey)) and result.has(conclusion(survey))

  // A run is only left out if all of it is clear.
  claim every finding in survey.findings {
    every index, swept in finding.sweeps {
      if swept.spans.any(span => span.verdict != :clear) {
        index < survey.runs.size and result.has(details(finding, survey.runs[index], swept))
      }
    }
  }

  var written: List<Text> = [introduction(survey), summary(survey)]
  for finding in survey.findings {
    for index, swept in finding.sweeps {
      if swept.verdict != :clear or swept.reached_limit {
        written.push(details(finding, survey.runs[index], swept))
      }
    }
  }

  written.push(conclusion(survey))
  written
}

fn introduction(survey: Survey) -> Text {
  var text = "Required gap: {survey.required_gap} mm\n"
  for runs in survey.runs.chunks_by(run => run.track.name) { text.add(track_line(runs[0].track)) }
  text
}

fn track_line(track: Track) -> Text {
  ending: Text = if track.is_loop { "a loop" } else { "open, ends at {track.end}" }
  "Track {track.name}: {fixed(track.length.middle(), 3)} mm, {ending}\n"
}

fn summary(survey: Survey) -> Text {
  claim result == with_headings(summary_rows(survey))

  with_headings(summary_rows(survey))
}

fn with_headings(rows: [List<Text>]) -> Text {
  headings: List<List<Text>> = [
    ["Obstacle", "Verdict", "Smallest gap", "Wagon", "Track", "Position", "Near"],
  ]
  unicode.format_table(headings + rows, [:left, :left, :right, :left, :left, :right, :left])
}

// The row gives the obstacle's own verdict and smallest gap.
spec fn sums_up(row: [Text], finding: Finding) -> Bool {
  row.size == 7
    and row[0] == finding.obstacle.name
    and row[1] == finding.verdict().label
    and row[2] == bounds(finding.smallest_gap())
}

fn summary_rows(survey: Survey) -> List<List<Text>> {
  claim result.size == survey.findings.size
  claim every i, finding in survey.findings { sums_up(result[i], finding) }

  survey.findings.map(finding => summary_row(finding, survey.runs))
}

fn summary_row(finding: Finding, runs: [Run]) -> List<Text> {
  claim sums_up(result, finding)

  run = runs[finding.closest_run()]
  tick = finding.sweeps[finding.closest_run()].closest_tick
  [
    finding.obstacle.name,
    finding.verdict().label,
    bounds(finding.smallest_gap()),
    wagon(run),
    run.track.name,
    position(tick),
    place(finding, run, tick),
  ]
}

fn details(finding: Finding, run: Run, swept: Sweep) -> Text {
  claim result.starts_with(title(finding, run, swept) + lined_up(span_rows(finding, run, swept)))

  note = if swept.reached_limit {
    "  Subdividing stopped at the limit, which --limit raises.\n"
  } else {
    ""
  }

  title(finding, run, swept) + lined_up(span_rows(finding, run, swept)) + note
}

fn title(finding: Finding, run: Run, swept: Sweep) -> Text {
  "{finding.obstacle.name}, passed by {wagon(run)} on {run.track.name}: "
    + "smallest gap {bounds(swept.smallest_gap)}\n"
}

fn lined_up(rows: [List<Text>]) -> Text {
  unicode.format_table(rows, [:left, :right, :left, :right, :left])
}

// The row gives the span's verdict, and both of its ends.
spec fn shows(row: [Text], span: Span) -> Bool {
  row.size == 5
    and row[0] == "  {span.verdict.label}"
    and row[1] == position(span.from)
    and row[3] == position(span.to)
}

fn span_rows(finding: Finding, run: Run, swept: Sweep) -> List<List<Text>> {
  claim every span in swept.spans {
    span.verdict == :clear or any row in result { shows(row, span) }
  }

  claim every row in result {
    any span in swept.spans { shows(row, span) }
  }

  swept.spans.filter(span => span.verdict != :clear).map(span => span_row(finding, run, span))
}

fn span_row(finding: Finding, run: Run, span: Span) -> List<Text> {
  claim shows(result, span)

  near = "near {place(finding, run, span.from)}"
  ["  {span.verdict.label}", position(span.from), "to", position(span.to), near]
}

fn conclusion(survey: Survey) -> Text {
  claim result.starts_with("Result: {survey.verdict().label.upper_ascii()}")

  counts = Verdict.all.reversed().filter_map(verdict => {
    count = survey.findings.count(finding => finding.verdict() == verdict)
    if count == 0 { none } else { "{count} {verdict.label}" }
  })

  "Result: {survey.verdict().label.upper_ascii()} (obstacles: {counts.join(", ")})\n"
}

fn wagon(run: Run) -> Text {
  if run.is_reversed { "{run.wagon_name} (reversed)" } else { run.wagon_name }
}

fn position(tick: Int) -> Text { fixed(F64(tick) / F64(ticks_per_mm), 3) }

fn place(finding: Finding, run: Run, tick: Int) -> Text {
  coordinates(finding.obstacle.shape.point_nearest(run.body_at(tick)), 1)
}

// The bounds are rounded outward, so the printed ones still hold.
pub fn bounds(gap: Interval) -> Text {
  if gap.high == 0.0 { return "0" }
  shown = rounded_outward(gap)
  "{fixed(shown.low, 3)} to {fixed(shown.high, 3)}"
}

fn rounded_outward(gap: Interval) -> Interval {
  claim if 0.0 <= gap.low <= gap.high <= 1e9 { result.low <= gap.low and gap.high <= result.high }

  Interval { low: rounded_down(gap.low), high: rounded_up(gap.high) }
}

fn rounded_down(x: F64) -> F64 {
  claim if 0.0 <= x <= 1e9 { x - 0.0011 <= result <= x } by { cases x < 0.0005 }

  (x * (1000.0 - 1e-12)).floor() / 1000.0
}

fn rounded_up(x: F64) -> F64 {
  claim if 0.0 <= x <= 1e9 { x <= result <= x + 0.0011 } by { cases x < 0.0005 }

  (x * (1000.0 + 1e-12)).ceil() / 1000.0
}

expect bounds(Interval { low: 2.9996, high: 3.0001 }) == "2.999 to 3.001"
expect bounds(Interval { low: 0.0, high: 1e-12 }) == "0.000 to 0.001"
