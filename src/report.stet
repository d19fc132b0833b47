// Writes a survey as text.
part passing_report

import unicode
import ./finding { Finding }
import ./interval { Interval }
import ./keep { Access }
import ./passing { PassingFinding }
import ./plane { coordinates, fixed }
import ./run { Run, ticks_per_mm }
import ./survey { Survey }
import ./sweep { Span, Sweep, Verdict }

pub fn report(survey: Survey) -> Text {
  claim result == paragraphs(survey).join("\n")

  paragraphs(survey).join("\n")
}

fn paragraphs(survey: Survey) -> List<Text> {
  claim survey.findings.is_empty() or result.has(summary(survey))
  claim survey.passings.is_empty() or result.has(passing_summary(survey))
  claim result.has(conclusion(survey))
  claim every text in passing_listings(survey.passings) { result.has(text) }

  // A run is only left out if all of it is clear.
  claim every finding in survey.findings {
    every index, swept in finding.sweeps.by_run {
      if swept.spans.any(span => span.verdict != :clear) {
        index < survey.runs.size and result.has(details(finding, survey.runs[index], swept))
      }
    }
  }

  var written: List<Text> = [introduction(survey)]
  if not survey.findings.is_empty() { written.push(summary(survey)) }
  if not survey.passings.is_empty() { written.push(passing_summary(survey)) }
  for finding in survey.findings {
    for index, swept in finding.sweeps.by_run {
      if swept.verdict != :clear or swept.reached_limit {
        written.push(details(finding, survey.runs[index], swept))
      }
    }
  }

  written.append(passing_listings(survey.passings))
  written.push(conclusion(survey))
  written
}

fn introduction(survey: Survey) -> Text {
  var text = "Required gap: {survey.required_gap} mm\n"
  for access in survey.tracks { text.add(track_line(access)) }
  text
}

fn track_line(access: Access) -> Text {
  track = access.track
  var ending: Text = if track.is_loop { "a loop" } else { "open, ends at {track.end}" }
  if not access.kept_off.is_empty() { ending.add("; not for {access.kept_off.join(", ")}") }
  "Track {track.name}: {fixed(track.length.middle(), 3)} mm, {ending}\n"
}

fn summary(survey: Survey) -> Text {
  claim result == with_headings(summary_rows(survey))

  with_headings(summary_rows(survey))
}

fn with_headings(rows: [List<Text>]) -> Text {
  headings: List<List<Text>> = [
    ["Obstacle", "Verdict", "Smallest gap", "Wagon", "Track", "Position", "Near"],
  ]
  unicode.format_table(headings + rows, [:left, :left, :right, :left, :left, :right, :left])
}

// The row gives the obstacle's own verdict and smallest gap.
spec fn sums_up(row: [Text], finding: Finding) -> Bool {
  row.size == 7
    and row[0] == finding.obstacle.name
    and row[1] == finding.sweeps.verdict().label
    and row[2] == bounds(finding.sweeps.smallest_gap())
}

fn summary_rows(survey: Survey) -> List<List<Text>> {
  claim result.size == survey.findings.size
  claim every i, finding in survey.findings { sums_up(result[i], finding) }

  survey.findings.map(finding => summary_row(finding, survey.runs))
}

fn summary_row(finding: Finding, runs: [Run]) -> List<Text> {
  claim sums_up(result, finding)

  run = runs[finding.sweeps.closest_run()]
  tick = finding.sweeps.by_run[finding.sweeps.closest_run()].closest_tick
  [
    finding.obstacle.name,
    finding.sweeps.verdict().label,
    bounds(finding.sweeps.smallest_gap()),
    wagon(run),
    run.track.name,
    position(tick),
    place(finding, run, tick),
  ]
}

fn details(finding: Finding, run: Run, swept: Sweep) -> Text {
  claim result.starts_with(title(finding, run, swept) + lined_up(span_rows(finding, run, swept)))

  title(finding, run, swept) + lined_up(span_rows(finding, run, swept)) + limit_note(swept)
}

fn limit_note(swept: Sweep) -> Text {
  if swept.reached_limit {
    "  Subdividing stopped at the limit, which --limit raises.\n"
  } else {
    ""
  }
}

fn title(finding: Finding, run: Run, swept: Sweep) -> Text {
  "{finding.obstacle.name}, passed by {wagon(run)} on {run.track.name}: "
    + "smallest gap {bounds(swept.smallest_gap)}\n"
}

fn lined_up(rows: [List<Text>]) -> Text {
  unicode.format_table(rows, [:left, :right, :left, :right, :left])
}

// The row gives the span's verdict, and both of its ends.
spec fn shows(row: [Text], span: Span) -> Bool {
  row.size == 5
    and row[0] == "  {span.verdict.label}"
    and row[1] == position(span.from)
    and row[3] == position(span.to)
}

fn span_rows(finding: Finding, run: Run, swept: Sweep) -> List<List<Text>> {
  claim every span in swept.spans {
    span.verdict == :clear or any row in result { shows(row, span) }
  }

  claim every row in result {
    any span in swept.spans { shows(row, span) }
  }

  swept.spans.filter(span => span.verdict != :clear).map(span => span_row(finding, run, span))
}

fn span_row(finding: Finding, run: Run, span: Span) -> List<Text> {
  claim shows(result, span)

  near = "near {place(finding, run, span.from)}"
  ["  {span.verdict.label}", position(span.from), "to", position(span.to), near]
}

fn conclusion(survey: Survey) -> Text {
  claim result.starts_with("Result: {survey.verdict().label.upper_ascii()}")

  var totals = "obstacles: {tally(survey.findings.map(finding => finding.sweeps.verdict()))}"
  if not survey.passings.is_empty() {
    totals.add("; passings: {tally(survey.passings.map(finding => finding.sweeps.verdict()))}")
  }

  "Result: {survey.verdict().label.upper_ascii()} ({totals})\n"
}

fn tally(verdicts: [Verdict]) -> Text {
  counts = Verdict.all.reversed().filter_map(verdict => {
    count = verdicts.count(other => other == verdict)
    if count == 0 { none } else { "{count} {verdict.label}" }
  })

  if counts.is_empty() { "none" } else { counts.join(", ") }
}

pub fn wagon(run: Run) -> Text {
  if run.is_reversed { "{run.wagon_name} (reversed)" } else { run.wagon_name }
}

fn position(tick: Int) -> Text { fixed(F64(tick) / F64(ticks_per_mm), 3) }

fn place(finding: Finding, run: Run, tick: Int) -> Text {
  coordinates(finding.obstacle.shape.point_nearest(run.body_at(tick)), 1)
}

pub table Rounding | places: Int | per_mm: F64 | widest: F64 {
  thousandths      | 3           | 1000.0      | 0.0011
  hundredths       | 2           | 100.0       | 0.011
}

// The bounds are rounded outward, so the printed ones still hold.
pub fn bounds(gap: Interval, to: Rounding = :thousandths) -> Text {
  if gap.high == 0.0 { return "0" }
  shown = rounded_outward(gap, to)
  "{fixed(shown.low, to.places)} to {fixed(shown.high, to.places)}"
}

fn rounded_outward(gap: Interval, to: Rounding) -> Interval {
  claim if 0.0 <= gap.low <= gap.high <= 1e9 { result.low <= gap.low and gap.high <= result.high }

  Interval { low: rounded_down(gap.low, to), high: rounded_up(gap.high, to) }
}

fn rounded_down(x: F64, to: Rounding) -> F64 {
  claim if 0.0 <= x <= 1e9 { x - to.widest <= result <= x } by { cases x < 0.0005 }

  (x * (to.per_mm - 1e-12)).floor() / to.per_mm
}

fn rounded_up(x: F64, to: Rounding) -> F64 {
  claim if 0.0 <= x <= 1e9 { x <= result <= x + to.widest } by {
    cases to
    cases x < 0.0005
  }

  (x * (to.per_mm + 1e-12)).ceil() / to.per_mm
}

expect bounds(Interval { low: 2.9996, high: 3.0001 }) == "2.999 to 3.001"
expect bounds(Interval { low: 0.0, high: 1e-12 }) == "0.000 to 0.001"
expect bounds(Interval { low: 2.9996, high: 3.0001 }, :hundredths) == "2.99 to 3.01"
