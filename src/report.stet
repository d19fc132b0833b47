// Writes a survey as text: a table of obstacles and one of passings, then the listings of runs.
part listing

import unicode
import ./finding { Finding, Sweeps }
import ./interval { Interval }
import ./keep { Access }
import ./layout { Obstacle }
import ./passing { PassingFinding }
import ./plane { coordinates, fixed }
import ./run { Run, ticks_per_mm }
import ./survey { Survey }
import ./sweep { Span, Sweep, Verdict }

pub fn report(survey: Survey) -> Text {
  claim result == paragraphs(survey).join("\n")

  paragraphs(survey).join("\n")
}

fn paragraphs(survey: Survey) -> List<Text> {
  claim survey.findings.is_empty() or result.has(obstacle_table(survey))
  claim survey.passings.is_empty() or result.has(passing_table(survey))
  claim result.has(conclusion(survey))
  claim every listing in listings_of(survey) { listing.is_in(result) }

  var written: List<Text> = [introduction(survey)]
  if not survey.findings.is_empty() { written.push(obstacle_table(survey)) }
  if not survey.passings.is_empty() { written.push(passing_table(survey)) }
  written.append(worth_showing(listings_of(survey)))
  written.push(conclusion(survey))
  written
}

fn introduction(survey: Survey) -> Text {
  var text = "Required gap: {survey.required_gap} mm\n"
  for access in survey.tracks { text.add(track_line(access)) }
  text
}

fn track_line(access: Access) -> Text {
  track = access.track
  var ending: Text = if track.is_loop { "a loop" } else { "open, ends at {track.end}" }
  if not access.kept_off.is_empty() { ending.add("; not for {access.kept_off.join(", ")}") }
  "Track {track.name}: {fixed(track.length.middle(), 3)} mm, {ending}\n"
}

// The row gives the obstacle's or the passing's own verdict and smallest gap.
spec fn sums_up(row: [Text], name: Str, sweeps: Sweeps, to: Rounding) -> Bool {
  row.size == 7
    and row[0] == name
    and row[1] == sweeps.verdict().label
    and row[2] == bounds(sweeps.smallest_gap(), to)
}

// The last four columns say where the gap is smallest.
fn summary_row(name: Str, sweeps: Sweeps, to: Rounding, closest: [Text; 4]) -> List<Text> {
  claim sums_up(result, name, sweeps, to)

  summary: List<Text> = [name, sweeps.verdict().label, bounds(sweeps.smallest_gap(), to)]
  summary + closest
}

fn obstacle_table(survey: Survey) -> Text {
  claim result == with_obstacle_headings(obstacle_rows(survey))

  with_obstacle_headings(obstacle_rows(survey))
}

fn with_obstacle_headings(rows: [List<Text>]) -> Text {
  headings: List<List<Text>> = [
    ["Obstacle", "Verdict", "Smallest gap", "Wagon", "Track", "Position", "Near"],
  ]
  unicode.format_table(headings + rows, [:left, :left, :right, :left, :left, :right, :left])
}

fn obstacle_rows(survey: Survey) -> List<List<Text>> {
  claim result.size == survey.findings.size
  claim every i, finding in survey.findings {
    sums_up(result[i], finding.obstacle.name, finding.sweeps, :thousandths)
  }

  survey.findings.map(finding => {
    summary_row(
      finding.obstacle.name,
      finding.sweeps,
      :thousandths,
      closest_wagon(finding, survey.runs),
    )
  })
}

fn closest_wagon(finding: Finding, runs: [Run]) -> [Text; 4] {
  index = finding.sweeps.closest_run()
  run = runs[index]
  tick = finding.sweeps.by_run[index].closest_tick
  [wagon(run), run.track.name, position(run, tick), nearest_point(finding.obstacle, run, tick)]
}

fn passing_table(survey: Survey) -> Text {
  claim result == with_passing_headings(passing_rows(survey))

  with_passing_headings(passing_rows(survey))
}

fn with_passing_headings(rows: [List<Text>]) -> Text {
  headings: List<List<Text>> = [
    ["Passing", "Verdict", "Smallest gap", "Wagon", "Track", "Wagon", "Track"],
  ]
  unicode.format_table(headings + rows, [:left, :left, :right, :left, :left, :left, :left])
}

fn passing_rows(survey: Survey) -> List<List<Text>> {
  claim result.size == survey.passings.size
  claim every i, finding in survey.passings {
    sums_up(result[i], finding.sides.name, finding.sweeps, :hundredths)
  }

  survey.passings.map(finding => {
    summary_row(finding.sides.name, finding.sweeps, :hundredths, closest_wagons(finding))
  })
}

fn closest_wagons(finding: PassingFinding) -> [Text; 4] {
  (first, second) = finding.closest_pair()
  [wagon(first.run), first.run.track.name, wagon(second.run), second.run.track.name]
}

fn conclusion(survey: Survey) -> Text {
  claim result.starts_with("Result: {survey.verdict().label.upper_ascii()}")

  var totals = "obstacles: {tally(survey.findings.map(finding => finding.sweeps.verdict()))}"
  if not survey.passings.is_empty() {
    totals.add("; passings: {tally(survey.passings.map(finding => finding.sweeps.verdict()))}")
  }

  "Result: {survey.verdict().label.upper_ascii()} ({totals})\n"
}

fn tally(verdicts: [Verdict]) -> Text {
  counts = Verdict.all.reversed().filter_map(verdict => {
    count = verdicts.count(other => other == verdict)
    if count == 0 { none } else { "{count} {verdict.label}" }
  })

  if counts.is_empty() { "none" } else { counts.join(", ") }
}

pub fn wagon(run: Run) -> Text {
  if run.is_reversed { "{run.wagon_name} (reversed)" } else { run.wagon_name }
}

// A position is counted from the track's start, even if the run is on a later part of it.
fn position(run: Run, tick: Int) -> Text {
  fixed(F64(run.skipped_ticks + tick) / F64(ticks_per_mm), 3)
}

fn nearest_point(obstacle: Obstacle, run: Run, tick: Int) -> Text {
  coordinates(obstacle.shape.point_nearest(run.body_at(tick)), 1)
}

pub table Rounding | places: Int | per_mm: F64 | widest: F64 {
  thousandths      | 3           | 1000.0      | 0.0011
  hundredths       | 2           | 100.0       | 0.011
}

// The bounds are rounded outward, so the printed ones still hold.
pub fn bounds(gap: Interval, to: Rounding = :thousandths) -> Text {
  if gap.high == 0.0 { return "0" }
  shown = rounded_outward(gap, to)
  "{fixed(shown.low, to.places)} to {fixed(shown.high, to.places)}"
}

fn rounded_outward(gap: Interval, to: Rounding) -> Interval {
  claim if 0.0 <= gap.low <= gap.high <= 1e9 { result.low <= gap.low and gap.high <= result.high }

  Interval { low: rounded_down(gap.low, to), high: rounded_up(gap.high, to) }
}

fn rounded_down(x: F64, to: Rounding) -> F64 {
  claim if 0.0 <= x <= 1e9 { x - to.widest <= result <= x } by { cases x < 0.0005 }

  (x * (to.per_mm - 1e-12)).floor() / to.per_mm
}

fn rounded_up(x: F64, to: Rounding) -> F64 {
  claim if 0.0 <= x <= 1e9 { x <= result <= x + to.widest } by {
    cases to
    cases x < 0.0005
  }

  (x * (to.per_mm + 1e-12)).ceil() / to.per_mm
}

expect bounds(Interval { low: 2.9996, high: 3.0001 }) == "2.999 to 3.001"
expect bounds(Interval { low: 0.0, high: 1e-12 }) == "0.000 to 0.001"
expect bounds(Interval { low: 2.9996, high: 3.0001 }, :hundredths) == "2.99 to 3.01"
