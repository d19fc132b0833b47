// The table of passings, and the parts of their runs that aren't clear.
part of report

fn passing_summary(survey: Survey) -> Text {
  claim result == with_passing_headings(passing_rows(survey))

  with_passing_headings(passing_rows(survey))
}

fn with_passing_headings(rows: [List<Text>]) -> Text {
  headings: List<List<Text>> = [
    ["Passing", "Verdict", "Smallest gap", "Wagon", "Track", "Wagon", "Track"],
  ]
  unicode.format_table(headings + rows, [:left, :left, :right, :left, :left, :left, :left])
}

// The row gives the passing's own verdict and smallest gap.
spec fn sums_up_passing(row: [Text], finding: PassingFinding) -> Bool {
  row.size == 7
    and row[0] == finding.sides.name
    and row[1] == finding.sweeps.verdict().label
    and row[2] == bounds(finding.sweeps.smallest_gap(), :hundredths)
}

fn passing_rows(survey: Survey) -> List<List<Text>> {
  claim result.size == survey.passings.size
  claim every i, finding in survey.passings { sums_up_passing(result[i], finding) }

  survey.passings.map(finding => passing_row(finding))
}

fn passing_row(finding: PassingFinding) -> List<Text> {
  claim sums_up_passing(result, finding)

  (first, second) = finding.closest_pair()
  [
    finding.sides.name,
    finding.sweeps.verdict().label,
    bounds(finding.sweeps.smallest_gap(), :hundredths),
    wagon(first.run),
    first.run.track.name,
    wagon(second.run),
    second.run.track.name,
  ]
}

fn passing_listings(passings: [PassingFinding]) -> List<Text> {
  // A run is only left out if all of it is clear.
  claim every finding in passings {
    every index, swept in finding.sweeps.by_run {
      if swept.spans.any(span => span.verdict != :clear) {
        result.has(passing_details(finding, index, swept))
      }
    }
  }

  var written = List<Text>()
  for finding in passings {
    for index, swept in finding.sweeps.by_run {
      if swept.verdict != :clear or swept.reached_limit {
        written.push(passing_details(finding, index, swept))
      }
    }
  }

  written
}

fn passing_details(finding: PassingFinding, index: Int, swept: Sweep) -> Text {
  spec rows = passing_span_rows(finding.sides.pairings()[index].run, swept)
  claim result.starts_with(passing_title(finding, index, swept) + lined_up(rows))

  passing_title(finding, index, swept)
    + lined_up(passing_span_rows(finding.sides.pairings()[index].run, swept))
    + limit_note(swept)
}

fn passing_title(finding: PassingFinding, index: Int, swept: Sweep) -> Text {
  run = finding.sides.pairings()[index].run
  other = finding.sides.pairings()[index].others[0].track
  "{finding.sides.name}, {wagon(run)} on {run.track.name} passing {other.name}: "
    + "smallest gap {bounds(swept.smallest_gap, :hundredths)}\n"
}

// The row gives the span's verdict, and both of its ends as they're counted from the track's start.
spec fn shows_on_track(row: [Text], span: Span, run: Run) -> Bool {
  row.size == 5
    and row[0] == "  {span.verdict.label}"
    and row[1] == track_position(run, span.from)
    and row[3] == track_position(run, span.to)
}

fn track_position(run: Run, tick: Int) -> Text { position(run.skipped_ticks + tick) }

fn passing_span_rows(run: Run, swept: Sweep) -> List<List<Text>> {
  claim every span in swept.spans {
    span.verdict == :clear or any row in result { shows_on_track(row, span, run) }
  }

  claim every row in result {
    any span in swept.spans { shows_on_track(row, span, run) }
  }

  swept.spans.filter(span => span.verdict != :clear).map(span => passing_span_row(run, span))
}

fn passing_span_row(run: Run, span: Span) -> List<Text> {
  claim shows_on_track(result, span, run)

  (from, to) = (track_position(run, span.from), track_position(run, span.to))
  ["  {span.verdict.label}", from, "to", to, "at {coordinates(run.pose(span.from).rear, 1)}"]
}
