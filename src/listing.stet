// Lists the parts of a run that aren't clear, whether it went past an obstacle or is in a passing.
part of report

// What a run was swept past.
type Subject = obstacle(read Obstacle) | passing(name: Str, other_track: Str)

data Listing { subject: Subject, run: read Run, swept: read Sweep }

// Returns a listing for every sweep, whether or not it's worth showing.
fn listings_of(survey: Survey) -> List<Listing> {
  claim every finding in survey.findings {
    has_all(result, obstacle_listings(finding, survey.runs))
  }

  claim every finding in survey.passings { has_all(result, passing_listings(finding)) }

  survey.findings.flat_map(finding => obstacle_listings(finding, survey.runs))
    + survey.passings.flat_map(finding => passing_listings(finding))
}

spec fn has_all(listings: [Listing], wanted: [Listing]) -> Bool {
  every one in wanted {
    any listing in listings { identical(listing, one) }
  }
}

fn obstacle_listings(finding: Finding, runs: [Run]) -> List<Listing> {
  claim is_for_each(result, finding.sweeps)
  claim every index, listing in result {
    identical(listing.subject, :obstacle(finding.obstacle))
      and index < runs.size
      and identical(listing.run, runs[index])
  }

  List.filled_by(finding.sweeps.by_run.size, index => Listing {
    subject: :obstacle(finding.obstacle),
    run: runs[index],
    swept: finding.sweeps.by_run[index],
  })
}

fn passing_listings(finding: PassingFinding) -> List<Listing> {
  claim is_for_each(result, finding.sweeps)
  claim every index, listing in result {
    pairing = finding.sides.pairings()[index]
    identical(listing.subject, :passing(finding.sides.name, pairing.others[0].track.name))
      and identical(listing.run, pairing.run)
  }

  pairings = finding.sides.pairings()
  List.filled_by(finding.sweeps.by_run.size, index => Listing {
    subject: :passing(finding.sides.name, pairings[index].others[0].track.name),
    run: pairings[index].run,
    swept: finding.sweeps.by_run[index],
  })
}

spec fn is_for_each(listings: [Listing], sweeps: Sweeps) -> Bool {
  listings.size == sweeps.by_run.size
    and every index, listing in listings { identical(listing.swept, sweeps.by_run[index]) }
}

// A run is only left out if all of it is clear.
spec fn Listing.is_in(self, written: [Text]) -> Bool {
  @swept.spans.all(span => span.verdict == :clear) or written.has(@details())
}

fn worth_showing(listings: [Listing]) -> List<Text> {
  claim every listing in listings { listing.is_in(result) }

  listings
    .filter(listing => listing.swept.verdict != :clear or listing.swept.reached_limit)
    .map(listing => listing.details())
}

fn Listing.details(self) -> Text {
  claim result.starts_with(@title() + lined_up(@span_rows()))

  @title() + lined_up(@span_rows()) + limit_note(@swept)
}

fn Listing.title(self) -> Text {
  who = "{wagon(@run)} on {@run.track.name}"
  gap = @swept.smallest_gap
  match @subject {
    :obstacle(obstacle) => "{obstacle.name}, passed by {who}: smallest gap {bounds(gap)}\n"
    :passing(name, other_track) =>
      "{name}, {who} passing {other_track}: smallest gap {bounds(gap, :hundredths)}\n"
  }
}

fn lined_up(rows: [List<Text>]) -> Text {
  unicode.format_table(rows, [:left, :right, :left, :right, :left])
}

fn limit_note(swept: Sweep) -> Text {
  if swept.reached_limit {
    "  Subdividing stopped at the limit, which --limit raises.\n"
  } else {
    ""
  }
}

// The row gives the span's verdict, and both of its ends.
spec fn shows(row: [Text], span: Span, run: Run) -> Bool {
  row.size == 5
    and row[0] == "  {span.verdict.label}"
    and row[1] == position(run, span.from)
    and row[3] == position(run, span.to)
}

fn Listing.span_rows(self) -> List<List<Text>> {
  claim every span in @swept.spans {
    span.verdict == :clear or any row in result { shows(row, span, @run) }
  }

  claim every row in result {
    any span in @swept.spans { shows(row, span, @run) }
  }

  @swept.spans.filter(span => span.verdict != :clear).map(span => @span_row(span))
}

fn Listing.span_row(self, span: Span) -> List<Text> {
  claim shows(result, span, @run)

  (from, to) = (position(@run, span.from), position(@run, span.to))
  ["  {span.verdict.label}", from, "to", to, @landmark(span.from)]
}

fn Listing.landmark(self, tick: Int) -> Text {
  match @subject {
    :obstacle(obstacle) => "near {nearest_point(obstacle, @run, tick)}"
    :passing(_, _) => "at {coordinates(@run.pose(tick).rear, 1)}"
  }
}
