// Writes random layouts as a user would, and checks what the report says against the model.
import random
import ./checks { is_true, survey_of }
import ./drawing
import ./model { Rail, Scenery, Spot }
import ./samples { Route, Scene, Site, Trip, between }

fn spots_text(spots: [Spot]) -> Text { spots.map(spot => "{spot.x},{spot.y}").join(" ") }

fn bend_text(curvature: F64) -> Text {
  if curvature == 0.0 { return "straight" }
  "{if curvature > 0.0 { "left" } else { "right" }} {1.0 / curvature.abs()}"
}

fn rail_text(rail: Rail, prefers_angle: Bool) -> Text {
  if rail.from == 0.0 and rail.to == 0.0 { return "straight {rail.length}" }
  extent = if prefers_angle and rail.from * rail.to >= 0.0 {
    "angle {model.total_turn([rail]).abs().to_degrees()}"
  } else {
    "length {rail.length}"
  }

  if rail.from == rail.to { return "arc {bend_text(rail.from)} {extent}" }
  "transition {bend_text(rail.from)} to {bend_text(rail.to)} {extent}"
}

fn track_text(name: Str, trip: Trip) -> Text {
  var text = "track {name} from {spots_text([trip.site.origin])}"
  text.add(" heading {trip.site.heading.to_degrees()}\n")
  for index, rail in trip.rails { text.add(rail_text(rail, index % 2 == 0) + "\n") }
  text
}

fn scenery_text(name: Str, scenery: Scenery, site: Site) -> Text {
  spots = spots_text(scenery.spots.map(spot => site.place(spot)))
  if scenery.is_filled { return "area {name} {spots}\n" }
  if scenery.spots.size == 1 {
    return "post {name} {spots} diameter {2.0 * scenery.radius}\n"
  }

  "wall {name} thickness {2.0 * scenery.radius} {spots}\n"
}

// One wagon that's run past one obstacle on one track, with the names that the report uses.
data Case { obstacle: Text, wagon: Text, track: Text, scene: Scene }

data Sample { text: Text, required: F64, cases: List<Case> }

// Returns a random scene, with a second track, wagon or obstacle so that a mix-up would show.
fn random_sample(edit rng: random.Rng) -> Sample {
  var scene = samples.random_scene(edit rng)
  scene.trip.is_reversed = false
  required = if rng.chance(0.2) { 0.0 } else { between(edit rng, 0, 10) }
  var text = "gap {required}\n"
    + track_text("main", scene.trip)
    + scenery_text("hut", scene.scenery, scene.trip.site)
  text.add("wagon van pivots {scene.trip.spacing} outline {spots_text(scene.trip.outline)}\n")

  first = Case { obstacle: "hut", wagon: "van", track: "main", scene }
  var second = copy first
  match rng.below(3) {
    0 => {
      second.track = "spur"
      second.scene.trip.rails =
        samples.random_rails(edit rng) + [Rail { length: 150, from: 0, to: 0 }]
      second.scene.trip.is_loop = false

      // Setting off along a loop would lead onto it.
      if scene.trip.is_loop {
        second.scene = turned(second.scene, between(edit rng, 0.2, 2.9))
      }

      text.add(track_text("spur", second.scene.trip))
    }
    1 => {
      second.wagon = "tub"
      edit tub = second.scene.trip
      tub.spacing *= between(edit rng, 0.5, 1)
      tub.outline = samples.random_outline(edit rng, tub.spacing)
      text.add("wagon tub pivots {tub.spacing} outline {spots_text(tub.outline)}")
    }
    else => {
      second.obstacle = "rock"
      second.scene.scenery = samples.random_scenery(edit rng, scene.trip.rails)
      text.add(scenery_text("rock", second.scene.scenery, scene.trip.site))
    }
  }

  Sample { text, required, cases: first.both_ways() + second.both_ways() }
}

// Turns the track about its start, and leaves the scenery where it is on the layout.
fn turned(scene: Scene, angle: F64) -> Scene {
  spots = scene.scenery.spots.map(spot => Site { heading: -angle }.place(spot))
  site = Site { ..scene.trip.site, heading: scene.trip.site.heading + angle }
  Scene { trip: Trip { ..scene.trip, site }, scenery: Scenery { ..scene.scenery, spots } }
}

fn line_of(trip: Trip) -> model.Line {
  Route { rails: trip.rails, site: trip.site, is_loop: trip.is_loop }.line()
}

// Now and then a random track happens to end on another, or on itself.
fn has_unswept_joint(cases: [Case]) -> Bool {
  lines = cases.chunks_by(case => case.track).map(same => line_of(same[0].scene.trip))
  model.has_unswept_joint(lines, _ => [cases[0].scene.trip.spacing], doubt: 1)
}

// Returns the wagon's trips, with its name in the report for each. Of the random outlines, only a
// rectangle is the same when it's reversed.
fn both_ways(wagon: Text, trip: Trip) -> List<(Text, Trip)> {
  if trip.outline[0].x == -trip.outline[1].x { return [(wagon, trip)] }
  [(wagon, trip), ("{wagon} (reversed)", Trip { ..trip, is_reversed: true })]
}

fn Case.both_ways(self) -> List<Case> {
  both_ways(@wagon, @scene.trip)
    .map(((wagon, trip)) => Case { ..self, wagon, scene: Scene { ..@scene, trip } })
}

fn cells(line: Str) -> List<Text> {
  line.split_text("  ").filter(cell => not cell.is_blank()).map(cell => "{cell.trim()}")
}

fn number(text: Str) -> F64 { text.to_float() else panic("that isn't a number") }
fn tick_of(text: Str) -> Int { (number(text) * 1000.0).round().to_int_clamped() }

fn range_of(text: Str) -> Interval {
  ends = text.split_text(" to ").map(number)
  Interval { low: ends[0], high: ends[ends.size - 1] }
}

fn verdict_of(text: Str) -> Verdict {
  Verdict.from_name(text.replace(" ", "_")) else panic("that isn't a verdict")
}

fn spot_of(text: Str) -> Spot {
  numbers = text.split(',').map(number)
  Spot { x: numbers[0], y: numbers[1] }
}

// What the report says of one run. The spans cover all of it, taking each part that isn't listed as
// clear. Each landmark is a listed row's first tick and its last column.
data PrintedRun { spans: List<Span>, landmarks: List<(Int, Text)>, low: F64 }

// Reads back the listing with this heading, if there is one, for a run between two ticks. `least`
// is the low end of the smallest gap in the table's row.
fn read_listing(printed: Str, heading: Str, start: Int, end: Int, least: F64) -> PrintedRun {
  var found = PrintedRun { spans: [], landmarks: [], low: least }, reached = start
  if printed.split_text("\n\n").first_where(part => part.starts_with(heading)) is some(listing) {
    lines = listing.lines()
    found.low = range_of(lines[0].trim_prefix(heading)).low
    for row in lines[1..].map(cells).filter(row => not row[0].starts_with("Subdividing")) {
      span = Span { from: tick_of(row[1]), to: tick_of(row[3]), verdict: verdict_of(row[0]) }
      expect reached <= span.from < span.to
      if reached < span.from {
        found.spans.push(Span { from: reached, to: span.from, verdict: :clear })
      }

      found.spans.push(span)
      found.landmarks.push((span.from, row[4]))
      reached = span.to
    }
  }

  expect reached <= end and least <= found.low
  if reached < end {
    found.spans.push(Span { from: reached, to: end, verdict: :clear })
  }

  found
}

// The point is on the obstacle, and is as near as any. It's printed to a tenth each way.
fn expect_nearest(scene: Scene, tick: Int, text: Str) {
  spot = scene.trip.site.unplace(spot_of(text))
  expect scene.scenery.distance_to(spot) < 0.071

  alone = Scene { ..scene, scenery: samples.post(spot.x, spot.y, scene.scenery.radius) }
  distance = scene.trip.distance_at(tick)
  expect alone.true_gap(distance).is_near(scene.true_gap(distance), 0.071)
}

// Checks the whole of a run, and returns its verdicts.
fn check_case(case: Case, required: F64, printed: Str, least: F64) -> List<Verdict> {
  heading = "{case.obstacle}, passed by {case.wagon} on {case.track}: smallest gap "
  end = (case.scene.trip.true_end() * 1000.0).round().to_int_clamped()
  PrintedRun { spans, landmarks, low } = read_listing(printed, heading, 0, end, least)
  for (tick, words) in landmarks { expect_nearest(case.scene, tick, words.trim_prefix("near ")) }
  for span in spans {
    steps = 2 + (span.to - span.from) / 20_000
    for distance in case.scene.trip.distances(span.from, span.to, steps) {
      actual = case.scene.true_gap(distance)
      expect actual >= low
      expect is_true(span.verdict, actual, required)
    }
  }

  spans.map(span => span.verdict)
}

test "all that the report says holds in the model, and what it doesn't list is clear" (seed: u32) {
  set_time_limit(120s)
  check_sample(seed)
}

test "a random track that happens to end on another is refused" { check_sample(2493) }

fn check_sample(seed: u32) {
  var rng = random.new(seed)
  sample = random_sample(edit rng)
  limit = if rng.chance(0.3) { rng.between(1, 40) } else { 200_000 }
  printed = report(survey_of(sample.text, limit)) catch refusal {
    expect refusal is :joint(_) and has_unswept_joint(sample.cases)
    return
  }

  rows = printed.split_text("\n\n").list()[1].lines()[1..].map(cells)
  expect sample.cases.all(case => rows.count(row => row[0] == case.obstacle) == 1)
  for row in rows {
    cases = sample.cases.filter(case => case.obstacle == row[0])
    (verdict, gap) = (verdict_of(row[1]), range_of(row[2]))
    verdicts = cases.flat_map(case => check_case(case, sample.required, printed, gap.low))
    expect verdict == worst_of(verdicts)

    named = cases.first_where(case => case.wagon == row[3] and case.track == row[4])
      else panic("there's no such run")
    actual = named.scene.true_gap(named.scene.trip.distance_at(tick_of(row[5])))
    expect actual <= gap.high
    expect is_true(verdict, actual, sample.required)
    expect_nearest(named.scene, tick_of(row[5]), row[6])
  }

  overall = worst_of(rows.map(row => verdict_of(row[1])))
  expect printed.contains("\nResult: {overall.name.replace("_", " ").upper_ascii()} (")
}

fn worst_of(verdicts: [Verdict]) -> Verdict {
  [Verdict.collision, :too_close, :uncertain].first_where(verdict => verdicts.has(verdict))
    else :clear
}

// One wagon on one part of a passing, whose rear pivot goes from one distance to another.
data Side { wagon: Text, track: Text, trip: Trip, from: F64, to: F64 }

// Returns the words for a random part of the track, and each wagon's runs on it.
fn random_part(edit rng: random.Rng, track: Str, laid: Trip, wagons: [Trip]) -> (Text, List<Side>) {
  length = model.total_length(laid.rails)
  from: F64? = if rng.chance(0.5) { none } else { between(edit rng, 0, length / 5.0) }
  to: F64? = if rng.chance(0.5) { none } else { between(edit rng, length * 0.8, length) }
  var words: Text = track, sides = List<Side>()
  if from is some(distance) { words.add(" from {distance}") }
  if to is some(distance) { words.add(" to {distance}") }
  for index, stock in wagons {
    trip = Trip { ..laid, spacing: stock.spacing, outline: stock.outline }
    end = if from is none and to is none {
      trip.true_end()
    } else {
      model.last_rear_distance(samples.part_of(laid.rails, 0, to else length), trip.spacing)
    }

    for (wagon, facing) in both_ways("w{index}", trip) {
      sides.push(Side { wagon, track, trip: facing, from: from else 0.0, to: end })
    }
  }

  (words, sides)
}

fn small_trip(edit rng: random.Rng) -> Trip {
  (open, is_loop, spacing) =
    (samples.random_rails(edit rng), rng.chance(0.2), between(edit rng, 20, 110))
  rails = if is_loop { samples.closed(open) } else { open }
  outline = samples.random_outline(edit rng, spacing)
  Trip { rails, spacing, outline, site: samples.random_site(edit rng), is_loop }
}

fn Side.least_gap(self, distance: F64, others: [Side], steps: Int) -> F64 {
  others.map(other => @trip.least_gap_to(distance, other.trip, other.from, other.to, steps)).min()
    else panic("there's a wagon")
}

// Checks a position in each part of a run, and returns its verdicts.
fn check_side(
  edit rng: random.Rng,
  side: Side,
  others: [Side],
  required: F64,
  printed: Str,
  least: F64,
) -> List<Verdict> {
  heading = "pair, {side.wagon} on {side.track} passing {others[0].track}: smallest gap "
  (start, end) = (tick_of("{side.from}"), tick_of("{side.to}"))
  PrintedRun { spans, landmarks, low } = read_listing(printed, heading, start, end, least)
  for (tick, words) in landmarks {
    spot = side.trip.site.place(model.centerline(side.trip.rails, F64(tick) / 1000.0))
    expect model.apart(spot, spot_of(words.trim_prefix("at "))) < 0.072
  }

  for span in spans.filter(span => span.verdict != :uncertain) {
    from = if span.from == start { side.from } else { F64(span.from) / 1000.0 }
    to = if span.to == end { side.to } else { F64(span.to) / 1000.0 }
    distance = [from, to, between(edit rng, from, to)][rng.below(3)]
    var actual = side.least_gap(distance, others, 30)

    // The model's search can miss a narrow dip.
    if (span.verdict == :collision and actual > 0.0)
        or (span.verdict == :too_close and actual >= required) {
      actual = side.least_gap(distance, others, 3000)
    }

    expect actual >= low
    expect is_true(span.verdict, actual, required)
  }

  spans.map(span => span.verdict)
}

test "a passing's report holds in the model, and the scenery's is unchanged" (seed: u32) {
  set_time_limit(120s)
  var rng = random.new(seed)
  (up, unplaced) = (small_trip(edit rng), small_trip(edit rng))
  down = up.beside(edit rng, 120, unplaced, 120)
  required = if rng.chance(0.2) { 0.0 } else { between(edit rng, 0, 30) }
  var text = "gap {required}\n" + track_text("up", up) + track_text("down", down)
  text.add(scenery_text("hut", samples.random_scenery(edit rng, up.rails), up.site))
  wagons = [up, unplaced][..rng.between(1, 2)]
  for index, stock in wagons {
    text.add("wagon w{index} pivots {stock.spacing} outline {spots_text(stock.outline)}\n")
  }

  (first_words, first) = random_part(edit rng, "up", up, wagons)
  (second_words, second) = random_part(edit rng, "down", down, wagons)
  limit = if rng.chance(0.3) { rng.between(1, 40) } else { 200_000 }
  without = paragraphs(survey_of(text, limit)) catch refusal {
    lines = [line_of(up), line_of(down)]
    expect refusal is :joint(found)
      and model.has_unswept_joint(lines, _ => [found.spacing], doubt: 1)
    return
  }

  written = paragraphs(survey_of(text + "passing pair {first_words} and {second_words}", limit))
  expect written[..2] + written[3..without.size] == without[..without.size - 1]

  (printed, row) = (written.join("\n"), cells(written[2].lines()[1]))
  gap = range_of(row[2])
  var verdicts = List<Verdict>()
  for side in first {
    verdicts.append(check_side(edit rng, side, second, required, printed, gap.low))
  }

  for side in second {
    verdicts.append(check_side(edit rng, side, first, required, printed, gap.low))
  }

  expect verdict_of(row[1]) == worst_of(verdicts) and (row[1] == "collision") == (row[2] == "0")
  if limit == 200_000 {
    expect gap.high - gap.low < 0.021 and not printed.contains("Subdividing")
  }

  overall = worst_of(verdicts + [verdict_of(cells(written[1].lines()[1])[1])])
  expect printed.contains("\nResult: {overall.name.replace("_", " ").upper_ascii()} (")
}

test "a whole loop gets the same report and drawing, however its part is written" (seed: u32) {
  var rng = random.new(seed)
  ring = Trip { ..small_trip(edit rng), rails: samples.closed(samples.random_rails(edit rng)) }
  other = ring.beside(edit rng, 0, small_trip(edit rng), 120)
  text = "gap 3 wagon van pivots {ring.spacing} outline {spots_text(ring.outline)}\n"
    + track_text("ring", ring)
    + track_text("other", other)

  length = model.total_length(ring.rails) + between(edit rng, -0.00099, 0.00099)
  part = ["ring from 0", "ring to {length}", "ring from 0 to {length}"][rng.below(3)]
  statement = if rng.chance(0.5) { "passing pair _ and other" } else { "passing pair other and _" }
  expect outcome(text + statement.replace("_", part))
    == outcome(text + statement.replace("_", "ring"))
}

// Returns the report and the drawing, or none if the layout is refused.
fn outcome(text: Str) -> Text? {
  surveyed = survey_of(text, limit: 50) catch _ { return none }
  report(surveyed) + drawing.draw(surveyed).text()
}
