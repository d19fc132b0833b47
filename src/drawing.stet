// Draws a survey as SVG. The swept area is drawn from sampled positions, so it proves nothing.
import markup
import ./finding { Finding }
import ./interval { exactly }
import ./passing { PassingFinding }
import ./plane { Point, Shape, coordinates, fixed, point }
import ./report
import ./run { Run, ticks_per_mm }
import ./survey { Survey }
import ./sweep { Verdict }
import ./track { Track }

table color(verdict: Verdict) -> Str {
  :clear     => "#2e7d32"
  :uncertain => "#7b1fa2"
  :too_close => "#e67700"
  :collision => "#d50000"
}

pub fn draw(survey: Survey) -> Html {
  swept = survey.runs.map(run => sampled_ticks(run).map(tick => run.body_at(tick)))
  var frame = swept[0][0].box()
  for bodies in swept {
    for body in bodies { frame = frame.union(body.box()) }
  }

  for finding in survey.findings { frame = frame.union(finding.obstacle.shape.box()) }

  // A track that no wagon may use has no swept area to bring it into the picture.
  for access in survey.tracks {
    if not survey.runs.any(run => run.track.name == access.track.name) {
      frame = frame.union(centerline(access.track).box())
    }
  }

  // Lines and letters are sized in thousandths of the picture.
  size = frame.size()
  unit = max(max(size.x, size.y), 1.0) / 1000.0
  var layers = List<Html>()
  for bodies in swept {
    layers.push("<path d='{bodies.map(path).join("")}' fill='#c5d9ec'/>\n")
  }

  for access in survey.tracks { layers.push(track_line(access.track, unit)) }
  for finding in survey.findings { layers.push(obstacle(finding, unit)) }
  for finding in survey.findings { layers.push(annotation(survey, finding, unit)) }
  for finding in survey.passings { layers.push(passing_annotation(finding, unit)) }

  margin = point(160.0, 60.0) * unit  // room for the labels
  (x, y) = (fixed(frame.low.x - margin.x, 2), fixed(-frame.high.y - margin.y, 2))
  (width, height) = (fixed(size.x + 2.0 * margin.x, 2), fixed(size.y + 2.0 * margin.y, 2))
  """
    <svg xmlns='http://www.w3.org/2000/svg' viewBox='{x} {y} {width} {height}' font-family='sans-serif'>
    <rect x='{x}' y='{y}' width='{width}' height='{height}' fill='white'/>
    {layers}</svg>

    """
}

// Samples every 2 mm, or less often on a long run, to keep the file small.
fn sampled_ticks(run: Run) -> List<Int> {
  steps = min(run.last_tick.ceil_div(2 * ticks_per_mm), 5000)
  List.filled_by(steps + 1, step => min(step * run.last_tick.ceil_div(steps), run.last_tick))
}

// In SVG the y axis points down.
fn flipped(p: Point) -> Point { point(p.x, -p.y) }

fn path(shape: Shape) -> Text {
  corners = shape.points.map(p => coordinates(flipped(p), 2)).join(" ")
  if shape.is_filled { "M{corners}Z" } else { "M{corners}" }
}

fn centerline(track: Track) -> Shape {
  step = track.length.middle() / 2000.0
  points = List.filled_by(2001, i => track.place_at(exactly(F64(i) * step)).position.middle())
  Shape { points, is_filled: false }
}

fn track_line(track: Track, unit: F64) -> Html {
  line = path(centerline(track))
  "<path d='{line}' fill='none' stroke='#37474f' stroke-width='{fixed(unit, 3)}'/>\n"
}

// A thin obstacle is drawn thick enough to see.
fn obstacle(finding: Finding, unit: F64) -> Html {
  shape = finding.obstacle.shape
  paint = color(finding.sweeps.verdict())
  if shape.is_filled {
    return "<path d='{path(shape)}' fill='{paint}' fill-opacity='0.5'/>\n"
  }

  if shape.points.size == 1 {
    center = flipped(shape.points[0])
    radius = fixed(max(shape.radius, 2.0 * unit), 3)
    return "<circle cx='{fixed(center.x, 2)}' cy='{fixed(center.y, 2)}' r='{radius}' fill='{paint}'/>\n"
  }

  width = fixed(max(2.0 * shape.radius, unit), 3)
  """
    <path d='{path(shape)}' fill='none' stroke='{paint}' stroke-width='{width}' stroke-linecap='round' stroke-linejoin='round'/>

    """
}

// Outlines the wagon where it comes closest, and labels the obstacle on the side away from it.
fn annotation(survey: Survey, finding: Finding, unit: F64) -> Html {
  index = finding.sweeps.closest_run()
  body = survey.runs[index].body_at(finding.sweeps.by_run[index].closest_tick)
  near = finding.obstacle.shape.point_nearest(body)
  away = (near - body.point_nearest(finding.obstacle.shape)).normalize() else point(0.0, 1.0)
  title = "{finding.obstacle.name}: {finding.sweeps.verdict().label}"
  words = caption(
    title,
    "gap {report.bounds(finding.sweeps.smallest_gap())}",
    "#212121",
    near,
    away,
    unit,
  )
  "{outline(body, finding.sweeps.verdict(), unit)}{words}"
}

// Outlines both wagons where they come closest, and labels each on the side away from the other.
fn passing_annotation(finding: PassingFinding, unit: F64) -> Html {
  (first, second) = finding.closest_pair()
  bodies = [first.run.body_at(first.tick), second.run.body_at(second.tick)]
  left = first.run.pose(first.tick).direction.perpendicular()
  outward = if left.dot(middle(bodies[0]) - middle(bodies[1])) < 0.0 { -left } else { left }
  (verdict, gap) =
    (finding.sweeps.verdict(), report.bounds(finding.sweeps.smallest_gap(), :hundredths))
  var marks = List<Html>()
  for index, stand in [first, second] {
    (body, away) = (bodies[index], if index == 0 { outward } else { -outward })
    side = body.points.map(p => away.dot(p - middle(body))).max() else panic("a wagon has corners")
    title = "{finding.sides.name}: {verdict.label}"
    detail = "{report.wagon(stand.run)}, gap {gap}"
    marks.push(outline(body, verdict, unit))
    marks.push(caption(title, detail, color(verdict), middle(body) + away * side, away, unit))
  }

  "{marks}"
}

fn middle(body: Shape) -> Point {
  point(body.points.sum(p => p.x), body.points.sum(p => p.y)) * (1.0 / F64(body.points.size))
}

fn outline(body: Shape, verdict: Verdict, unit: F64) -> Html {
  "<path d='{path(body)}' fill='none' stroke='{color(verdict)}' stroke-width='{fixed(unit, 3)}'/>\n"
}

// Writes two lines beside a point, in the direction of `away`.
fn caption(title: Str, detail: Str, paint: Str, near: Point, away: Point, unit: F64) -> Html {
  label = flipped(near + point(away.x * 70.0, away.y * 25.0) * unit)
  x = fixed(label.x, 2)
  """
    <g font-size='{fixed(13.0 * unit, 3)}' text-anchor='middle' fill='{paint}'>
    <text x='{x}' y='{fixed(label.y - 3.0 * unit, 2)}'>{title}</text>
    <text x='{x}' y='{fixed(label.y + 12.0 * unit, 2)}'>{detail}</text>
    </g>

    """
}
