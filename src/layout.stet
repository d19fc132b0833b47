// What the user's files describe, and the grammar that they're read by. README.md has the format.
import math { tau }
import ./interval { Interval, around, exactly }
import ./plane { Points, Segment, Shape, point }
import ./run { Wagon }
import ./track { Piece, Place, Position, Track }
import ./words { Words }

pub data Obstacle { name: Text, shape: Shape }

// The part of a track that a passing names. That track may be in a later file, or in none.
pub data Part { track: Text, from: F64?, to: F64? }

pub data Passing { name: Text, first: Part, second: Part, file: Text, line: Int }

// Keeps a wagon off a track. Either may be in a later file, or in none.
pub data Ban { wagon: Text, track: Text, file: Text, line: Int }

pub data Layout {
  required_gap: F64? = none,
  tracks: List<Track> = [],
  wagons: List<Wagon> = [],
  obstacles: List<Obstacle> = [],
  passings: List<Passing> = [],
  bans: List<Ban> = [],
}

// Adds what one file describes.
pub fn Layout.add_file(edit self, text: Str, file: Str = "") {
  var words = Words.new(text)
  while not words.is_done() {
    if words.accept("gap") {
      if @required_gap is not none { fail words.mistake("the gap was already given") }
      @required_gap = words.size_or_zero("a gap")
    } else if words.accept("track") {
      name = read_name(edit words, name => @tracks.any(other => other.name == name))
      @tracks.push(read_track(edit words, name))
    } else if words.accept("wagon") {
      name = read_name(edit words, name => @wagons.any(other => other.name == name))
      @wagons.push(read_wagon(edit words, name))
    } else if ObstacleKind.all.first_where(kind => words.accept(kind.name)) is some(kind) {
      name = read_name(edit words, name => @obstacles.any(other => other.name == name))
      @obstacles.push(Obstacle { name, shape: read_obstacle(edit words, name, kind) })
    } else if words.accept("passing") {
      @passings.push(read_passing(edit words, file))
    } else if words.accept("keep") {
      @bans.push(read_ban(edit words, file))
    } else {
      fail words.unexpected(
        "gap, track, wagon, passing, keep, post, wall or area, or after a track one of its pieces"
      )
    }
  }
}

fn read_name(edit words: Words, is_taken: fn(Str) -> Bool) -> Text {
  name = words.name()
  if is_taken(name) { fail words.mistake("the name '{name}' is already used") }
  name
}

fn read_passing(edit words: Words, file: Str) -> Passing {
  line = words.line()
  name = words.name()
  first = read_part(edit words)
  words.keyword("and")
  Passing { name, first, second: read_part(edit words), file, line }
}

fn read_part(edit words: Words) -> Part {
  var part = Part { track: words.name(), from: none, to: none }
  if words.accept("from") { part.from = words.number("a distance") }
  if words.accept("to") { part.to = words.number("a distance") }
  part
}

fn read_ban(edit words: Words, file: Str) -> Ban {
  line = words.line()
  wagon = words.name()
  words.keyword("off")
  Ban { wagon, track: words.name(), file, line }
}

type ObstacleKind = post | wall | area

fn read_obstacle(edit words: Words, name: Str, kind: ObstacleKind) -> Shape {
  match kind {
    :post => {
      center = words.point()
      words.keyword("diameter")
      Shape { points: [center], is_filled: false, radius: words.size_or_zero("a diameter") / 2.0 }
    }
    :wall => {
      thickness = if words.accept("thickness") { words.size_or_zero("a thickness") } else { 0.0 }
      Shape { points: words.points(2), is_filled: false, radius: thickness / 2.0 }
    }
    :area => Shape { points: read_polygon(edit words, name), is_filled: true }
  }
}

fn read_polygon(edit words: Words, name: Str) -> Points {
  corners = words.points(3)
  if plane.meeting_edges(corners) is some((first, second)) {
    fail words.mistake(
      "'{name}' crosses or touches itself, where its edge {ends(first)} meets the one {ends(second)}. "
        + "List its corners in order around it"
    )
  }

  corners
}

fn ends(edge: Segment) -> Text {
  "from {edge.from.x},{edge.from.y} to {edge.to.x},{edge.to.y}"
}

fn read_wagon(edit words: Words, name: Str) -> Wagon {
  words.keyword("pivots")
  spacing = around(words.positive("a distance between pivots"))
  points: Points = if words.accept("body") {
    x = words.positive("a length") / 2.0
    y = words.positive("a width") / 2.0
    [point(-x, -y), point(x, -y), point(x, y), point(-x, y)]
  } else if words.accept("outline") {
    read_polygon(edit words, name)
  } else {
    fail words.unexpected("'body' or 'outline'")
  }

  Wagon { name, spacing, outline: Shape { points, is_filled: true } }
}

fn read_track(edit words: Words, name: Str) -> Track {
  words.keyword("from")
  from = words.point()
  words.keyword("heading")
  start = Place {
    position: Position { x: around(from.x), y: around(from.y) },
    heading: radians(words.number("a heading")),
  }

  var pieces = List<Piece>()
  while read_piece(edit words) is some(piece) { pieces.push(piece) }
  if pieces.is_empty() { fail words.unexpected("'straight', 'arc' or 'transition'") }
  laid = Track.new(name, start, pieces)
  if words.accept("loop") and not laid.is_loop {
    fail words.mistake(
      "a loop must end within {track.joint_tolerance} mm and {track.joint_angle_tolerance} degrees "
        + "of its start, but this track ends at {laid.end}"
    )
  }

  laid
}

fn radians(degrees: F64) -> Interval { around(degrees).times(interval.pi).over(exactly(180.0)) }

const no_curvature = exactly(0.0)

fn read_piece(edit words: Words) -> Piece? {
  if words.accept("straight") {
    length = around(words.positive("a length"))
    return Piece { length, start_curvature: no_curvature, end_curvature: no_curvature }
  }

  if words.accept("arc") {
    curvature = read_bend(edit words) else fail words.unexpected("'left' or 'right'")
    return read_extent(edit words, curvature, curvature)
  }

  if not words.accept("transition") { return none }
  start = read_curvature(edit words)
  words.keyword("to")
  end = read_curvature(edit words)
  read_extent(edit words, start, end)
}

fn read_bend(edit words: Words) -> Interval? {
  side = if words.accept("left") { 1.0 } else if words.accept("right") { -1.0 } else { return none }
  exactly(side).over(around(words.positive("a radius")))
}

fn read_curvature(edit words: Words) -> Interval {
  if words.accept("straight") { return no_curvature }
  read_bend(edit words) else fail words.unexpected("'straight', 'left' or 'right'")
}

// Reads how long a curved piece is, as a length or as the angle that it turns through.
fn read_extent(edit words: Words, start: Interval, end: Interval) -> Piece {
  length = if words.accept("length") {
    around(words.positive("a length"))
  } else if words.accept("angle") {
    mean = start.plus(end).times(exactly(0.5))
    if start.middle() * end.middle() < 0.0 or mean.has(0.0) {
      fail words.mistake("this piece doesn't turn just one way, so give its length")
    }

    radians(words.positive("an angle")).over(if mean.low > 0.0 { mean } else { mean.negated() })
  } else {
    fail words.unexpected("'length' or 'angle'")
  }

  if (start.magnitude() + end.magnitude()) / 2.0 * length.middle() > tau + 1e-9 {
    fail words.mistake("this piece turns more than a full circle, so write it as several")
  }

  Piece { length, start_curvature: start, end_curvature: end }
}
