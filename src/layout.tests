import math { pi }
import random
import unicode
import ./model { Spot }

fn parse(text: Str) -> Layout {
  var layout = Layout {}
  layout.add_file(text)
  layout
}

fn end_of(pieces: Str) -> Place { parse("track a from 0,0 heading 0 {pieces}").tracks[0].end }

test "each kind of thing is read" {
  layout = parse("""
    \u{feff}gap 2.5  # in millimeters\r
    track main from 10,20 heading 90
      straight 100
      arc right 200 angle 90
    wagon van pivots 60 body 100 30
    wagon crane pivots 70 outline -50,-15 80,0
      -50,15
    post signal 5,6 diameter 1.5
    wall tunnel thickness 3 0,0 10,0
    area platform 0,0 9,0 9,9
    """)

  expect layout.required_gap == 2.5
  end = layout.tracks[0].end
  expect end.position.x.has(210) and end.position.y.has(320) and end.heading.has(0)
  expect layout.wagons[0].spacing.has(60) and layout.wagons[0].outline.points[2] == point(50, 15)
  expect layout.wagons[1].outline.points == [point(-50, -15), point(80, 0), point(-50, 15)]
  expect layout.obstacles.map(obstacle => obstacle.shape) == [
    Shape { points: [point(5, 6)], is_filled: false, radius: 0.75 },
    Shape { points: [point(0, 0), point(10, 0)], is_filled: false, radius: 1.5 },
    Shape { points: [point(0, 0), point(9, 0), point(9, 9)], is_filled: true },
  ]
}

test "a comment ends at any kind of line break" {
  line_break = each("\n", "\r\n", "\r", "\u{85}", "\u{2028}", "\u{2029}")
  first = "post lamp 0,500 diameter 1  # by the hut{line_break}"
  expect parse(first + "post signal 500,0 diameter 1").obstacles.size == 2
  expect parse(first + "pots") fails words.Mistake { line: 2, .. }
}

test "a wall keeps its thickness if it's pasted with no-break spaces" {
  wall = parse("wall tunnel\u{a0}thickness\u{a0}20 0,25 900,25").obstacles[0]
  expect wall.name == "tunnel" and wall.shape.radius == 10.0
}

test "a comment ends at a vertical tab or a form feed" {
  text = "post lamp 0,90 diameter 1  # by the hut{each("\u{b}", "\u{c}")}post signal 9,0 diameter 1"
  expect parse(text).obstacles.size == 2
}

// All of Unicode's white space, the last of which is U+3000.
fn blanks() -> List<Char> {
  List
    .filled_by(0x3001, code => u32(code))
    .filter_map(code => Char.of(code))
    .filter(c => c.is_space())
}

test "any blank separates words, and ends a comment unless it's a space or a tab" {
  plain = "wall tunnel thickness 20 0,25 900,25 post signal 9,0 diameter 1 #"
  for blank in blanks() {
    expect parse(plain.replace(" ", "{blank}")).obstacles == parse(plain).obstacles
    expect parse("{blank}#\npost signal{blank}# east\n9,0 diameter 1").obstacles.size == 1

    stays_on_line = blank == '\t' or unicode.category(blank) == :space_separator
    expect parse("# note{blank}gap 3").required_gap == if stays_on_line { none } else { 3.0 }
  }
}

test "a comment may follow a name after a space, and anything else directly" {
  expect parse("#\ngap 3# mm\nwall tunnel\t# east\n0,0 1,1#").obstacles[0].name == "tunnel"
}

test "however a wall is named, it keeps its thickness or is refused" {
  parts: List<Text> = ["", "a", "2", "#", " ", "\u{a0}"]
  name = [0, 1, 2, 3].map(_ => parts[each(0..parts.size)]).join("")
  line = "wall {name} thickness 20"
  if unicode.words(line).has("#") { return }  // A # on its own plainly starts a comment.

  layout = parse("{line}\n0,25 900,25") catch _ {
    expect name.has('#') or unicode.words(name).size != 1
    return
  }

  expect layout.obstacles.map(obstacle => obstacle.shape.radius) == [10.0]
}

// The corners are on a small grid, so that they often repeat, touch or line up. They're written in
// decimals that floats can't hold exactly, and some are far from the origin.
test "a solid shape is refused exactly when the model's meets itself, and a wall never" (
  seed: u32,
) {
  var rng = random.new(seed)
  for _ in 0..20 {
    spots =
      List.filled_by(rng.between(3, 7), _ => Spot { x: F64(rng.below(4)), y: F64(rng.below(4)) })
    (step, origin) = ([0.001, 0.1, 70.3][rng.below(3)], [0.0, -7.7, 999_000.1][rng.below(3)])
    corners = spots
      .map(spot => plane.coordinates(point(origin, origin) + point(spot.x, spot.y) * step, 3))
      .join(" ")
    wall = parse("wall hut {corners}").obstacles[0].shape
    for start in ["area hut", "wagon hut pivots 5 outline"] {
      layout = parse("gap 3\n{start} {corners}\npost signal 0,0 diameter 1") catch mistake {
        expect model.meets_itself(spots) and mistake.line == 2 and mistake.message.contains("'hut'")
        continue
      }

      expect not model.meets_itself(spots)
      expect (layout.wagons.first()?.outline else layout.obstacles[0].shape).points == wall.points
    }
  }
}

test "a narrow notch is accepted, and so is a last corner that misses the first by rounding" {
  expect parse("area a 0,0 9,0 9,9 5,0.000001 0,9") succeeds
  expect parse("area a 500,0 0,500 -500,0 0,-500 500,-1.2246467991473532e-13") succeeds
}

test "a transition turns by its mean curvature" {
  expect end_of("transition straight to left 400 length 100").heading.has(0.125)
  expect end_of("transition right 200 to right 400 length 100").heading.has(-0.375)
  expect end_of("transition left 200 to right 200 length 100").heading.has(0)
  expect end_of("transition right 300 to straight angle 30").heading.has(-pi / 6.0)
  expect end_of("arc left 100 angle 360").position.middle().length() < 1e-9
}

test "a track is a loop if it closes within 0.01 mm and 0.001 degrees" {
  (pieces, is_loop) = each(
    ("arc left 100 angle 360 straight 0.009", true),
    ("arc left 100 angle 360 straight 0.011", false),
    ("arc right 100 angle 359.9991", true),
    ("arc right 100 angle 359.9989", false),
  )

  expect parse("track a from 5,7 heading 30 {pieces}").tracks[0].is_loop == is_loop
}

// No float is exactly 0.1 or pi, so an interval must reach past the nearest one.
test "a decimal is read as an interval that contains it" {
  layout = parse("track a from 0.1,0.1 heading 0 straight 1 wagon a pivots 0.1 body 1 1")
  expect layout.wagons[0].spacing.low < 0.1 < layout.wagons[0].spacing.high
  expect interval.pi.low < pi < interval.pi.high

  var words = Words.new(each("straight 0.1", "arc left 10 length 0.1"))
  expect read_piece(edit words) is some(piece) and piece.length.low < 0.1 < piece.length.high
}

test "a mistake is refused with its line" {
  track = "track a from 0,0 heading 0\n"
  cases: List<(Text, Int, Text)> = [
    ("gap 1\n\ngap 1", 3, "already given"),
    ("gap -1", 1, "expected a gap from 0 to 1000000, but found '-1'"),
    ("gap 1,5", 1, "found '1,5'"),
    ("gap nan", 1, "found 'nan'"),
    ("gap 1e7", 1, "found '1e7'"),
    ("gap\n", 1, "the file ends"),
    ("\nstraight 5", 2, "found 'straight'"),
    (track, 1, "expected 'straight', 'arc' or 'transition'"),
    (track + "straight 5\nstrait 5", 3, "found 'strait'"),
    (track + "arc left 90 angle 359.9\nloop", 3, "ends at -0.157,0.000 heading 359.900"),
    (track + "straight 0", 2, "expected a length from 0.001"),
    (track + "arc 300 angle 5", 2, "expected 'left' or 'right'"),
    (track + "arc left 300 90", 2, "expected 'length' or 'angle'"),
    (track + "arc left 1 length 7", 2, "more than a full circle"),
    (track + "transition left 9 to right 8 angle 5", 2, "give its length"),
    (track + "transition straight to straight angle 5", 2, "give its length"),
    ("wagon a pivots 5 outline 0,0 1,1\ngap 1", 2, "expected a point"),
    ("wall a 0,0 1,1\n2, 2", 2, "found '2,'"),
    ("wall a 0,0 1,1\n2 2", 2, "found '2'"),
    ("wall a 0,0 1,1,1", 1, "found '1,1,1'"),
    ("wall tunnel#2 thickness 4\n0,0 1,1", 1, "a name can't have a #"),
    ("wall tunnel #2 thickness 4\n0,0 1,1", 1, "a name can't have a #"),
    (track + "straight 5\n" + track, 3, "the name 'a' is already used"),
    ("wagon a pivots 5 body 9 3\nwagon a", 2, "the name 'a' is already used"),
    ("passing a b c", 1, "expected 'and', but found 'c'"),
    ("passing a b and", 1, "the file ends"),
    ("passing a b to 9 from 1 and c", 1, "expected 'and', but found 'from'"),
    ("passing a b and c to 9 from 1", 1, "found 'from'"),
    ("passing a b and c\nfrom nan", 2, "expected a distance"),
    ("keep coach spur", 1, "expected 'off', but found 'spur'"),
    ("keep coach\nvan off spur", 2, "expected 'off', but found 'van'"),
    ("keep coach,van off spur", 1, "expected a name"),
    ("keep coach off spur tram", 1, "found 'tram'"),
    ("keep coach off spur#2", 1, "a name can't have a #"),
    ("keep coach off", 1, "the file ends"),
    (track + "straight 5 keep coach off a\nstraight 5", 3, "found 'straight'"),
    ("wall a 0,0", 1, "expected a point"),
    ("area a 0,0 1,1", 1, "expected a point"),
    ("post a 0,-1000001 diameter 1", 1, "found '0,-1000001'"),
    ("post a -1000001,0 diameter 1", 1, "found '-1000001,0'"),
    ("wall 0,0 1,1 2,2", 1, "expected a name"),
    ("wall \u{1b}[2J 0,0 1,1", 1, "expected a name"),
    ("wall a 0,0 1,1\npost a 0,0 diameter 1", 2, "the name 'a' is already used"),
  ]

  (text, line, message) = cases[each(0..cases.size)]
  _ = parse(text) catch mistake {
    expect mistake.line == line and mistake.message.contains(message)
    return
  }

  panic("it was accepted")
}

test "a passing is read with its file and first line, whatever its tracks are called" {
  var layout = Layout {}
  layout.add_file(
    "gap 3\npassing to and to 9\nand from from 1 to 2.5 post a 0,0 diameter 1",
    "pairs",
  )
  expect layout.obstacles.size == 1
    and layout.passings == [
      Passing {
        name: "to",
        first: Part { track: "and", from: none, to: 9.0 },
        second: Part { track: "from", from: 1.0, to: 2.5 },
        file: "pairs",
        line: 2,
      },
    ]
}

test "a keep is read with its file and first line, whatever it names" {
  var layout = Layout {}
  layout.add_file("passing off a and keep\nkeep\nkeep off off keep off off keep", "rules")
  expect layout.bans == [
    Ban { wagon: "keep", track: "off", file: "rules", line: 2 },
    Ban { wagon: "off", track: "keep", file: "rules", line: 3 },
  ]
}
