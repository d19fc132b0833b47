// Reads a layout file a word at a time. A line break counts as a space, and # starts a comment.
import unicode
import ./plane { Point, point }

pub data Mistake { line: Int, message: Text }

type Word { text: Text, line: Int, runs_into_comment: Bool = false }

pub type Words { words: List<Word>, next: Int = 0 }

// These keep rounding errors small and every result finite. They're a kilometer and a micrometer.
const largest = 1e6
const smallest_size = 0.001

// An editor may show any of these as a new line, so a comment mustn't run on past one.
const line_breaks: List<Text> = ["\r\n", "\r", "\u{b}", "\u{c}", "\u{85}", "\u{2028}", "\u{2029}"]

pub fn Words.new(text: Str) -> Words {
  var plain: Text = text.trim_prefix("\u{feff}")
  for line_break in line_breaks { plain = plain.replace(line_break, "\n") }

  var words = List<Word>()
  for index, line in plain.lines() {
    (content, comment) = line.cut('#')
    found = unicode.words(content)
    for word in found { words.push(Word { text: word, line: index + 1 }) }
    if not found.is_empty() and comment is some(rest) and not is_set_apart(content, rest) {
      words[words.size - 1].runs_into_comment = true
    }
  }

  Words { words }
}

// Returns true if the # between these parts of a line stands on its own.
fn is_set_apart(content: Str, comment: Str) -> Bool {
  content.char_list().last_items(1).all(c => c.is_space())
    and comment.char_list().first_items(1).all(c => c.is_space())
}

pub fn Words.is_done(self) -> Bool { @next == @words.size }

// Returns the line of the word that was read last.
pub fn Words.line(self) -> Int { @words[@next - 1].line }

pub fn Words.mistake(self, message: Str) -> Mistake { Mistake { line: @line(), message } }

// Returns the mistake of finding the next word where something else is wanted.
pub fn Words.unexpected(self, wanted: Str) -> Mistake {
  word = @words.get(@next) else return @mistake("expected {wanted}, but the file ends")
  Mistake { line: word.line, message: "expected {wanted}, but found '{word.text}'" }
}

// Reads the next word if it's this keyword.
pub fn Words.accept(edit self, keyword: Str) -> Bool {
  if @is_done() or @words[@next].text != keyword { return false }
  @next += 1
  true
}

pub fn Words.keyword(edit self, keyword: Str) {
  if not @accept(keyword) { fail @unexpected("'{keyword}'") }
}

fn Words.read<T: Copy + Owned>(edit self, wanted: Str, parse: fn(Str) -> T?) -> T {
  if @is_done() { fail @unexpected(wanted) }
  value = parse(@words[@next].text) else fail @unexpected(wanted)
  @next += 1
  value
}

pub fn Words.name(edit self) -> Text {
  name = @read("a name", parse_name)

  // Otherwise "wall tunnel #2 thickness 4" would be read as a wall with no thickness.
  if @words[@next - 1].runs_into_comment {
    fail @mistake(
      "a name can't have a #, and a comment after one needs a space on each side of its #"
    )
  }

  name
}

pub fn Words.number(edit self, what: Str) -> F64 {
  @read("{what} from -1000000 to 1000000", text => parse_number(text, -largest))
}

pub fn Words.size_or_zero(edit self, what: Str) -> F64 {
  @read("{what} from 0 to 1000000", text => parse_number(text, 0.0))
}

pub fn Words.positive(edit self, what: Str) -> F64 {
  @read("{what} from 0.001 to 1000000", text => parse_number(text, smallest_size))
}

pub fn Words.point(edit self) -> Point {
  @read("a point such as 120,-4.5, with numbers up to 1000000 and no space", parse_point)
}

// Reads at least `fewest` points, and then as many as follow.
pub fn Words.points(edit self, fewest: Int) -> List<Point> {
  var points = List<Point>()
  while points.size < fewest or (not @is_done() and @words[@next].text.has(',')) {
    points.push(@point())
  }

  points
}

fn parse_name(text: Str) -> Text? {
  if text.chars.all(c => is_name_char(c)) { text } else { none }
}

// A name is printed, and goes into the drawing, whose XML can't hold U+FFFE or U+FFFF.
fn is_name_char(c: Char) -> Bool {
  not c.is_unsafe_to_print() and c is not ',' | '\u{fffe}' | '\u{ffff}'
}

fn parse_number(text: Str, least: F64) -> F64? {
  number = try text.to_float()
  if least <= number <= largest { number } else { none }
}

fn parse_point(text: Str) -> Point? {
  (x, y) = text.cut(',')
  point(try parse_number(x, -largest), try parse_number(try y, -largest))
}
