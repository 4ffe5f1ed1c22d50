// Turns typed words into a design.
import ./design { Design, Stroke, Tint, draw }
import ./geometry { Point, line, point }

const most_words = 2
const longest_word = 8

// These are in centimeters.
const letter_height = 16
const letter_gap = 4
const row_gap = 6
const margin = 6

pub type Unwritable = blank | too_many_words | word_too_long | no_pattern(Char)

pub fn Unwritable.explanation(self) -> Text {
  match self {
    :blank => "Type a word first."
    :too_many_words => "A sign has room for {most_words} words."
    :word_too_long => "A word can have up to {longest_word} letters."
    :no_pattern(letter) => "There's no pattern for “{letter}”. Use A to Z and 0 to 9."
  }
}

// The words as the sign will spell them.
pub fn tidy(typed: Str) -> Text { typed.upper_ascii().words().list().join(" ") }

// Each word gets a centered row. The tube runs from the first letter's left to the last one's
// right.
pub fn write(typed: Str) -> Design {
  text = tidy(typed)
  words = text.words().list()
  if words.is_empty() { fail Unwritable.blank }
  if words.size > most_words { fail Unwritable.too_many_words }

  // A color comes from the spelling, so that a sign looks the same for everyone.
  first_tint = text.bytes.sum(byte => Int(byte))
  rows =
    List.filled_by(words.size, i => row(words[i], Tint.all[(first_tint + 2 * i) % Tint.all.size]))
  width = (rows.map(it => right_edge(it)).max() else 0) + 2 * margin
  placed = List.filled_by(rows.size, i => {
    shifted(rows[i], (width - right_edge(rows[i])) / 2, margin + i * (letter_height + row_gap))
  })

  Design {
    width,
    height: rows.size * (letter_height + row_gap) - row_gap + 2 * margin,
    strokes: placed.flat_map(it => it),
    start: left_to_right(placed[0])[0],
    end: left_to_right(placed[placed.size - 1]).reversed()[0],
  }
}

fn row(word: Str, tint: Tint) -> List<Stroke> {
  if word.char_count() > longest_word { fail Unwritable.word_too_long }
  var strokes = List<Stroke>(), left = 0
  for letter in word.chars {
    path = glyph(letter) else fail Unwritable.no_pattern(letter)
    strokes += shifted(draw(tint, path), left, 0)
    left = right_edge(strokes) + letter_gap
  }

  strokes
}

fn left_to_right(strokes: [Stroke]) -> List<Point> {
  ends = strokes.map(it => it.line.from) + strokes.map(it => it.line.to)
  ends.sorted_by(it => (it.x, -it.y))
}

fn right_edge(strokes: [Stroke]) -> Int { left_to_right(strokes).last()?.x else 0 }

fn shifted(strokes: [Stroke], dx: Int, dy: Int) -> List<Stroke> {
  strokes.map(stroke => {
    (from, to) = (stroke.line.from, stroke.line.to)
    Stroke { ..stroke, line: line(point(from.x + dx, from.y + dy), point(to.x + dx, to.y + dy)) }
  })
}

table glyph(letter: Char) -> Str? {
  'A'  => "0,16 2,11 6,0 10,11 12,16; 2,11 10,11"
  'B'  => "0,8 0,0 6,0 9,4 6,8 10,12 6,16 0,16 0,8 6,8"
  'C'  => "10,3 7,0 3,0 0,4 0,12 3,16 7,16 10,13"
  'D'  => "0,0 6,0 10,4 10,12 6,16 0,16 0,0"
  'E'  => "9,0 0,0 0,8 0,16 9,16; 0,8 7,8"
  'F'  => "9,0 0,0 0,8 0,16; 0,8 7,8"
  'G'  => "10,3 7,0 3,0 0,4 0,12 3,16 7,16 10,13 10,9 5,9"
  'H'  => "0,0 0,8 0,16; 10,0 10,8 10,16; 0,8 10,8"
  'I'  => "0,0 3,0 6,0; 3,0 3,16; 0,16 3,16 6,16"
  'J'  => "3,0 9,0 9,12 6,16 3,16 0,12"
  'K'  => "0,0 0,8 0,16; 9,0 0,8 9,16"
  'L'  => "0,0 0,16 8,16"
  'M'  => "0,16 0,0 6,10 12,0 12,16"
  'N'  => "0,16 0,0 10,16 10,0"
  'O'  => "3,0 8,0 11,4 11,12 8,16 3,16 0,12 0,4 3,0"
  'P'  => "0,16 0,9 0,0 7,0 10,3 10,6 7,9 0,9"
  'Q'  => "3,0 8,0 11,4 11,10 9,14 4,16 0,12 0,4 3,0; 6,11 9,14 12,17"
  'R'  => "0,16 0,9 0,0 7,0 10,3 10,6 5,9 0,9; 5,9 10,16"
  'S'  => "10,3 7,0 3,0 0,3 1,7 9,9 10,13 7,16 3,16 0,13"
  'T'  => "0,0 5,0 10,0; 5,0 5,16"
  'U'  => "0,0 0,12 3,16 7,16 10,12 10,0"
  'V'  => "0,0 6,16 12,0"
  'W'  => "0,0 3,16 7,5 11,16 14,0"
  'X'  => "0,0 5,8 10,16; 10,0 5,8 0,16"
  'Y'  => "0,0 5,8 10,0; 5,8 5,16"
  'Z'  => "0,0 10,0 0,16 10,16"
  '0'  => "3,0 6,0 9,4 9,12 6,16 3,16 0,12 0,4 3,0"
  '1'  => "0,4 4,0 4,16; 0,16 4,16 8,16"
  '2'  => "0,3 3,0 7,0 10,3 9,7 0,16 10,16"
  '3'  => "0,2 5,0 9,3 8,6 4,8 9,10 9,14 5,16 0,14"
  '4'  => "8,16 8,11 8,0 0,11 8,11 11,11"
  '5'  => "9,0 1,0 0,7 6,6 10,9 10,13 6,16 0,14"
  '6'  => "8,0 3,1 0,5 0,9 0,13 3,16 7,16 10,13 9,8 4,7 0,9"
  '7'  => "0,0 10,0 3,16"
  '8'  => "5,8 1,5 1,2 5,0 9,2 9,5 5,8 0,11 1,15 5,16 9,15 10,11 5,8"
  '9'  => "2,16 7,15 10,11 10,7 10,3 7,0 3,0 0,3 1,8 6,9 10,7"
  else => none
}
