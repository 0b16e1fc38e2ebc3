// A word for a trellis, and the capitals that it's bent into.
import ./figures { Figure }
import ./point { Point }
import ./wire { Bend }

const max_letters = 8

pub type Word = Text
  where 1 <= it.size <= max_letters and it.bytes.all(byte => byte is 'A'..='Z' | '0'..='9' | ' ')

pub type Reading = word(Word) | blank | unfit

pub fn read_word(typed: Str) -> Reading {
  var inner = typed
  while inner.strip_prefix(" ") is some(rest) { inner = rest }
  while inner.strip_suffix(" ") is some(rest) { inner = rest }
  if inner.is_empty() { return :blank }
  :word(Word.of(inner.upper_ascii()) else return :unfit)
}

// The size of a square of the letters' grid, before the sliders enlarge it.
const square = Point(10.0, 13.0)

const letter_gap = 2.6 * square.x
const space_width = 2.0 * square.x

pub fn spelled(word: Word) -> Figure {
  var bends = List<Bend>(), left = 0.0
  for letter in word.chars {
    own = glyph(letter).words().list().map(bend_of)
    bends += own.map(bend => bend.map(point => point + Point(left, 0.0)))
    left += (own.flat_map(bend => bend.map(point => point.x)).max() else space_width) + letter_gap
  }

  Figure { bends, extent: Point(left - letter_gap, 8.0 * square.y), gap: letter_gap }
}

fn bend_of(text: Str) -> Bend {
  points = text.split(',')
    .list()
    .map(xy => Point(F64(xy[0] - '0') * square.x, F64(xy[1] - '0') * square.y))
  [from, corner, to] = points else return points
  List.filled_by(13, i => {
    along = F64(i) / 12.0
    (from + (corner - from) * along) * (1.0 - along) + (corner + (to - corner) * along) * along
  })
}

// A point is a digit across and a digit down, on a grid that's 8 high. Two points make a straight
// bend, and three make a curve that rounds off the middle one.
table glyph(letter: Char) -> Str {
  'A'  => "08,02 02,00,20 20,40,42 42,48 05,45"
  'B'  => "08,00 00,20 20,40,42 42,44,24 04,24 24,44,46 46,48,28 28,08"
  'C'  => "41,40,20 20,00,02 02,06 06,08,28 28,48,47"
  'D'  => "08,00 00,40,43 43,45 45,48,08"
  'E'  => "40,00 00,08 08,48 04,34"
  'F'  => "40,00 00,08 04,34"
  'G'  => "41,40,20 20,00,02 02,06 06,08,28 28,48,46 46,44 44,24"
  'H'  => "00,08 04,44 40,48"
  'I'  => "00,20 10,18 08,28"
  'J'  => "20,40 40,46 46,48,28 28,08,06"
  'K'  => "00,08 40,04 04,48"
  'L'  => "00,08 08,48"
  'M'  => "08,00 00,35 35,60 60,68"
  'N'  => "08,00 00,48 48,40"
  'O'  => "20,40,42 42,46 46,48,28 28,08,06 06,02 02,00,20"
  'P'  => "08,00 00,20 20,40,42 42,44,24 24,04"
  'Q'  => "20,40,42 42,46 46,48,28 28,08,06 06,02 02,00,20 25,58"
  'R'  => "08,00 00,20 20,40,42 42,44,24 24,04 14,48"
  'S'  => "41,40,20 20,00,02 02,04,24 24,44,46 46,48,28 28,08,07"
  'T'  => "00,40 20,28"
  'U'  => "00,06 06,08,28 28,48,46 46,40"
  'V'  => "00,28 28,40"
  'W'  => "00,18 18,33 33,58 58,60"
  'X'  => "00,48 40,08"
  'Y'  => "00,24 40,24 24,28"
  'Z'  => "00,40 40,08 08,48"
  '0'  => "20,40,44 44,48,28 28,08,04 04,00,20 41,07"
  '1'  => "02,20 20,28 08,48"
  '2'  => "02,00,20 20,40,42 42,43,34 34,08 08,48"
  '3'  => "01,00,20 20,40,42 42,44,24 14,24 24,44,46 46,48,28 28,08,07"
  '4'  => "46,06 06,30 30,38"
  '5'  => "40,00 00,03 03,43,45 45,48,28 28,08,07"
  '6'  => "30,00,04 04,06 06,08,28 28,48,46 46,44,24 24,04,06"
  '7'  => "00,40 40,18"
  '8'  => "24,04,02 02,00,20 20,40,42 42,44,24 24,04,06 06,08,28 28,48,46 46,44,24"
  '9'  => "42,44,24 24,04,02 02,00,20 20,40,42 42,44 44,48,18"
  else => ""
}
