// The title's alphabet, which is bent from brass pipe and has flanges for serifs.
import browser
import ../rules/point { Point }
import ./ink { Pen }

// A letter is 60 high. It has the same space on each side as any other.
data Glyph { width: F64, pipes: Str, flanges: Str }

const letter_gap = 25.0

table glyph_parts(letter: Char) -> (F64, Str, Str) {
  'A'  => (32.0, "M0 60V16a16 16 0 0 1 32 0V60M0 36H32", "M-7 60h14M25 60h14M16 31v10")
  'D'  => (31.0, "M-4 0H13q18 0 18 18V42q0 18-18 18H-4M3 0V60", "M-5-6v12M-5 54v12M25 30h12")
  'E'  => (25.0, "M27 0H8Q0 0 0 8V52q0 8 8 8H27M0 30H18", "M27-6v13M27 53v13M19 24v12")
  'H'  => (31.0, "M0 0V60M31 0V60M0 30H31", "M-7 0h14M24 0h14M-7 60h14M24 60h14M15.5 25v10")
  'I'  => (2.0, "M1 0V60", "M-7 0h16M-7 60h16M-4 30h10")
  'L'  => (24.0, "M0 0V52q0 8 8 8H26", "M-7 0h14M26 53v13")
  'O'  => (32.0, "M0 16a16 16 0 0 1 32 0V44a16 16 0 0 1-32 0Z", "M-6 30h12M26 30h12")
  'R'  => (31.0, "M0 60V8Q0 0 8 0h7a16 16 0 0 1 0 32H0M14 32q17 0 17 17V60", "M-7 60h14M24 60h14")
  'S'  => (28.0, "M27 0H14a15 15 0 0 0 0 30a15 15 0 0 1 0 30H1", "M27-6v13M1 53v13")
  'T'  => (32.0, "M-2 0H34M16 0V60", "M-2-6v13M34-6v13M9 60h14")
  'U'  => (32.0, "M0 0V44a16 16 0 0 0 32 0V0", "M-7 0h14M25 0h14")
  'V'  => (34.0, "M0 0V12L14 57q3 6 6 0L34 12V0", "M-7 0h14M27 0h14")
  'Y'  => (32.0, "M0 0V17a16 16 0 0 0 32 0V0M16 33V60", "M-7 0h14M25 0h14M9 60h14")
  else => (4.0, "", "")
}

fn glyph(letter: Char) -> Glyph {
  (width, pipes, flanges) = glyph_parts(letter)
  Glyph { width, pipes, flanges }
}

// Plumbs in a line of capitals, centered below `top`.
pub fn draw_pipework(pen: Pen, words: Str, top: Point, scale: F64) {
  var width = -letter_gap
  for letter in words.chars { width += glyph(letter).width + letter_gap }

  var x = -width / 2.0
  for letter in words.chars {
    ink.placed(
      pen,
      at: top + Point(x * scale, 0.0),
      scale: scale,
      () => draw_glyph(pen, glyph(letter)),
    )
    x += glyph(letter).width + letter_gap
  }
}

fn draw_glyph(pen: Pen, letter: Glyph) {
  ink.set_outline(pen, "#40130e", 1.6)
  ink.placed(pen, at: Point(2.5, 3.5), () => ink.line(pen, letter.pipes, "#5e1510", 12.0))
  ink.tube(pen, letter.pipes, "#c98a35", 10.0)
  ink.placed(pen, at: Point(-1.0, -1.0), () => ink.line(pen, letter.pipes, "#f0c565", 6.5))
  ink.placed(pen, at: Point(-1.8, -1.8), () => ink.line(pen, letter.pipes, "#fff3c9", 1.8))
  ink.tube(pen, letter.flanges, "#f6d788", 4.5)
}
