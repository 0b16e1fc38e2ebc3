// Flat colors inside a dark outline, as on a lithograph. Shapes are written as SVG paths.
import browser
import ../rules/point { Point }

pub type Pen = CanvasRenderingContext2D

pub const black = "#33261f"
pub const paper = "#f3e6c4"
pub const white = "#fffaf0"
pub const red = "#a3291f"
pub const green = "#23503c"
pub const brass = "#e2b04f"

// Draws in a frame that's moved, turned and scaled. Outlines keep their width at any scale.
pub fn placed(pen: Pen, draw: fn(), at: Point = Point {}, angle: F64 = 0.0, scale: F64 = 1.0) {
  pen.save()
  pen.translate(at.x, at.y)
  pen.rotate(angle)
  pen.scale(scale, scale)
  pen.line_width = pen.line_width / scale
  draw()
  pen.restore()
}

// Draws something, and then its reflection from left to right.
pub fn mirrored(pen: Pen, draw: fn()) {
  draw()
  pen.save()
  pen.scale(-1, 1)
  draw()
  pen.restore()
}

pub fn set_outline(pen: Pen, color: Str, width: F64) {
  pen.stroke_style = color
  pen.line_width = width
  pen.line_cap = :round
  pen.line_join = :round
}

pub fn shape(pen: Pen, path: Str, color: Str) {
  outline = Path2D(path)
  pen.fill_style = color
  pen.fill(outline)
  pen.stroke(outline)
}

// A shape with no outline.
pub fn wash(pen: Pen, path: Str, color: Str) {
  pen.fill_style = color
  pen.fill(Path2D(path))
}

// A line in the outline's own color and width.
pub fn etch(pen: Pen, path: Str) { pen.stroke(Path2D(path)) }

pub fn line(pen: Pen, path: Str, color: Str, width: F64) {
  pen.save()
  pen.stroke_style = color
  pen.line_width = width
  etch(pen, path)
  pen.restore()
}

// A thick line with an outline, such as a stem or a pipe.
pub fn tube(pen: Pen, path: Str, color: Str, width: F64) {
  pen.save()
  pen.line_width = width + 2.0 * pen.line_width
  etch(pen, path)
  pen.restore()
  line(pen, path, color, width)
}

pub fn circle(x: F64, y: F64, radius: F64) -> Text {
  half_way = "a{radius} {radius} 0 1 0"
  "M{x - radius} {y}{half_way} {2.0 * radius} 0{half_way} {-2.0 * radius} 0Z"
}

pub fn box(x: F64, y: F64, width: F64, height: F64) -> Text { "M{x} {y}h{width}v{height}H{x}Z" }

// `style` is the start of a CSS font, such as "italic 20px". Text that's wider than `room` is
// squeezed, since the typeface depends on the device.
pub fn print(
  pen: Pen,
  text: Str,
  at: Point,
  style: Str,
  color: Str,
  room: F64,
  align: CanvasTextAlign = :center,
) {
  pen.font =
    "{style} 'Iowan Old Style', 'Palatino Linotype', Palatino, Georgia, 'Times New Roman', serif"

  // Otherwise a canvas on the page spaces its letters differently from the one that's saved.
  pen.text_rendering = :geometric_precision
  pen.text_align = align
  pen.fill_style = color
  pen.fill_text(text, at.x, at.y, room)
}
