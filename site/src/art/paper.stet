// Everything that's printed on the packet: its title, the frame of the bed, and the advice.
import browser
import math { pi }
import ../rules/advice { Advice }
import ../rules/point { Point }
import ../rules/stroke { bed_height, bed_width }
import ./faces { draw_face }
import ./ink { Pen }
import ./lettering { draw_pipework }

pub const packet_size = Point(900.0, 1050.0)
pub const bed_corner = Point(40.0, 206.0)
pub const bed_size = Point(F64(bed_width), F64(bed_height))

const middle = packet_size.x / 2.0

pub fn draw_paper(pen: Pen, advice: Advice) {
  claim never uses Clock
  claim never uses Random

  ink.set_outline(pen, ink.black, 1.2)
  ink.wash(pen, ink.box(0.0, 0.0, packet_size.x, packet_size.y), ink.paper)
  ink.line(pen, frame(Point {}, packet_size, -14.0), ink.red, 5.0)
  ink.line(pen, frame(Point {}, packet_size, -21.0), ink.red, 1.0)
  draw_title(pen)
  draw_empty_bed(pen)
  draw_advice(pen, advice)
}

fn frame(corner: Point, size: Point, margin: F64) -> Text {
  ink.box(corner.x - margin, corner.y - margin, size.x + 2.0 * margin, size.y + 2.0 * margin)
}

// Draws in the bed's own coordinates, and keeps the ink inside it.
pub fn draw_in_bed(pen: Pen, draw: fn()) {
  ink.placed(pen, at: bed_corner, () => {
    pen.clip(Path2D(frame(Point {}, bed_size, 0.0)))
    draw()
  })
}

fn draw_title(pen: Pen) {
  ink.shape(
    pen,
    "M48 32H852a16 16 0 0 0 16 16V174a16 16 0 0 0-16 16H48a16 16 0 0 0-16-16V48a16 16 0 0 0 16-16Z",
    ink.red,
  )
  ink.line(
    pen,
    "M53 38H847a22 22 0 0 0 15 15V169a22 22 0 0 0-15 15H53a22 22 0 0 0-15-15V53a22 22 0 0 0 15-15Z",
    ink.brass,
    1.2,
  )
  draw_pipework(pen, "HARDY HOUSEHOLD", Point(middle, 57.0), 0.95)
  draw_pipework(pen, "VARIETIES", Point(middle, 136.0), 0.58)
  draw_boast(pen, 185.0, "By appointment to", "THE UPSTAIRS BATHROOM")
  draw_boast(pen, 715.0, "Six relatives, mixed", "ONE TANK · PRICE 3d.")
}

fn draw_boast(pen: Pen, x: F64, first_line: Str, second_line: Str) {
  ink.print(pen, first_line, Point(x, 150.0), "italic 18px", ink.paper, 220.0)
  ink.print(pen, second_line, Point(x, 170.0), "bold 15px", ink.paper, 220.0)
}

fn draw_empty_bed(pen: Pen) {
  draw_in_bed(pen, () => {
    ink.wash(pen, frame(Point {}, bed_size, 0.0), "#fbf3da")
    draw_sunburst(pen)
  })

  ink.line(pen, frame(bed_corner, bed_size, 6.0), ink.green, 4.0)
  ink.line(pen, frame(bed_corner, bed_size, 0.5), ink.green, 1.0)
}

fn draw_sunburst(pen: Pen) {
  sun = Point(bed_size.x / 2.0, bed_size.y + 40.0)
  ray_angle = pi / 37.0
  for ray in 0..37 by 2 {
    left = sun + Point.polar(pi + F64(ray) * ray_angle, 900.0)
    right = sun + Point.polar(pi + F64(ray + 1) * ray_angle, 900.0)
    ink.wash(pen, "M{sun.x} {sun.y}L{left.x} {left.y}L{right.x} {right.y}Z", "#f8edcd")
  }
}

fn draw_advice(pen: Pen, advice: Advice) {
  ink.print(
    pen,
    "D I R E C T I O N S   F O R   C U L T U R E",
    Point(middle, 858.0),
    "bold 14px",
    ink.green,
    330.0,
  )
  ink.line(pen, "M40 853H270M630 853H860M40 998H860", ink.green, 1.0)
  ink.print(pen, advice.headline, Point(middle, 891.0), "italic bold 28px", ink.red, 800.0)
  for i, note in advice.notes {
    at = Point(72.0 + 410.0 * F64(i / 3), 917.0 + 30.0 * F64(i % 3))
    draw_face(pen, note.relative, at + Point(0.0, 1.0), 0.48)
    ink.print(pen, note.text, at + Point(24.0, 6.0), "20px", ink.black, 355.0, align: :left)
  }

  ink.print(pen, advice.tally, Point(middle, 1019.0), "italic 17px", ink.green, 800.0)
}
