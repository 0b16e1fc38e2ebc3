// The shapes that a trellis can have, and where the sliders put them.
import math { pi, tau }
import ./point { Point }
import ./stroke { bed_height, bed_width }
import ./wire { Bend, Wire, length_of }

// A face of any size fits between the wire and the edge of the bed.
const margin = 36.0

const room = Point(F64(bed_width) - 2.0 * margin, F64(bed_height) - 2.0 * margin)

// Any less, and the six would be crowded off it.
const shortest_wire = 360.0

pub type Percent = Int where 0 <= it <= 100

// `size` runs from a figure's smallest to the largest that fits. `across` and `down` share out the
// room that it leaves, so nothing can put it outside the bed.
pub data Placing { size: Percent = 75, across: Percent = 50, down: Percent = 50 }

// A figure lies between the origin and `extent`, and is never made smaller. A word has a `gap`
// between its letters.
pub data Figure { bends: List<Bend>, extent: Point, gap: F64? = none }

pub fn ring() -> Figure {
  radius = 60.0
  center = Point(radius, radius)
  round = List.filled_by(181, i => center + Point.polar(tau * F64(i) / 180.0 - pi / 2.0, radius))
  Figure { bends: [round], extent: center * 2.0 }
}

pub fn frame() -> Figure {
  extent = room / 5.0
  corners = [Point {}, Point(extent.x, 0.0), extent, Point(0.0, extent.y)]
  Figure { bends: List.filled_by(4, i => [corners[i], corners[(i + 1) % 4]]), extent }
}

pub fn put_up(figure: Figure, placing: Placing) -> Wire {
  // Foliage from either side of a gap doesn't meet.
  trim_to = figure.gap.map(gap => (0.4 * gap * scale_of(figure, placing)).to_int_clamped())
  Wire(placed(figure, placing), trim_to: trim_to)
}

fn scale_of(figure: Figure, placing: Placing) -> F64 {
  largest = min(room.x / figure.extent.x, room.y / figure.extent.y)
  smallest = max(shortest_wire / figure.bends.sum(bend => length_of(bend)), 1.0)
  smallest + (largest - smallest) * fraction(placing.size)
}

fn placed(figure: Figure, placing: Placing) -> List<Bend> {
  scale = scale_of(figure, placing)
  spare = room - figure.extent * scale
  corner =
    Point(margin + spare.x * fraction(placing.across), margin + spare.y * fraction(placing.down))
  figure.bends.map(bend => bend.map(point => corner + point * scale))
}

fn fraction(percent: Percent) -> F64 { F64(percent) / 100.0 }
