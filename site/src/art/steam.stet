// The steam that hangs over a bloom that's had too long in the shower.
import browser
import math { pi }
import ../rules/plant { Plant }
import ../rules/point { Point }
import ./brush { scatter }
import ./ink { Pen }

const wisp =
  "M0 0C-16-16 12-26-3-44C-22-42-26-62-12-66C-14-84 12-88 16-72C34-74 36-50 17-47C28-26-6-16 0 0Z"

const wisp_curl = "M17-47C2-46-2-62 8-63q6 1 3 7"

pub fn draw_steam(pen: Pen, plant: Plant) {
  for i in -2..=2 {
    lean = 0.48 * F64(i)
    at = plant.face + Point.polar(lean - pi / 2.0, 0.8 * plant.bloom_radius())
    size = plant.bloom_radius() / 110.0 * (0.75 + 0.55 * scatter(plant.seed + i))
    draw_wisp(pen, at, 0.4 * lean, size, 0.88)
  }
}

pub fn draw_wisp(pen: Pen, at: Point, lean: F64, size: F64, opacity: F64) {
  ink.set_outline(pen, "#8f8b84", 1.0)
  ink.placed(pen, at: at, angle: lean, scale: size, () => {
    pen.global_alpha = opacity
    ink.shape(pen, wisp, "#fff")
    ink.etch(pen, wisp_curl)
  })
}
