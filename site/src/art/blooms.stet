// Each relative's flower. It's centered on the origin, and has a radius of about 100.
import math { pi }
import ../rules/family { Relative }
import ../rules/point { Point }
import ./brush { Brush }
import ./ink
import ./leaves { draw_cabbage_leaf, draw_leaf, draw_pea_pod }

pub fn draw_flower(brush: Brush, relative: Relative) {
  match relative {
    :grandmother => draw_rose(brush)
    :teenager => draw_morning_glory(brush)
    :mother => draw_sunflower(brush)
    :father => brush.part(Point(-70.0, 0.0), 0.0, 230.0, () => draw_poker(brush))
    :baby => draw_sweet_pea(brush)
    :uncle => draw_cabbage(brush)
  }
}

// The leaves that stick out from behind a bloom.
pub fn draw_collar(brush: Brush, relative: Relative) {
  brush.whorl(9, 100.0, twist: 0.2, () => {
    brush.part(Point(58.0, 0.0), 0.2, 76.0, () => draw_leaf(brush, relative))
  })
}

// The great bloom that has the face in the middle of it.
pub fn draw_bloom(brush: Brush, relative: Relative) {
  match relative {
    :grandmother | :teenager | :mother | :uncle => draw_flower(brush, relative)
    :father => for angle in [-2.1, 2.1, -1.4, 1.4, -0.7, 0.7, 0.0] {
      brush.part(
        Point.polar(angle, 20.0),
        angle,
        112.0 - 14.0 * angle.abs(),
        () => draw_poker(brush),
      )
    }
    :baby => {
      brush.whorl(
        5,
        100.0,
        twist: pi,
        () => brush.part(Point(45.0, 0.0), 0.0, 85.0, () => draw_pea_pod(brush)),
      )
      brush.whorl(
        5,
        100.0,
        () => brush.part(Point(58.0, 0.0), 0.0, 46.0, () => draw_sweet_pea(brush)),
      )
      brush.whorl(8, 44.0, () => brush.shape(rose_petal, 0xfff1ee))
    }
  }
}

const rose_petal = "M0 0C20-50 74-62 92-28Q104-14 98 0Q104 14 92 28C74 62 20 50 0 0Z"

fn draw_rose(brush: Brush) {
  for ring, color in [0xee8490, 0xe05a6e, 0xc93a52, 0xab263f] {
    brush.whorl(7 - ring, 100.0 - 20.0 * F64(ring), twist: 0.5 * F64(ring), () => {
      brush.shape(rose_petal, color)
      brush.wash("M78-32Q102 0 78 32Q90 0 78-32Z", 0xf9c2c0)
    })
  }

  brush.shape(ink.circle(0.0, 0.0, 20.0), 0xc93a52)
  brush.etch("M0 0a5 5 0 0 1 10 0a11 11 0 0 1-22 0")
}

fn draw_morning_glory(brush: Brush) {
  brush.whorl(5, 100.0, () => {
    brush.shape("M0 0L74-54Q98-36 102 0Q98 36 74 54Z", 0x8a4bb0)
    brush.wash("M0 0L54-38Q72-22 74 0Q72 22 54 38Z", 0xb37fd0)
    brush.wash("M0 0L34-16L100 0L34 16Z", 0xc73f8e)
    brush.line("M40-17L86-30M40 17L86 30M56-11L92-15M56 11L92 15", 0xd9b8ea, 1.0)
  })

  brush.whorl(5, 100.0, () => brush.wash("M-2 0L26-21L56 0L26 21Z", 0xfdf3f0))
  brush.wash(ink.circle(0.0, 0.0, 13.0), 0xf4d35e)
}

fn draw_sunflower(brush: Brush) {
  petal = "M30 0Q62-28 104 0Q62 28 30 0Z"
  brush.whorl(13, 104.0, twist: pi, () => brush.shape(petal, 0xe89c1f))
  brush.whorl(13, 96.0, () => {
    brush.shape(petal, 0xf8cd3c)
    brush.wash("M40-4L82 0L40 4Z", 0xe89c1f)
  })

  brush.shape(ink.circle(0.0, 0.0, 46.0), 0x63401f)
  brush.wash(sunflower_seeds, 0xb9823a)
}

// Successive seeds, or shoots, that are this far round from each other never line up.
pub const golden_angle = 2.39996

const sunflower_seeds = List
  .filled_by(60, i => {
    at = Point.polar(F64(i) * golden_angle, 5.3 * F64(i).sqrt())
    ink.circle(at.x.round(), at.y.round(), 2.0)
  })
  .join("")

// Unlike the others, this grows from the origin and reaches 100 to the right.
fn draw_poker(brush: Brush) {
  tiers = [
    (0.0, 0xf7e07a, 92.0), (15.0, 0xf8c23e, 104.0), (30.0, 0xf2922b, 102.0), (45.0, 0xe96424, 90.0),
    (60.0, 0xd93d20, 74.0), (75.0, 0xc22a1e, 54.0),
  ]
  for (along, color, size) in tiers {
    brush.part(Point(along, 0.0), 0.0, size, () => {
      brush.shape("M46 0Q44-18 8-25L14-16L2-13L11-6L0 0L11 6L2 13L14 16L8 25Q44 18 46 0Z", color)
    })
  }
}

fn draw_sweet_pea(brush: Brush) {
  brush.shape(
    "M-50 0C-70-70-10-108 20-88Q56-100 66-64Q108-48 88 0Q108 48 66 64Q56 100 20 88C-10 108-70 70-50 0Z",
    0xfac6d6,
  )
  brush.line("M0 0L20-68M0 0L60-42M0 0H70M0 0L60 42M0 0L20 68", 0xee93b6, 4.0)
  brush.shape("M-56 0C-60-70 44-62 26 0C44 62-60 70-56 0Z", 0xee7fab)
  brush.shape("M-66 0Q-30-26 8 0Q-30 26-66 0Z", 0xfff1ee)
}

fn draw_cabbage(brush: Brush) {
  for ring, color in [0x4f8a70, 0x7bb083, 0xa6cd8e] {
    brush.whorl(
      7 - ring,
      108.0 - 24.0 * F64(ring),
      twist: 0.65 + 0.5 * F64(ring),
      () => draw_cabbage_leaf(brush, color),
    )
  }

  brush.shape(ink.circle(0.0, 0.0, 36.0), 0xcfe5a4)
  brush.etch("M-30-20Q14-14 20 30M30-20Q10-18 0-8")
}
