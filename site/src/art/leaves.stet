// Each relative's leaf. It grows from the origin, and reaches 100 to the right.
import ../rules/family { Relative }
import ../rules/point { Point }
import ./brush { Brush }
import ./ink

pub fn draw_leaf(brush: Brush, relative: Relative) {
  match relative {
    :grandmother => draw_rose_leaf(brush)
    :teenager => draw_vine_leaf(brush)
    :mother => draw_sunflower_leaf(brush)
    :father => draw_poker_leaf(brush)
    :baby => draw_pea_leaf(brush)
    :uncle => draw_cabbage_leaf(brush, 0x6fa07c)
  }
}

fn draw_rose_leaf(brush: Brush) {
  brush.etch("M0 0H60")
  brush.shape("M8 0L10-14L20 0Z", 0x9c4a32)
  for (along, angle) in [(32.0, -1.0), (32.0, 1.0), (50.0, 0.0)] {
    brush.part(Point(along, 0.0), angle, 56.0, () => {
      brush.shape(
        "M0 0Q10-32 42-36l2 6 18-2v7l18 2-2 7L100 0L78 16l2 7-18 2v7l-18-2-2 6Q10 32 0 0Z",
        0x35683f,
      )
      brush.wash("M4 0Q20-30 50-27Q76-20 94 0Z", 0x54894b)
    })
  }
}

fn draw_vine_leaf(brush: Brush) {
  brush.shape("M26 0C0-30 46-62 76-18Q86-4 104 0Q86 4 76 18C46 62 0 30 26 0Z", 0x3b8a5a)
  brush.wash("M29 0C4-28 46-57 74-17Q84-3 98 0Z", 0x62ad68)
  brush.etch("M0 0H84")
}

fn draw_sunflower_leaf(brush: Brush) {
  brush.shape("M12 0C14-44 66-38 104 0C66 38 14 44 12 0Z", 0x6b8a2f)
  brush.wash("M15 0C16-41 64-35 98 0Z", 0x90a943)
  brush.etch("M0 0H88M26 0l16-20M26 0l16 20M50 0l14-15M50 0l14 15")
}

fn draw_poker_leaf(brush: Brush) {
  brush.shape("M0 0Q50 0 92 40Q44 22 0 5Z", 0x3f7058)
  brush.shape("M0-3Q40-34 96-42Q52-14 0 3Z", 0x568a62)
  brush.shape("M0-4Q66-20 128-2Q64 4 0 4Z", 0x79a873)
}

fn draw_pea_leaf(brush: Brush) {
  brush.etch("M0 0H76c30 0 32-32 12-30c-12 2-10 16 0 14")
  for angle in [-0.85, 0.85] {
    brush.part(Point(24.0, 0.0), angle, 64.0, () => {
      brush.shape("M0 0C20-38 80-32 100 0C80 32 20 38 0 0Z", 0x8dbd5c)
      brush.wash("M4 0C22-34 78-29 96 0Z", 0xb2d477)
    })
  }
}

pub fn draw_pea_pod(brush: Brush) {
  brush.shape("M0 0C24-26 76-26 104 0C76 22 24 22 0 0Z", 0x5f9c45)
  for x in [34.0, 54.0, 74.0] { brush.shape(ink.circle(x, -1.0, 9.5), 0xc3e283) }
}

pub fn draw_cabbage_leaf(brush: Brush, color: Int) {
  brush.shape(
    "M0 0Q14-40 42-47q14-10 26 1q18-1 20 17q16 8 11 21q6 8 0 16q5 13-11 21q-2 18-20 17q-12 11-26 1Q14 40 0 0Z",
    color,
  )
  brush.wash("M0-6L92 0L0 6Z", 0xe6f1cf)
  brush.line(
    "M28 0Q42-12 50-36M28 0Q42 12 50 36M52 0Q66-8 76-28M52 0Q66 8 76 28M72 0l16-12M72 0l16 12",
    0xe6f1cf,
    2.2,
  )
}
