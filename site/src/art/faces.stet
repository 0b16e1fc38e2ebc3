// The relatives themselves. Nothing in this file is told the temperature, which is why a face is
// the same in steam as in frost.
import browser
import ../rules/family { Relative }
import ../rules/point { Point }
import ./ink { Pen }

table skin(relative: Relative) -> Str {
  :grandmother => "#f3d3b7"
  :teenager    => "#dcab7f"
  :mother      => "#c68c5f"
  :father      => "#efc39d"
  :baby        => "#e8ba92"
  :uncle       => "#f0b79c"
}

table towel(relative: Relative) -> Str {
  :grandmother => "#e58a9b"
  :teenager    => "#6d5aa8"
  :mother      => "#f2c344"
  :father      => "#e4753a"
  :baby        => "#f7c9dc"
  :uncle       => "#7fb08a"
}

// At a scale of 1, a head has a radius of 20.
pub fn draw_face(pen: Pen, relative: Relative, at: Point, scale: F64) {
  ink.placed(pen, at: at, scale: scale, () => {
    ink.set_outline(pen, ink.black, 1.3)
    ink.mirrored(pen, () => ink.shape(pen, ink.circle(19.0, 2.0, 4.0), skin(relative)))
    ink.shape(pen, "M-19-2a19 18 0 0 1 38 0C21 14 11 21 0 21S-21 14-19-2Z", skin(relative))
    draw_unimpressed_look(pen)
    match relative {
      :grandmother => draw_bun_and_spectacles(pen)
      :teenager => draw_fringe(pen)
      :mother => draw_turban(pen)
      :father => draw_parting_and_beard(pen)
      :baby => draw_curl_and_dummy(pen)
      :uncle => draw_moustache(pen)
    }
  })
}

// It runs in the family: lids at half mast, and a level mouth.
fn draw_unimpressed_look(pen: Pen) {
  ink.mirrored(pen, () => {
    ink.wash(pen, ink.circle(12.0, 8.0, 4.0), "#d9534a44")
    ink.wash(pen, "M3.5-1a4.5 4.5 0 0 0 9 0Z", ink.white)
    ink.wash(pen, "M5.4-1a2.6 3 0 0 0 5.2 0Z", ink.black)
    ink.line(pen, "M3-1H13", ink.black, 1.7)
  })

  ink.etch(pen, "M-2 6q2 2 4 0")
  ink.line(pen, "M-5.5 13.6q5.5-1.4 11 0", ink.black, 1.6)
}

fn draw_bun_and_spectacles(pen: Pen) {
  ink.shape(pen, ink.circle(0.0, -25.0, 8.0), "#dcdad6")
  ink.etch(pen, "M-4-26q4-5 8 0")
  ink.mirrored(pen, () => {
    ink.shape(pen, "M0-22C14-23 23-13 20-1C15-7 4-8 0-15Z", "#ecebe6")
    ink.line(pen, ink.circle(8.0, 0.5, 6.6) + "M0-1h1.5", "#7a5420", 1.3)
    ink.line(pen, "M8 12l1 4", ink.black, 0.7)
    ink.shape(pen, ink.circle(20.5, 7.5, 2.3), ink.white)
  })
}

fn draw_fringe(pen: Pen) {
  hair =
    "M21 2C25-12 19-21 11-23l3-5-8 3-2-5-4 5C-18-27-27-11-22 11l4-4 2 3C-5 7 5-2 10-10q7 3 11 12Z"
  ink.shape(pen, hair, "#352c3d")
  ink.line(pen, "M5-17Q-2-5-14 2", "#9b7fd6", 2.2)
  ink.wash(pen, ink.circle(10.0, 14.0, 1.0) + ink.circle(14.0, 10.0, 0.9), "#b8453a")
}

fn draw_turban(pen: Pen) {
  ink.shape(pen, "M-6-30C-6-42 14-44 17-33Q10-34 8-27Z", "#63aaa4")
  ink.shape(pen, "M-20-2C-27-20-13-34 1-34S27-20 20-2Q10-11 0-13Q-10-11-20-2Z", "#86c6bd")
  ink.etch(pen, "M0-13Q8-19 11-31M-21-12Q-8-18 0-33M6-20Q15-17 21-11")
  ink.etch(pen, "M-12-4.5h8M4-6q4-2.5 8-.5")
  ink.line(pen, "M-4.5 13.6q4.5-1 9 0", "#8f2230", 2.6)
  ink.mirrored(pen, () => ink.tube(pen, ink.circle(21.0, 9.5, 3.2), ink.brass, 1.2))
}

fn draw_parting_and_beard(pen: Pen) {
  ink.shape(
    pen,
    "M-19 4C-21 21-9 27 0 27S21 21 19 4Q16 13 9 11Q11 18 0 17.5Q-11 18-9 11Q-16 13-19 4Z",
    "#8a4f2a",
  )
  ink.shape(
    pen,
    "M-19-2C-25-16-16-23-9-21C2-29 26-21 19-2Q17-9 14-12Q2-9-9-15Q-16-12-19-2Z",
    "#8a4f2a",
  )
  ink.mirrored(pen, () => ink.line(pen, "M0-2H2V-5H15V5H2V-2M15-3h4", ink.black, 1.7))
}

fn draw_curl_and_dummy(pen: Pen) {
  ink.line(pen, "M-1-17C-6-26 0-31 5-28S5-20 2-24", "#4a2f22", 2.2)
  ink.mirrored(pen, () => ink.etch(pen, "M4-5l7-1.5"))
  ink.shape(pen, "M-8 13q0-5 8-3.5q8-1.5 8 3.5t-8 4.5t-8-4.5Z", "#e9719b")
  ink.tube(pen, ink.circle(0.0, 17.5, 3.8), ink.white, 1.4)
}

fn draw_moustache(pen: Pen) {
  ink.line(pen, "M-14-13Q-2-25 13-17M-15-10Q-1-21 15-13", "#57504b", 1.0)
  ink.mirrored(pen, () => {
    ink.shape(pen, "M16-11q7-2 6 3q4 3-2 7q-3-3-4-10Z", "#6b625b")
    ink.line(pen, "M4-5.5h9", "#57504b", 3.0)
    ink.shape(pen, "M0 6C7 3 15 8 16 16Q8 11 0 11Z", "#6b625b")
  })

  ink.shape(pen, ink.circle(0.0, 4.5, 3.8), "#e08c7a")
}

// The rest of a relative, standing in a towel below a head that's at `at`.
pub fn draw_body(pen: Pen, relative: Relative, at: Point, scale: F64) {
  ink.placed(pen, at: at, scale: scale, () => {
    (girth, height) = build(relative)
    pen.translate(0, 18)
    pen.scale(girth, height)
    ink.set_outline(pen, ink.black, 1.4)
    ink.mirrored(pen, () => ink.tube(pen, "M6 36V51h5", skin(relative), 4.5))
    ink.shape(pen, "M-14 16V9q0-8 14-8t14 8v7Z", skin(relative))
    ink.shape(pen, "M-14 10H14L16 41H-16Z", towel(relative))
    ink.line(pen, "M-14 33H14M-14 37H14", ink.white, 1.6)
    ink.etch(pen, "M4 10L8 41")
    ink.tube(pen, "M14 7L17 20L-5 21", skin(relative), 4.5)
    ink.tube(pen, "M-14 7L-17 20L7 16", skin(relative), 4.5)
  })
}

table build(relative: Relative) -> (F64, F64) {
  :grandmother => (1.0, 0.85)
  :teenager    => (0.8, 1.15)
  :mother      => (0.95, 1.0)
  :father      => (1.05, 1.08)
  :baby        => (0.85, 0.55)
  :uncle       => (1.4, 0.95)
}

pub fn draw_standing(pen: Pen, relative: Relative, feet: Point, scale: F64) {
  (_, height) = build(relative)
  head = feet - Point(0.0, (18.0 + 54.0 * height) * scale)
  draw_body(pen, relative, head, scale)
  draw_face(pen, relative, head, scale)
}
