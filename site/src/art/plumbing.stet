// The shower head, its water, and the pipe on which the others wait.
import browser
import math { pi }
import ../rules/family { Relative }
import ../rules/plant { Plant }
import ../rules/point { Point }
import ../rules/tank { full_tank }
import ./brush { scatter }
import ./faces { draw_body, draw_standing }
import ./ink { Pen }
import ./steam { draw_wisp }

// These are measured up from where the water lands.
const nozzle_height = 68.0
const pipe_height = 108.0

// `swing` runs from -1, with the pipe to the left, to 1. `shuffle` is how many places the queue
// still has to move up by. `seconds` is only for animation.
pub data Fixture {
  target: Point,
  waiting: List<Relative>,
  hot: Int,
  swing: F64,
  shuffle: F64 = 0.0,
  seconds: F64 = 0.0,
}

pub fn draw_fixture(pen: Pen, fixture: Fixture) {
  ink.placed(pen, at: fixture.target - Point(0.0, pipe_height), () => {
    ink.set_outline(pen, ink.black, 1.2)
    end = place_on_pipe(fixture, fixture.waiting.size) - 10.0 * fixture.swing
    pipe = "M0 20Q0 0 {20.0 * fixture.swing} 0H{end}"
    ink.tube(pen, pipe, "#c98a35", 7.0)
    ink.line(pen, pipe, "#f6d788", 2.5)
    ink.tube(pen, "M{end} -6v12", ink.brass, 4.0)
    ink.shape(pen, "M-6 12H6Q9 27 26 34H-26Q-9 27-6 12Z", ink.brass)
    ink.tube(pen, "M-26 37H26", "#f6d788", 5.0)
    draw_gauge(pen, fixture.hot)
    draw_queue(pen, fixture)
  })
}

fn place_on_pipe(fixture: Fixture, place: Int) -> F64 {
  (36.0 + 29.0 * (F64(place) + fixture.shuffle)) * fixture.swing
}

fn draw_queue(pen: Pen, fixture: Fixture) {
  for place, relative in fixture.waiting {
    shiver = if fixture.hot == 0 { (fixture.seconds * 45.0 + F64(place) * 2.0).sin() } else { 0.0 }
    draw_standing(pen, relative, Point(place_on_pipe(fixture, place) + shiver, -4.0), 0.56)
  }
}

fn draw_gauge(pen: Pen, hot: Int) {
  ink.shape(pen, ink.circle(0.0, 4.0, 15.0), ink.brass)
  ink.shape(pen, ink.circle(0.0, 4.0, 12.0), ink.white)
  ink.line(pen, "M-8 8A9 9 0 0 1-7-1.5", "#4f86c6", 3.0)
  ink.line(pen, "M-4-4A9 9 0 0 1 8 8", "#d2452f", 3.0)
  needle = Point.polar(pi * (0.85 + 1.3 * F64(hot) / F64(full_tank)), 10.0)
  ink.line(pen, "M0 4l{needle.x} {needle.y}", ink.black, 2.0)
}

// Shows where the water will land, while it's off.
pub fn draw_aim(pen: Pen, target: Point) {
  ink.set_outline(pen, ink.white, 1.0)
  ink.tube(pen, ink.circle(target.x, target.y, 9.0), ink.red, 1.5)
}

pub fn draw_water(pen: Pen, fixture: Fixture) {
  var drops = ""
  for drop in 0..36 {
    across = F64(drop % 9 - 4)
    fallen = (fixture.seconds * 2.6 + scatter(drop)).floor_mod(1.0)
    at = fixture.target + Point(across * (5.5 + 3.5 * fallen), nozzle_height * (fallen - 1.0))
    drops += "M{at.x} {at.y}l{0.4 * across} 8"
  }

  ink.set_outline(pen, if fixture.hot > 0 { "#5f9ea8" } else { "#274b86" }, 0.6)
  ink.tube(pen, drops, if fixture.hot > 0 { "#fff" } else { "#7db4f0" }, 1.5)
  if fixture.hot > 0 { draw_rising_steam(pen, fixture) }
}

fn draw_rising_steam(pen: Pen, fixture: Fixture) {
  for i, drift in [-1.0, 0.8, -0.6, 1.1] {
    age = (fixture.seconds * 0.7 + F64(i) / 4.0).floor_mod(1.0)
    at = fixture.target + Point(drift * (38.0 + 30.0 * age), -45.0 * age)
    draw_wisp(pen, at, 0.3 * drift, 0.25 + 0.4 * age, 0.85 * (pi * age).sin())
  }
}

// A bather steps in with their towel on, and loses it as they turn into a plant.
pub fn draw_bather(pen: Pen, plant: Plant) {
  opacity = 1.7 - 4.0 * plant.vigor - F64(plant.stem.size) / 20.0
  if opacity <= 0.0 { return }
  pen.global_alpha = min(opacity, 1.0)
  draw_body(pen, plant.relative, plant.face, plant.scale)
  pen.global_alpha = 1
}
