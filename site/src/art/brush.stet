// A pen for plants, whose colors turn blue with the cold. A color is written as 0xRRGGBB.
import browser
import math { tau }
import ../rules/point { Point }
import ./ink { Pen }

pub type Brush { pen: Pen, chill: F64 }

// Also sets the pen's outline, so use only the latest brush.
pub fn Brush.dip(pen: Pen, chill: F64) -> Brush {
  ink.set_outline(pen, chilled(0x2b2a1c, chill), 0.75)
  Brush { pen, chill }
}

// Moves a color toward the blue that's about as light.
fn chilled(color: Int, chill: F64) -> Text {
  (red, green, blue) = (F64(color >> 16), F64((color >> 8) & 0xff), F64(color & 0xff))
  light = 0.3 * red + 0.6 * green + 0.1 * blue
  channels = [(red, 0.85 * light), (green, light + 28.0), (blue, light + 95.0)].map(
    ((warm, cold)) => "{(warm + (cold - warm) * chill).to_int_clamped(0, 255)}"
  )
  "rgb({channels.join(" ")})"
}

expect chilled(0xc82814, 0.0) == "rgb(200 40 20)"
expect chilled(0xc82814, 1.0) == "rgb(73 114 181)"

pub fn Brush.shape(self, path: Str, color: Int) { ink.shape(@pen, path, chilled(color, @chill)) }

pub fn Brush.wash(self, path: Str, color: Int) { ink.wash(@pen, path, chilled(color, @chill)) }

pub fn Brush.etch(self, path: Str) { ink.etch(@pen, path) }

pub fn Brush.line(self, path: Str, color: Int, width: F64) {
  ink.line(@pen, path, chilled(color, @chill), width)
}

pub fn Brush.tube(self, path: Str, color: Int, width: F64) {
  ink.tube(@pen, path, chilled(color, @chill), width)
}

// The parts of plants are designed 100 long and pointing right. This draws one at another size.
pub fn Brush.part(self, at: Point, angle: F64, size: F64, draw: fn()) {
  if size >= 1.0 {
    ink.placed(@pen, at: at, angle: angle, scale: size / 100.0, draw)
  }
}

// Draws a part several times round a circle, as petals are.
pub fn Brush.whorl(self, count: Int, size: F64, draw: fn(), twist: F64 = 0.0) {
  for i in 0..count {
    @part(Point {}, twist + tau * F64(i) / F64(count), size, draw)
  }
}

pub fn path_through(points: [Point]) -> Text {
  "M" + points.map(point => "{point.x} {point.y}").join("L")
}

// One path, which is broken between each run of points and the next.
pub fn path_of(runs: [List<Point>]) -> Text { runs.map(run => path_through(run)).join("") }

// A number from 0 to 1 that looks random, but is always the same for the same seed. Plants have to
// come out the same each time that they're drawn.
pub fn scatter(seed: Int) -> F64 {
  ((F64(seed) * 12.9898 + 1.0).sin() * 43758.5453).floor_mod(1.0)
}

// Shoots come off a stem to the left and right by turns.
pub fn side(index: Int) -> F64 {
  if index % 2 == 0 { -1.0 } else { 1.0 }
}
