// The wreath that shows a newcomer what to do. It's an ordinary stroke, by the ordinary rules.
import math { pi, tau }
import ./family { usual_queue }
import ./point { Point }
import ./stroke { Stroke }

const legs = 105

// The pints that run after each leg of the way round. Three of the relatives linger.
table water_at(leg: Int) -> Size {
  9    => 68
  26   => 54
  44   => 24
  else => 1
}

pub const specimen_pints = List.filled_by(legs + 1, leg => Int(water_at(leg))).sum()

// As much of the wreath as is drawn by the time that this much water has run.
pub fn specimen_after(pints: Int) -> Stroke {
  var stroke = Stroke.begin(usual_queue, :wreath, on_wreath(0).x, on_wreath(0).y), left = pints
  for leg in 0..=legs {
    if left <= 0 { break }
    stroke.move_to(on_wreath(leg).x, on_wreath(leg).y)
    stroke.run_water(min(water_at(leg), left))
    left -= water_at(leg)
  }

  stroke
}

fn on_wreath(leg: Int) -> Point {
  Point(410.0, 335.0) + Point.polar(0.78 * pi + tau * F64(leg) / F64(legs), 210.0)
}
