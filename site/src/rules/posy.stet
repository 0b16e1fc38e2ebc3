// Those who were still waiting when the line ended come up as a posy at its tip.
import ./elbow_room { face_room }
import ./family { family_size }
import ./plant { Plant }
import ./point { Point }
import ./stem { Node }
import ./stroke { Stroke, stride }
import ./turns { current_place }

// Where the next face would like to be. They fan out from the tip, clear of the last bloom.
pub fn place_in_posy(stroke: Stroke, ahead: [Plant]) -> Point {
  last_on_line = current_place(stroke)
  host = ahead[last_on_line]
  tip = host.stem[host.stem.size - 1]
  from_middle = F64(ahead.size) - F64(last_on_line + family_size) / 2.0
  reach = 1.25 * host.bloom_radius() + face_room * stroke.spacing.plant_scale
  tip.at + Point.polar(tip.heading + from_middle * 1.05, reach)
}

// A sprig in a posy comes out from behind the last bloom on the line, and doesn't cross it.
pub fn sprig(from: Point, to: Point, chill: F64, host: Plant) -> List<Node> {
  claim result.size > 0 and every node in result { identical(node.chill, chill) }

  span = to - from
  count = (span.length() / stride).to_int_clamped(low: 0)
  on_the_way = List
    .filled_by(count, i => from + span * (F64(i) / F64(count)))
    .filter(at => (at - host.face).length() > 0.85 * host.bloom_radius())
  (on_the_way + [to]).map(at => Node { at, heading: span.angle(), vigor: 0.0, chill })
}
