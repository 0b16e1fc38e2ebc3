// The wire of a trellis, cut into steps for the shower to follow.
import ./family { family_size }
import ./point { Point }
import ./stroke { BedX, BedY, Line, Sixth, Spot, Step, Trellis, stride }

// The points along a piece of wire that has no sharp corner, and is at least a stride long.
pub type Bend = List<Point>

// The steps are dry, and there are as many for each relative.
pub type Wire {
  pub readonly bends: List<Bend>,
  pub readonly steps: Line,
  pub readonly trellis: Trellis,
  pub readonly step_length: F64,
}
  claim @steps.size == family_size * @trellis.steps_per_turn
  claim every step in @steps { step.water == 0 and step.wire_to is not none }

// A gap between two bends has no length, and gets no step.
pub fn Wire.new(bends: [Bend], trim_to: Int? = none) -> Wire {
  length = bends.sum(bend => length_of(bend))
  sixth = Sixth((length / stride / F64(family_size)).ceil().to_int_clamped())
  step_length = length / F64(family_size * sixth)
  var steps = List<Step>(), so_far = 0.0
  for bend in bends {
    // Each bend has whole steps, so corners stay sharp. Rounding the total keeps errors from adding
    // up.
    so_far += length_of(bend)
    steps += steps_along(bend, (so_far / step_length).round().to_int_clamped() - steps.size)
  }

  if steps.size != family_size * sixth { panic("the last bend ends at the whole length") }
  Wire { bends, steps, trellis: Trellis { steps_per_turn: sixth, trim_to }, step_length }
}

// Where the turn at this place in the queue begins.
pub fn Wire.start_of(self, place: Size) -> Point { @steps[place * @trellis.steps_per_turn].point() }

pub fn length_of(bend: Bend) -> F64 {
  var length = 0.0
  for i in 1..bend.size { length += (bend[i] - bend[i - 1]).length() }

  length
}

fn steps_along(bend: Bend, count: Int) -> List<Step> {
  require count > 0

  step_length = length_of(bend) / F64(count)
  spots = List.filled_by(count + 1, i => spot_at(point_along(bend, step_length * F64(i))))
  List.filled_by(count, i => Step { x: spots[i].x, y: spots[i].y, wire_to: spots[i + 1] })
}

fn point_along(bend: Bend, distance: F64) -> Point {
  var left = distance
  for i in 1..bend.size {
    span = bend[i] - bend[i - 1]
    if left < span.length() { return bend[i - 1] + span * (left / span.length()) }
    left -= span.length()
  }

  bend[bend.size - 1]
}

fn spot_at(point: Point) -> Spot {
  Spot { x: BedX(point.x.round().to_int_clamped()), y: BedY(point.y.round().to_int_clamped()) }
}
