// The stem that grows along one turn of a line.
import math { pi }
import ./point { Point }
import ./stroke { Step, Stroke }
import ./tank { Pints }
import ./turns { Turn, rinse }
import ./warmth { chill_at, vigor_from }

// Warmth that falls on one step also feeds the stem for this many steps each way.
const soak_distance = 8

// On a trellis, a node's own length of stem runs to `wire_to`, and isn't joined to the next node.
pub data Node { at: Point, heading: F64, vigor: F64, chill: F64, wire_to: Point? = none }

pub fn Node.is_frozen(self) -> Bool { @chill == 1.0 }

pub fn stem_on_line(stroke: Stroke, turn: Turn, warmth: [Pints], hot: Int) -> List<Node> {
  claim result.size == warmth.size
  claim every i, node in result { identical(node.at, position(stroke, turn.from + i)) }
  claim every i, node in result {
    identical(node.wire_to, wire_end(stroke.steps[turn.from + i]))
  }

  claim every i, node in result { node.is_frozen() == (turn.from + i >= turn.cold_from) }

  var stem = List<Node>(), left = hot - rinse
  for i, pints in warmth {
    step = turn.from + i
    (at, heading) = (position(stroke, step), heading_at(stroke, step))

    // A rinse that takes the last pint still keeps the frost off the step that it falls on.
    chill = if step < turn.cold_from { chill_at(max(left, 1)) } else { 1.0 }
    wire_to = wire_end(stroke.steps[step])
    stem.push(Node { at, heading, vigor: vigor_from(soaked_up(warmth, i)), chill, wire_to })
    left -= pints
  }

  stem
}

// A step's place, averaged with its neighbors' to take out the shake of the hand. The ends of the
// line stand in for any steps beyond them. A wire doesn't shake, and its neighbors may be across a
// gap.
fn position(stroke: Stroke, index: Int) -> Point {
  if stroke.trellis is not none {
    return stroke.steps[index.clamp(0, stroke.steps.size - 1)].point()
  }

  var total = Point {}
  for near in index - 1..=index + 1 {
    total += stroke.steps[near.clamp(0, stroke.steps.size - 1)].point()
  }

  total / 3.0
}

// A line that has gone nowhere grows upward.
fn heading_at(stroke: Stroke, index: Int) -> F64 {
  travel = if wire_end(stroke.steps[index]) is some(end) {
    end - position(stroke, index)
  } else {
    position(stroke, index + 2) - position(stroke, index - 2)
  }

  if travel.length() == 0.0 { -pi / 2.0 } else { travel.angle() }
}

fn wire_end(step: Step) -> Point? { step.wire_to?.point() }

fn soaked_up(warmth: [Pints], index: Int) -> F64 {
  var total = 0
  for near in max(index - soak_distance, 0)..min(index + soak_distance, warmth.size) {
    total += warmth[near] * (soak_distance - (near - index).abs())
  }

  F64(total) / F64(soak_distance)
}
