// The stem that grows along one turn of a line.
import math { pi }
import ./point { Point }
import ./stroke { Step, Stroke }
import ./support { support_of }
import ./tank { Pints }
import ./turns { Turn, rinse }
import ./warmth { chill_at, vigor_from }

// Warmth that falls on one step also feeds the stem for this many steps each way.
const soak_distance = 8

// On a trellis, a node's own length of stem runs to `wire_to`, and isn't joined to the next node.
pub data Node { at: Point, heading: F64, vigor: F64, chill: F64, wire_to: Point? = none }

pub fn Node.is_frozen(self) -> Bool { @chill == 1.0 }

pub fn stem_on_line(stroke: Stroke, turn: Turn, warmth: [Pints], hot: Int) -> List<Node> {
  claim result.size == warmth.size
  claim every i, node in result { identical(node.at, course_at(stroke, turn.from + i).at) }
  claim every i, node in result {
    identical(node.wire_to, wire_end(stroke.steps[turn.from + i]))
  }

  claim every i, node in result { node.is_frozen() == (turn.from + i >= turn.cold_from) }

  var stem = List<Node>(), left = hot - rinse
  for i, pints in warmth {
    step = turn.from + i
    Course { at, travel } = course_at(stroke, step)
    heading = heading_of(travel)

    // A rinse that takes the last pint still keeps the frost off the step that it falls on.
    chill = if step < turn.cold_from { chill_at(max(left, 1)) } else { 1.0 }
    wire_to = wire_end(stroke.steps[step])
    stem.push(Node { at, heading, vigor: vigor_from(soaked_up(warmth, i)), chill, wire_to })
    left -= pints
  }

  stem
}

// Where the line is at a step, and which way it's going.
data Course { at: Point, travel: Point }

fn course_at(stroke: Stroke, index: Int) -> Course {
  // A wire doesn't shake, and a step's neighbors may be across a gap.
  if support_of(stroke).is_wire() {
    at = stroke.steps[index].point()
    return Course { at, travel: (wire_end(stroke.steps[index]) else at) - at }
  }

  Course {
    at: smoothed(stroke, index),
    travel: smoothed(stroke, index + 2) - smoothed(stroke, index - 2),
  }
}

// A step's place, averaged with its neighbors' to take out the shake of the hand. The ends of the
// line stand in for any steps beyond them.
fn smoothed(stroke: Stroke, index: Int) -> Point {
  var total = Point {}
  for near in index - 1..=index + 1 {
    total += stroke.steps[near.clamp(0, stroke.steps.size - 1)].point()
  }

  total / 3.0
}

// A line that has gone nowhere grows upward.
fn heading_of(travel: Point) -> F64 {
  if travel.length() == 0.0 { -pi / 2.0 } else { travel.angle() }
}

fn wire_end(step: Step) -> Point? { step.wire_to?.point() }

fn soaked_up(warmth: [Pints], index: Int) -> F64 {
  var total = 0
  for near in max(index - soak_distance, 0)..min(index + soak_distance, warmth.size) {
    total += warmth[near] * (soak_distance - (near - index).abs())
  }

  F64(total) / F64(soak_distance)
}
