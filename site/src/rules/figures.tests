import ./samples { Picks, alphabet, word_from, word_of }
import ./stroke { Step }
import ./word { spelled }

fn start(step: Step) -> Point { Point(F64(step.x), F64(step.y)) }

fn end(step: Step) -> Point {
  to = step.wire_to else panic("it's a step of a wire")
  Point(F64(to.x), F64(to.y))
}

fn turn_starts(wire: Wire) -> List<Point> { List.filled_by(6, place => wire.start_of(place)) }

test "a ring runs clockwise from the top, and closes" {
  wire = put_up(ring(), Placing { size: 100 })
  expect turn_starts(wire) == [
    Point(410.0, 36.0), Point(647.0, 173.0), Point(647.0, 447.0), Point(410.0, 584.0),
    Point(173.0, 447.0), Point(173.0, 173.0),
  ]
  expect wire.steps.map(end) == (wire.steps[1..] + wire.steps[..1]).map(start)
}

test "a frame runs clockwise from the top left, and into each corner" {
  wire = put_up(frame(), Placing { size: 100 })

  // It's 748 by 548, so a sixth is 432.
  expected = [
    (36.0, 36.0), (468.0, 36.0), (784.0, 152.0), (784.0, 584.0), (352.0, 584.0), (36.0, 468.0),
  ]
  for place, (x, y) in expected { expect (wire.start_of(place) - Point(x, y)).length() <= 3.0 }
  expect wire.steps.map(end) == (wire.steps[1..] + wire.steps[..1]).map(start)
  expect wire.steps.all(step => start(step).x == end(step).x or start(step).y == end(step).y)
}

test "the sliders move the smallest ring from one corner to the other" {
  expect put_up(ring(), Placing { size: 0, across: 0, down: 0 }).start_of(0) == Point(96.0, 36.0)
  expect put_up(ring(), Placing { size: 0, across: 100, down: 0 }).start_of(0) == Point(724.0, 36.0)
  expect put_up(ring(), Placing { size: 0, across: 0, down: 100 }).start_of(3) == Point(96.0, 584.0)
}

// The figure's own points, each with its distance along the wire. They are at most half a unit
// apart, so a spot that was rounded to whole units is still within a unit of one.
fn measured(bends: [Bend]) -> List<(Point, F64)> {
  var points = List<(Point, F64)>(), along = 0.0
  for bend in bends {
    for i in 1..bend.size {
      span = bend[i] - bend[i - 1]
      count = (2.0 * span.length()).ceil().to_int_clamped()
      for part in 0..=count {
        share = F64(part) / F64(count)
        points.push((bend[i - 1] + span * share, along + span.length() * share))
      }

      along += span.length()
    }
  }

  points
}

// Each step begins and ends on the figure, within half a step of where an exact share would. So a
// turn is within a step of a sixth. Rounding to whole units, and measuring, may add one more unit.
fn expect_even_steps(figure: Figure, placing: Placing) {
  (wire, points) = (put_up(figure, placing), measured(placed(figure, placing)))
  share = points[points.size - 1].1 / F64(wire.steps.size)
  expect share <= 6.001 and (wire.step_length - share).abs() < 0.001
  for i, step in wire.steps {
    // That's far less than a gap between letters. Rounding may add half a unit each way at each
    // end.
    expect 0.0 < (end(step) - start(step)).length() < 2.0 * share + 1.42
    for (at, shares) in [(start(step), i), (end(step), i + 1)] {
      from = points.partition_point(((_, along)) => along < share * (F64(shares) - 0.5) - 0.5)
      to = points.partition_point(((_, along)) => along <= share * (F64(shares) + 0.5) + 0.5)
      expect points[from..to].any(((point, _)) => (point - at).length() < 1.0)
      expect 36.0 <= at.x <= 784.0 and 36.0 <= at.y <= 584.0
    }
  }
}

test "a ring or a frame is inside the bed and evenly shared, wherever the sliders are" (
  is_ring: Bool,
  placing: Placing,
) {
  expect_even_steps(if is_ring { ring() } else { frame() }, placing)
}

// A letter that's repeated makes the longest wires, and the smallest size the shortest bends.
test "every letter fits the bed and the hose, however often it's repeated" {
  set_time_limit(2m)
  letter = each(alphabet.bytes)
  for count in 1..=8 {
    figure = spelled(word_of("{Char(letter)}".repeat(count)))
    for percent in [0, 100] {
      expect_even_steps(figure, Placing { size: percent, across: percent, down: percent })
    }
  }
}

test "any word is inside the bed and evenly shared, wherever the sliders are" (
  picks: Picks,
  placing: Placing,
) {
  expect_even_steps(spelled(word_from(picks)), placing)
}

test "a short bend may be one long step, and the turns are still even" {
  expect_even_steps(spelled("3WO"), Placing { size: 5, across: 0, down: 0 })
}

test "the widest word that's short of wire still fits once it's enlarged" {
  expect_even_steps(spelled(each("I      I", "L      L")), Placing { size: 0, across: 100 })
}
