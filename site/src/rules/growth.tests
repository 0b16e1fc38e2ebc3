import math { tau }
import ./family { usual_queue }
import ./figures { Placing, put_up, ring }
import ./samples { Doodle, border_with_pauses, close_calls, line_through, watered }
import ./stroke { Spacing, stride }

test "lingering makes a huge bloom just there, and frozen twigs of everyone behind" {
  var stroke = border_with_pauses([0])
  stroke.move_to(168.0, 300.0)
  stroke.run_water(240)
  stroke.move_to(790.0, 300.0)
  [rose, vine, ..] = grow(stroke) else panic("there are six")
  expect vine.face == Point(168.0, 300.0) and vine.condition == :steaming
  expect vine.bloom_radius() > 3.0 * rose.bloom_radius()
  expect rose.face == Point(90.0, 300.0) and rose.stem.all(node => node.chill == 0.0)
  expect vine.stem.find_where(node => node.is_frozen()) == 3
  for plant in grow(stroke)[2..] {
    expect plant.condition == :frozen and plant.stem.all(node => node.is_frozen())
  }
}

// The step on which the last hot water fell, by running the shower along the whole line.
fn last_hot_step(stroke: Stroke) -> Int {
  var run = 0
  for i, step in stroke.steps {
    if i % stroke.spacing.steps_per_turn == 0 and i / stroke.spacing.steps_per_turn < 6 { run += 4 }
    run += step.water
    if run >= 240 { return i }
  }

  stroke.steps.size - 1
}

fn expect_growth_where_it_was_hot(stroke: Stroke) {
  last_hot = last_hot_step(stroke)
  plants = grow(stroke)
  cut_short = grow(Stroke { ..stroke, steps: stroke.steps[..last_hot + 1] })
  for place, turn in turns_of(stroke) {
    plant = plants[place]
    for step in turn.from..turn.to {
      expect plant.stem[step - turn.from].is_frozen() == (step > last_hot)
    }

    if turn.pints == 0 { continue }
    expect plant.stem.any(node => node.at == plant.neck and not node.is_frozen())

    // It's on the same step however far the line goes on. Only a line's tip is smoothed
    // differently.
    expect (plant.neck - cut_short[place].neck).length() < stride / 2.0
  }
}

test "leaves and blooms grow where the hot water fell, and going on only adds twigs" (
  doodle: Doodle,
) {
  expect_growth_where_it_was_hot(doodle.stroke())
}

test "leaves and blooms grow where the last few pints fell" {
  for stroke in close_calls(each(Spacing.all)) { expect_growth_where_it_was_hot(stroke) }
}

test "a tapped ring has its faces evenly round it, at any size and spacing" {
  (size, radius) = each((0, 60.0), (100, 274.0))
  plants = grow(watered(put_up(ring(), Placing { size }), [], spacing: each(Spacing.all)))
  for place, plant in plants {
    middle_of_turn = Point(410.0, 310.0) + Point.polar(tau * (F64(place) - 1.0) / 6.0, radius)
    expect plant.relative == usual_queue[place] and (plant.face - middle_of_turn).length() < 4.0
  }
}
