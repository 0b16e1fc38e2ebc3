import ./family { usual_queue }
import ./figures { Placing, put_up, ring }
import ./samples { Doodle, border_with_pauses, close_calls, line_through, steady_zigzag, watered }
import ./stroke { Spacing }

test "lingering makes a huge bloom just there, and frozen twigs of everyone behind" {
  var stroke = border_with_pauses([0])
  stroke.move_to(168.0, 300.0)
  stroke.run_water(240)
  stroke.move_to(790.0, 300.0)
  [rose, vine, ..] = grow(stroke) else panic("there are six")
  expect vine.face == Point(168.0, 300.0) and vine.condition == :steaming
  expect vine.bloom_radius() > 3.0 * rose.bloom_radius()
  expect rose.face == Point(90.0, 300.0) and rose.stem.all(node => node.chill == 0.0)
  expect vine.stem.find_where(node => node.is_frozen()) == 3
  for plant in grow(stroke)[2..] {
    expect plant.condition == :frozen and plant.stem.all(node => node.is_frozen())
  }
}

// The prover can't follow `pow`, so this tries every amount that the second bather can be left.
test "each pint that's used by one bather makes their bloom larger, and the next one's smaller" {
  spacing = each(Spacing.all)
  next_turn = 30.0 + 6.0 * F64(spacing.steps_per_turn)
  sowings = List.filled_by(
    237,
    pause => grow(line_through([(30.0, 300.0, pause), (next_turn, 300.0, 240)], spacing: spacing)),
  )
  for i in 1..sowings.size {
    expect sowings[i][0].bloom_radius() > sowings[i - 1][0].bloom_radius()
    expect sowings[i][1].bloom_radius() < sowings[i - 1][1].bloom_radius()
  }

  expect sowings[236][0].vigor == 1.0 and sowings[236][1].vigor == 0.0
}

test "a stem is most vigorous where the shower lingered, and turns blue as the tank runs low" {
  [rose, vine, ..] = grow(border_with_pauses([224, 0])) else panic("there are six")
  expect rose.stem.max_by(node => node.vigor)?.at == Point(90.0, 300.0)
  expect rose.stem[0].vigor == 0.0 and rose.stem[20].vigor == 0.0
  expect (rose.chill, rose.stem[10].chill, rose.stem[11].chill, vine.chill) == (0.0, 0.0, 0.5, 0.5)
}

test "a tap makes a posy of six green sprigs" {
  plants = grow(Stroke.begin(usual_queue, :border, 400.0, 300.0))
  expect plants.map(plant => plant.relative) == usual_queue
  expect plants.all(plant => plant.condition == :modest and plant.chill == 0.0)
  expect plants.all(plant => (plant.face - Point(400.0, 300.0)).length() < 70.0)
}

test "however cramped the line, everyone has a stem and a face that can be seen" (
  spacing: Spacing,
  is_far_corner: Bool,
  moves: List<(i8, i8, u8)>,
) {
  corner = if is_far_corner { Point(820.0, 620.0) } else { Point {} }
  var stroke = Stroke.begin(usual_queue, spacing, corner.x, corner.y)
  for (x, y, pause) in moves {
    stroke.move_to(corner.x + F64(x), corner.y + F64(y))
    stroke.run_water(pause)
  }

  plants = grow(stroke)
  head_radius = 20.0 * spacing.plant_scale
  expect plants.map(plant => plant.relative) == usual_queue
  for i, plant in plants {
    expect not plant.stem.is_empty()
    expect head_radius < plant.face.x < 820.0 - head_radius
    expect head_radius < plant.face.y < 620.0 - head_radius
    expect plants[..i].all(other => (other.face - plant.face).length() > 2.0 * head_radius)
  }
}

test "a steady doodle has its cabbage among the leaves, and not among the icicles" {
  cabbage = grow(steady_zigzag())[5]
  leafy = cabbage.stem.filter(node => not node.is_frozen()).map(node => node.at)
  expect (leafy[0] - Point(670.0, 90.0)).length() < 15.0
  expect (leafy[leafy.size - 1] - Point(250.0, 250.0)).length() < 15.0
  expect leafy.has(cabbage.face)
}

test "a long cold line doesn't drag the bloom from where the shower lingered" {
  stroke = line_through([
    (30.0, 300.0, 0), (690.0, 300.0, 250), (790.0, 300.0, 0), (790.0, 560.0, 0), (30.0, 560.0, 0),
  ])
  expect grow(stroke)[5].face == Point(690.0, 300.0)
}

test "a bloom stays by the last of the hot water in the middle of the queue too" {
  stroke =
    line_through([(30.0, 300.0, 230), (240.0, 300.0, 50), (790.0, 300.0, 0)], spacing: :wreath)
  expect turns_of(stroke)[1].pints == 6
  expect grow(stroke)[1].face == Point(240.0, 300.0)

  // Mother had none, and is in the middle of her twigs.
  expect grow(stroke)[2].face == Point(552.0, 300.0)
}

test "someone whose rinse empties the tank blooms at the start of their turn" {
  pints = each(1..=4)
  stroke = line_through([(30.0, 300.0, 220 - pints), (790.0, 300.0, 0)])
  expect turns_of(stroke)[5].pints == pints
  cabbage = grow(stroke)[5]
  expect cabbage.face == Point(660.0, 300.0)
  expect cabbage.stem.find_where(node => node.is_frozen()) == 1
}

// The step on which the last hot water fell, by running the shower along the whole line.
fn last_hot_step(stroke: Stroke) -> Int {
  var run = 0
  for i, step in stroke.steps {
    if i % stroke.spacing.steps_per_turn == 0 and i / stroke.spacing.steps_per_turn < 6 { run += 4 }
    run += step.water
    if run >= 240 { return i }
  }

  stroke.steps.size - 1
}

fn expect_growth_where_it_was_hot(stroke: Stroke) {
  last_hot = last_hot_step(stroke)
  plants = grow(stroke)
  cut_short = grow(Stroke { ..stroke, steps: stroke.steps[..last_hot + 1] })
  for place, turn in turns_of(stroke) {
    plant = plants[place]
    for step in turn.from..turn.to {
      expect plant.stem[step - turn.from].is_frozen() == (step > last_hot)
    }

    if turn.pints == 0 { continue }
    expect plant.stem.any(node => node.at == plant.neck and not node.is_frozen())

    // It's on the same step however far the line goes on. Only a line's tip is smoothed
    // differently.
    expect (plant.neck - cut_short[place].neck).length() < stride / 2.0
  }
}

test "leaves and blooms grow where the hot water fell, and going on only adds twigs" (
  doodle: Doodle,
) {
  expect_growth_where_it_was_hot(doodle.stroke())
}

test "leaves and blooms grow where the last few pints fell" {
  for stroke in close_calls(each(Spacing.all)) { expect_growth_where_it_was_hot(stroke) }
}

test "a tapped ring has its faces evenly round it, at any size and spacing" {
  (size, radius) = each((0, 60.0), (100, 274.0))
  plants = grow(watered(put_up(ring(), Placing { size }), [], spacing: each(Spacing.all)))
  for place, plant in plants {
    middle_of_turn = Point(410.0, 310.0) + Point.polar(tau * (F64(place) - 1.0) / 6.0, radius)
    expect plant.relative == usual_queue[place] and (plant.face - middle_of_turn).length() < 4.0
  }
}
