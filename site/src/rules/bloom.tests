import ./growth { grow }
import ./point { Point }
import ./samples { line_through, steady_zigzag }
import ./turns { turns_of }

test "a steady doodle has its cabbage among the leaves, and not among the icicles" {
  cabbage = grow(steady_zigzag())[5]
  leafy = cabbage.stem.filter(node => not node.is_frozen()).map(node => node.at)
  expect (leafy[0] - Point(670.0, 90.0)).length() < 15.0
  expect (leafy[leafy.size - 1] - Point(250.0, 250.0)).length() < 15.0
  expect leafy.has(cabbage.face)
}

test "a long cold line doesn't drag the bloom from where the shower lingered" {
  stroke = line_through([
    (30.0, 300.0, 0), (690.0, 300.0, 250), (790.0, 300.0, 0), (790.0, 560.0, 0), (30.0, 560.0, 0),
  ])
  expect grow(stroke)[5].face == Point(690.0, 300.0)
}

test "a bloom stays by the last of the hot water in the middle of the queue too" {
  stroke =
    line_through([(30.0, 300.0, 230), (240.0, 300.0, 50), (790.0, 300.0, 0)], spacing: :wreath)
  expect turns_of(stroke)[1].pints == 6
  expect grow(stroke)[1].face == Point(240.0, 300.0)

  // Mother had none, and is in the middle of her twigs.
  expect grow(stroke)[2].face == Point(552.0, 300.0)
}

test "someone whose rinse empties the tank blooms at the start of their turn" {
  pints = each(1..=4)
  stroke = line_through([(30.0, 300.0, 220 - pints), (790.0, 300.0, 0)])
  expect turns_of(stroke)[5].pints == pints
  cabbage = grow(stroke)[5]
  expect cabbage.face == Point(660.0, 300.0)
  expect cabbage.stem.find_where(node => node.is_frozen()) == 1
}
