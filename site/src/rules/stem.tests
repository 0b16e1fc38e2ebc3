import ./growth { grow }
import ./samples { border_with_pauses }

test "a stem is most vigorous where the shower lingered, and turns blue as the tank runs low" {
  [rose, vine, ..] = grow(border_with_pauses([224, 0])) else panic("there are six")
  expect rose.stem.max_by(node => node.vigor)?.at == Point(90.0, 300.0)
  expect rose.stem[0].vigor == 0.0 and rose.stem[20].vigor == 0.0
  expect (rose.chill, rose.stem[10].chill, rose.stem[11].chill, vine.chill) == (0.0, 0.0, 0.5, 0.5)
}
