import ./family { usual_queue }
import ./samples { border_with_pauses }
import ./stroke { Spacing }

fn pints_after(pauses: [Int]) -> List<Int> {
  turns_of(border_with_pauses(pauses)).map(turn => Int(turn.pints))
}

test "hurrying gives all six a modest sprig" {
  expect pints_after([0, 0, 0, 0, 0, 0]) == [4, 4, 4, 4, 4, 4]
  expect condition_after(4) == :modest
}

test condition_after {
  1  => :modest
  34 => :modest
  35 => :flourishing
  69 => :flourishing
  70 => :steaming
}

test "lingering costs those behind, and not those ahead" {
  expect pints_after([10, 10, 10, 10, 10, 10]) == [14, 14, 14, 14, 14, 14]
  expect pints_after([10, 200, 10, 10, 10, 10]) == [14, 204, 14, 8, 0, 0]
  expect pints_after([9000, 10, 10, 10, 10, 10]) == [240, 0, 0, 0, 0, 0]
}

test "those still waiting when the line ends get their turn there" {
  turns = turns_of(border_with_pauses([0, 20], queue: usual_queue.reversed()))
  expect turns.map(turn => (turn.bather, turn.from, turn.to, turn.pints)) == [
    (:uncle, 0, 21, 4),
    (:baby, 21, 32, 24),
    (:father, 32, 32, 4),
    (:mother, 32, 32, 4),
    (:teenager, 32, 32, 4),
    (:grandmother, 32, 32, 4),
  ]
}

test "the water can run cold in the middle of a turn" {
  var stroke = border_with_pauses([200, 20])
  stroke.move_to(222.0, 300.0)
  stroke.run_water(50)
  expect warmth_by_step(stroke, turns_of(stroke)[1]) == [0, 0, 0, 0, 0, 0, 0, 0, 0, 0, 20, 12]
}

test "the turns match a shower that's run a pint at a time" (
  spacing: Spacing,
  moves: List<(u8, u8)>,
) {
  var stroke = Stroke.begin(usual_queue, spacing, 0.0, 0.0)
  for (x, pause) in moves {
    stroke.move_to(F64(x), 0.0)
    stroke.run_water(pause / 4)
  }

  var received = [0; 6], hot = 240, place = -1
  for i, step in stroke.steps {
    is_next_called = i % spacing.steps_per_turn == 0 and place < 5
    if is_next_called { place += 1 }
    for _ in 0..step.water + (if is_next_called { 4 } else { 0 }) {
      if hot > 0 { received[place] += 1 }
      hot -= 1
    }
  }

  expect current_place(stroke) == place
  for waiting in place + 1..6 {
    received[waiting] = hot.clamp(0, 4)
    hot -= 4
  }

  expect turns_of(stroke).map(turn => Int(turn.pints)) == received
}
