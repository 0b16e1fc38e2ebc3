import ./advice { advice_for }
import ./family { Relative, usual_queue }
import ./figures { Placing, frame, put_up, ring }
import ./samples { packet_of, queue_from, watered }

// It has a step for every 6 of its length, and there are 72 to a turn.
fn pressed_on_frame() -> Watering {
  var watering = Watering(put_up(frame(), Placing { size: 100 }), usual_queue, :border)
  watering.press(Point(400.0, 300.0))
  watering
}

fn pints_of(stroke: Stroke) -> List<Int> { turns_of(stroke).map(turn => Int(turn.pints)) }

test "the shower goes as far as the hand, to and fro or out of the bed" {
  var watering = pressed_on_frame()
  for (x, y) in [(300.0, 300.0), (400.0, 300.0), (400.0, -50.0), (430.0, -10.0), (430.0, -1.0)] {
    watering.move_hand(Point(x, y))
  }

  expect watering.stroke.steps.size == 1 + 101  // The hand has gone 609.
}

test "a trembling hand lingers, and a slow one gets there" {
  var watering = pressed_on_frame()
  for i in 0..100 {
    watering.move_hand(Point(400.0 + 2.0 * F64(i % 3), 300.0 - F64(i % 2)))
  }

  expect watering.stroke.steps.size == 1
  for x in 400..=463 { watering.move_hand(Point(F64(x), 300.0)) }
  expect watering.stroke.steps.size == 1 + 10
}

test "a tap gives all six a rinse, at any size and spacing" {
  stroke = watered(put_up(ring(), Placing { size: each(0, 100) }), [], spacing: each(Spacing.all))
  expect pints_of(stroke) == [4; 6]
  expect advice_for(packet_of([stroke])).headline == "A fair crop. Nobody is satisfied."
}

test "those still waiting at Finish get a rinse only if it's there to be had" {
  expect pints_of(watered(put_up(ring(), Placing {}), [226])) == [230, 4, 4, 2, 0, 0]
}

fn bathers_of(stroke: Stroke) -> List<Relative> { turns_of(stroke).map(turn => turn.bather) }

test "a new queue can't displace the bather, or give anyone a second turn" {
  var watering = pressed_on_frame()
  watering.go_forward(1.5 * 432.0)
  watering.reorder([:uncle, :baby, :teenager, :father, :mother, :grandmother])
  expect bathers_of(watering.finished())
    == [:grandmother, :teenager, :uncle, :baby, :father, :mother]
}

test "someone can be passed over until the very step on which they go in" {
  (distance, second) = each((431.0, Relative.uncle), (433.0, Relative.teenager))
  var watering = pressed_on_frame()
  watering.go_forward(distance)
  watering.reorder([:grandmother, :uncle, :teenager, :mother, :father, :baby])
  expect bathers_of(watering.finished())[1] == second
}

test "reordering and changing back leaves the stroke as it was, in any turn" {
  var watering = pressed_on_frame()
  watering.go_forward(432.0 * (F64(each(0..6)) + 0.5))
  before = copy watering
  watering.reorder(usual_queue.reversed())
  watering.reorder(usual_queue)
  expect watering == before
}

type Act = press(x: i16) | lift | move(x: i16) | run(pints: u8) | drag(from: u8, to: u8)

// Whoever is highest in the queue, and hasn't been in.
fn next_in(queue: Queue, bathers: [Relative]) -> Relative {
  queue.first_where(relative => not bathers.has(relative)) else panic("all six have been in")
}

test "any watering matches a shower that's run a pint at a time" (
  sent_to_back: u8,
  acts: List<Act>,
) {
  var queue = queue_from(sent_to_back), bathers: List<Relative> = [queue[0]]
  var watering = Watering(put_up(frame(), Placing { size: 100 }), queue, :lettering)
  var hand: Int? = none, gone = 0, rinsed = 1, had = [4, 0, 0, 0, 0, 0]
  for act in acts {
    match act {
      :press(x) => {
        watering.press(Point(7.0 * F64(x / 64), 0.0))
        hand = 7 * Int(x / 64)
      }
      :lift => {
        watering.lift()
        hand = none
      }
      :move(x) => {
        watering.move_hand(Point(7.0 * F64(x / 64), 0.0))
        gone += (7 * Int(x / 64) - (hand else continue)).abs()
        hand = 7 * Int(x / 64)
      }
      :run(pints) => {
        watering.run_water(pints / 2)
        if hand is not none { had[rinsed - 1] += min(Int(pints / 2), 240 - had.sum()) }
      }
      :drag(from, to) => {
        var rows: List<Relative> = queue
        dragged = rows.remove(from % 6)
        rows.insert(to % 6, dragged)
        queue = rows
        watering.reorder(queue)
      }
    }

    while rinsed < 6 and gone >= 432 * rinsed {
      had[rinsed] = min(4, 240 - had.sum())
      bathers.push(next_in(queue, bathers))
      rinsed += 1
    }

    expect current_place(watering.stroke) == rinsed - 1
    expect bathers_of(watering.stroke)[..rinsed] == bathers
    expect pints_of(watering.stroke)[..rinsed] == had[..rinsed]
    expect watering.is_at_end() == (gone >= 6 * 431)
  }

  for waiting in rinsed..6 {
    had[waiting] = min(4, 240 - had.sum())
    bathers.push(next_in(queue, bathers))
  }

  expect turns_of(watering.finished()).map(turn => (turn.bather, Int(turn.from), Int(turn.pints)))
    == List.filled_by(6, i => (bathers[i], 72 * i, had[i]))
}
