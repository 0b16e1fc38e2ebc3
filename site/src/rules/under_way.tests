import ./family { usual_queue }
import ./figures { Placing, frame, put_up }
import ./samples { line_through }

test "a freehand stroke goes only by the hand's moves and the water" {
  var under_way = UnderWay.freehand(line_through([(30.0, 300.0, 0)]))
  under_way.press(Point(400.0, 100.0))
  under_way.go_forward(100.0)
  under_way.move_hand(Point(90.0, 300.0))
  under_way.reorder(usual_queue.reversed())
  under_way.run_water(7)
  expect under_way.finished() == line_through([(30.0, 300.0, 0), (90.0, 300.0, 7)])
  expect under_way.so_far() == under_way.finished() and not under_way.is_at_end_of_wire()
}

test "one on a trellis waits while it's lifted, and is finished along the rest of the wire" {
  wire = put_up(frame(), Placing { size: 100 })
  var under_way = UnderWay.on_trellis(Watering(wire, usual_queue, :border))
  under_way.press(Point(400.0, 100.0))
  under_way.move_hand(Point(400.0, 160.0))
  under_way.run_water(7)
  under_way.lift()
  under_way.run_water(7)
  expect under_way.so_far().steps.map(step => Int(step.water)) == List.filled(10, 0) + [7]
  expect under_way.finished().steps.size == wire.steps.size and not under_way.is_at_end_of_wire()
}
