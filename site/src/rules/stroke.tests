import ./family { usual_queue }

test "a line is walked in even strides" {
  var stroke = Stroke.begin(usual_queue, :border, 100.0, 50.0)
  stroke.move_to(120.0, 50.0)
  expect stroke.steps.map(step => (step.x, step.y)) == [(100, 50), (106, 50), (112, 50), (118, 50)]
}

test "a trembling hand still lingers in one place" {
  var stroke = Stroke.begin(usual_queue, :border, 100.0, 50.0)
  for wobble in [2.0, -3.0, 1.0] {
    stroke.move_to(100.0 + wobble, 50.0 - wobble)
    stroke.run_water(10)
  }

  expect stroke.steps == [Step { x: 100, y: 50, water: 30 }]
}

test "a line that strays stays in the bed" {
  var stroke = Stroke.begin(usual_queue, :border, -40.0, 608.0)
  stroke.move_to(-40.0, 9000.0)
  expect stroke.steps.map(step => (step.x, step.y)) == [(0, 608), (0, 614), (0, 620)]
}

test "a scribble stops at the end of the hose" {
  var stroke = Stroke.begin(usual_queue, :border, 0.0, 0.0)
  for lap in 1..20 { stroke.move_to(F64(lap % 2 * bed_width), 0.0) }
  expect stroke.steps.size == 1000 and stroke.is_out_of_hose()
}

test "no two steps are far apart, wherever the pointer goes" (points: List<(F64, F64)>) {
  var stroke = Stroke.begin(usual_queue, :wreath, 400.0, 300.0)
  for (x, y) in points { stroke.move_to(x, y) }
  for i in 1..stroke.steps.size {
    (from, to) = (stroke.steps[i - 1], stroke.steps[i])
    expect 5.0 < F64(to.x - from.x).hypot(F64(to.y - from.y)) < 7.0
  }
}
