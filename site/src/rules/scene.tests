import ./samples { border_with_pauses }

test "those who are waiting have had no water yet" {
  scene = scene_at(border_with_pauses([10, 20]), 1)
  expect scene.bather().relative == :teenager and scene.target == Point(216.0, 300.0)
  expect scene.waiting == [:mother, :father, :baby, :uncle]
  expect scene.hot_left() == 202
}
