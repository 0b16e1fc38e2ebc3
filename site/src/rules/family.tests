test "a queue may be in any order" { expect Queue.of(usual_queue.reversed()) is not none }

test "a queue can't leave anyone out, or let anyone in twice" {
  expect Queue.of([:grandmother, :teenager, :mother, :father, :baby]) is none
  expect Queue.of([:grandmother, :teenager, :mother, :father, :baby, :teenager]) is none
  expect Queue.of(usual_queue + [Relative.teenager]) is none
}
