// Why the turns that are over stay as they were: each has the same steps, and is left the same
// water. And why a new queue changes only who has the turns to come.
part of watering

proof fn first_turns_agree(later: Stroke, earlier: Stroke, count: Size) {
  require carries_on(later, earlier) and count <= current_place(earlier)

  spec now = turns_of(later)
  spec before = turns_of(earlier)
  claim pints_used(now[..count]) == pints_used(before[..count])
    and now[count].from == before[count].from
  claim every i in 0..count { now[i].pints == before[i].pints }

  if count > 0 {
    first_turns_agree(later, earlier, count - 1)
    spec turn = before[count - 1]
    prove turn.to < earlier.steps.size and now[count - 1].to == turn.to
    prove later.steps[turn.from..turn.to] == earlier.steps[turn.from..turn.to]
    prove now[count - 1].pints == turn.pints
  }
}

proof fn only_bathers_change(later: Stroke, earlier: Stroke, count: Size) {
  require identical(later, Stroke { ..earlier, queue: later.queue }) and count <= family_size

  spec now = turns_of(later)
  spec before = turns_of(earlier)
  claim pints_used(now[..count]) == pints_used(before[..count])
  claim every i in 0..count { now[i] == Turn { ..before[i], bather: later.queue[i] } }

  if count > 0 {
    only_bathers_change(later, earlier, count - 1)
    spec turn = now[count - 1]
    spec was = before[count - 1]
    prove turn.from == was.from and turn.to == was.to
    prove turn.pints == was.pints
    prove every step in turn.from..turn.to { (step < turn.cold_from) == (step < was.cold_from) }
    prove turn.cold_from == was.cold_from
  }
}

// Six relatives fill the six places, so wherever a queue is cut, nobody is on both sides.
proof fn is_on_one_side(queue: Queue, cut: Size) {
  require cut <= family_size
  claim every relative: Relative { queue[..cut].has(relative) != queue[cut..].has(relative) }

  prove every i in 0..family_size {
    every j in 0..i { queue[i] != queue[j] }
  }
}
