// Why the turns that are over stay as they were: each has the same steps, and is left the same
// water.
part of watering

proof fn first_turns_agree(later: Stroke, earlier: Stroke, count: Size) {
  require carries_on(later, earlier) and count <= current_place(earlier)

  spec now = turns_of(later)
  spec before = turns_of(earlier)
  claim pints_used(now[..count]) == pints_used(before[..count])
    and now[count].from == before[count].from
  claim every i in 0..count { now[i].pints == before[i].pints }

  if count > 0 {
    first_turns_agree(later, earlier, count - 1)
    spec turn = before[count - 1]
    prove turn.to < earlier.steps.size and now[count - 1].to == turn.to
    prove later.steps[turn.from..turn.to] == earlier.steps[turn.from..turn.to]
    prove now[count - 1].pints == turn.pints
  }
}
