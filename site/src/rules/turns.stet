// Divides a stroke's line and its one tank among the six relatives.
import ./family { Relative, family_size }
import ./stroke { Stroke }
import ./tank { Pints, full_tank, share_out }

// Stepping under the shower takes this much, so even the quickest flick wets everyone.
pub const rinse = 4

// The bather has the steps `from..to`, and uses `pints` of the hot water that was left for them. If
// the line ended before their turn, they have no steps, and take their rinse where it stopped. The
// hot water reached the steps `from..cold_from`, and the rest come up as twigs.
pub data Turn { bather: Relative, from: Size, cold_from: Size, to: Size, pints: Pints }

// The first step of the turn at this place in the queue. The last bather has nobody waiting, and so
// has all the rest of the line.
fn first_step(stroke: Stroke, place: Size) -> Size {
  if place >= family_size { return stroke.steps.size }
  min(place * stroke.steps_per_turn(), stroke.steps.size)
}

// The water that runs during a turn, hot or cold.
fn demand(stroke: Stroke, place: Size) -> Pints {
  steps = stroke.steps[first_step(stroke, place)..first_step(stroke, place + 1)]
  min(rinse + steps.sum(step => Int(step.water)), full_tank)
}

// The step after the one on which the last of `hot` pints fell, or `to` if they last out the turn.
fn first_cold_step(stroke: Stroke, from: Size, to: Size, hot: Pints) -> Size {
  require from <= to <= stroke.steps.size
  claim from <= result <= to
  claim every step in from..to { (step < result) == (run_before(stroke, from, step) < hot) }

  if hot == 0 { return from }
  var run = rinse
  for step in from..to {
    run += stroke.steps[step].water
    if run >= hot { return step + 1 }
  }

  to
}

// The water that has run by the time the shower comes to a step, in a turn that began at `from`.
spec fn run_before(stroke: Stroke, from: Int, step: Int) -> Int {
  if step == from { 0 } else { rinse + stroke.steps[from..step].sum(it => Int(it.water)) }
}

pub fn turns_of(stroke: Stroke) -> List<Turn> {
  // Nobody skips a turn, or goes out of order.
  claim result.size == family_size
  claim every i in 0..family_size { result[i].bather == stroke.queue[i] }
  claim every relative: Relative { result.any(turn => turn.bather == relative) }

  // Every step of the line is in exactly one turn.
  claim result[0].from == 0 and result[family_size - 1].to == stroke.steps.size
  claim every turn in result { turn.from <= turn.to <= stroke.steps.size }
  claim every i in 1..family_size { result[i].from == result[i - 1].to }

  // Only the end of the line cuts a turn short, and only the last bather may outstay theirs.
  claim every turn in result[..family_size - 1] {
    turn.to == min(turn.from + stroke.steps_per_turn(), stroke.steps.size)
  }

  claim every turn in result { turn.from < turn.to or turn.from == stroke.steps.size }

  // All the water that runs in a turn is hot, unless those ahead have left too little.
  claim every i, turn in result {
    turn.pints == min(
      rinse + stroke.steps[turn.from..turn.to].sum(step => Int(step.water)),
      full_tank - pints_used(result[..i]),
    )
  }

  // No stroke gets more than one tank, and nobody freezes while there's hot water in it.
  claim pints_used(result) <= full_tank
  claim every i, turn in result { (turn.pints == 0) == (pints_used(result[..i]) == full_tank) }

  // A step is cold exactly when the tank was empty before the shower came to it.
  claim every turn in result { turn.from <= turn.cold_from <= turn.to }
  claim every i, turn in result {
    every step in turn.from..turn.to {
      (step < turn.cold_from)
        == (run_before(stroke, turn.from, step) < full_tank - pints_used(result[..i]))
    }
  }

  var turns = List<Turn>(), left: Pints = full_tank
  for place, bather in stroke.queue {
    invariant left == full_tank - pints_used(turns)

    pints = min(demand(stroke, place), left)
    (from, to) = (first_step(stroke, place), first_step(stroke, place + 1))
    cold_from = first_cold_step(stroke, from, to, left)
    turns.push(Turn { bather, from, cold_from, to, pints })
    left -= pints
  }

  turns
}

pub fn pints_used(turns: [Turn]) -> Int { turns.sum(turn => Int(turn.pints)) }

// Everyone had some hot water, and yet the line went on after the tank ran out.
pub fn has_late_frost(turns: [Turn]) -> Bool {
  turns.all(turn => turn.pints > 0) and turns.any(turn => turn.cold_from < turn.to)
}

// A cold step leaves nothing for the next bather, so only the last can have a late frost.
pub proof fn late_frost_is_in_the_last_turn(stroke: Stroke) {
  spec turns = turns_of(stroke)
  spec last = turns[family_size - 1]
  claim has_late_frost(turns) == (last.pints > 0 and last.cold_from < last.to)

  prove every i in 0..family_size - 1 {
    turns[i].cold_from == turns[i].to or turns[i + 1].pints == 0
  } by {
    spec turn = turns[i]
    if turn.cold_from < turn.to {
      prove run_before(stroke, turn.from, turn.to - 1) >= full_tank - pints_used(turns[..i])
      prove turn.pints == full_tank - pints_used(turns[..i])
    }
  }
}

// The place in the queue of whoever is under the shower at the end of the line.
pub fn current_place(stroke: Stroke) -> Size {
  // The one who's shown under the water is the one who's using it.
  claim result < family_size
  claim turns_of(stroke)[result].from < turns_of(stroke)[result].to
  claim turns_of(stroke)[result].to == stroke.steps.size

  min((stroke.steps.size - 1) / stroke.steps_per_turn(), family_size - 1)
}

// How much of a turn's hot water fell at each of its steps, after the rinse.
pub fn warmth_by_step(stroke: Stroke, turn: Turn) -> List<Pints> {
  share_out(max(turn.pints - rinse, 0), stroke.steps[turn.from..turn.to].map(step => step.water))
}

// How a plant comes up. An equal share of the tank is 40 pints.
pub type Condition = frozen | modest | flourishing | steaming

pub table condition_after(pints: Pints) -> Condition {
  0       => :frozen
  1..=34  => :modest
  35..=69 => :flourishing
  else    => :steaming
}

// A single pint keeps the frost off, and more never does a plant harm.
claim every pints: Pints { (condition_after(pints) == :frozen) == (pints == 0) }

claim every pints in 1..=full_tank {
  Int(condition_after(pints - 1)) <= Int(condition_after(pints))
}
