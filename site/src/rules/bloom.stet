// The step of a turn on which its one bloom grows.
import ./tank { Pints }
import ./turns { Turn }

// Someone who had no hot water has no bloom, and their face goes in the middle of their twigs.
pub fn bloom_step(turn: Turn, warmth: [Pints]) -> Int {
  // A bloom grows where its hot water fell.
  claim if turn.from < turn.cold_from { turn.from <= result < turn.cold_from }

  warm_steps = turn.cold_from - turn.from
  turn.from + center_of(if warm_steps > 0 { warmth[..warm_steps] } else { warmth })
}

// The middle of a stretch, pulled strongly toward wherever the shower lingered.
fn center_of(warmth: [Pints]) -> Int {
  claim warmth.is_empty() or 0 <= result < warmth.size

  var moment = 0, weight = 0
  for i, pints in warmth {
    invariant weight >= i and 0 <= moment <= (warmth.size - 1) * weight

    pull = 4 + pints * pints
    moment += i * pull
    weight += pull
  }

  if weight == 0 { 0 } else { (moment + weight / 2) / weight }
}
