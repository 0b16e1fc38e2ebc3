// If a line ends while some are still waiting, the shower goes on to each of them by itself. That's
// only for show. The whole stroke is in the packet already, so cutting this short skips nobody.
import ./rules/family { family_size }
import ./rules/stroke { Stroke }
import ./rules/turns { current_place }

// Whoever is at this place in the stroke's queue is under the water.
pub data Rinse { stroke: Stroke, place: Size }

pub var current: Rinse? = none

pub action rinse_the_rest(stroke: Stroke) {
  restart if running

  for place in current_place(stroke) + 1..family_size {
    @current = Rinse { stroke, place }
    await sleep(170ms)
  }

  @current = none
}

pub fn cut_short() {
  rinse_the_rest.stop()
  @current = none
}
