// One moment of a stroke: who's had their turn, who's under the water, and who's waiting.
import ./family { Relative }
import ./growth { grow }
import ./plant { Plant }
import ./point { Point }
import ./stroke { Stroke }
import ./tank { full_tank }
import ./turns { Turn, current_place, pints_used, turns_of }

// The last of the `turns` and `plants` is the bather's. The water is falling on `target`.
pub data Scene { turns: List<Turn>, plants: List<Plant>, waiting: List<Relative>, target: Point }

// The moment when the relative at this place in the queue is under the water.
pub fn scene_at(stroke: Stroke, place: Size) -> Scene {
  // Everyone has either come up or is still waiting, in the queue's order.
  claim result.plants.map(plant => plant.relative) + result.waiting == stroke.queue
  claim result.plants.size == place + 1 and result.turns == turns_of(stroke)[..place + 1]

  plants = grow(stroke)
  Scene {
    turns: turns_of(stroke)[..place + 1],
    plants: plants[..place + 1],
    waiting: stroke.queue[place + 1..],
    target: if place > current_place(stroke) {
      plants[place].face
    } else {
      stroke.last_step().point()
    },
  }
}

pub fn Scene.bather(self) -> read Plant { @plants[@plants.size - 1] }

pub fn Scene.hot_left(self) -> Int { full_tank - pints_used(@turns) }
