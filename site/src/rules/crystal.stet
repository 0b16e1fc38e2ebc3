// A late frost's twigs may be too few to notice, or lie behind the faces. So it also puts out a
// crystal of ice, where nothing hides it.
import ./elbow_room { find_room, has_room }
import ./family { family_size }
import ./growth { grow }
import ./plant { Plant }
import ./point { Point }
import ./stroke { Stroke }
import ./support { Support }
import ./turns { has_late_frost, late_frost_is_in_the_last_turn, turns_of }

// This fits in the room that the smallest face gets.
pub const crystal_radius = 15.0

// It's joined to the stem at `root`.
pub data Crystal { root: Point, at: Point }

// A stroke that's under way has no late frost until all six have come up.
pub fn crystal_for(plants: [Plant]) -> Crystal? {
  claim if result is some(it) { has_room(it.at, plants, plants[family_size - 1].scale) }

  last = try plants.get(family_size - 1)
  tip = try last.stem.last()
  if last.condition == :frozen or not tip.is_frozen() { return none }

  at = find_room(tip.at, plants, last.scale, leftmost: end_of_last_gap(plants, last.support))
    else find_room(tip.at, plants, last.scale)
    else panic("six faces can't fill the bed")
  Crystal { root: tip.at, at }
}

// Where a word's last letter begins, so that the crystal can keep out of the gaps between letters.
// Foliage is trimmed to under half of a gap.
fn end_of_last_gap(plants: [Plant], support: Support) -> F64 {
  :word(trim_to) = support else return 0.0
  xs = plants.flat_map(plant => plant.stem.map(node => node.at.x)).sorted()
  for i in reverse 1..xs.size {
    if xs[i] - xs[i - 1] > 2.0 * F64(trim_to) { return xs[i] }
  }

  0.0
}

// There's a crystal exactly when there's a late frost to report. It's as far from the frame, and
// from every face, as another face would be.
pub proof fn late_frost_is_in_the_open(stroke: Stroke) {
  claim if grow(stroke) returns plants and crystal_for(plants) returns found {
    (found is not none) == has_late_frost(turns_of(stroke))
      and if found is some(it) { has_room(it.at, plants, stroke.spacing.plant_scale) }
  }

  late_frost_is_in_the_last_turn(stroke)
}
