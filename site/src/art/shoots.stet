// The side shoots that turn a warm plant into a jungle. More of them unfurl as it gets warmer.
import ../rules/family { Relative }
import ../rules/plant { Plant }
import ../rules/point { Point }
import ./blooms { draw_flower, golden_angle }
import ./brush { Brush, path_through, scatter, side }
import ./foliage { stem_green }
import ./ink { Pen }
import ./leaves { draw_leaf }

// `curl` is the angle that a shoot turns through, most of it near the tip.
data Shoot { root: Point, heading: F64, length: F64, curl: F64, flower_size: F64 }

data Habit { reach: F64, curl: F64, leaves: Int, leaf_size: F64, flower_size: F64 }

table habit_of(relative: Relative) -> Habit {
  :grandmother => Habit { reach: 1.1, curl: 1.8, leaves: 5, leaf_size: 0.25, flower_size: 1.0 }
  :teenager    => Habit { reach: 2.1, curl: 14.0, leaves: 6, leaf_size: 0.09, flower_size: 0.8 }
  :mother      => Habit { reach: 1.0, curl: 0.7, leaves: 4, leaf_size: 0.25, flower_size: 1.1 }
  :father      => Habit { reach: 1.0, curl: 0.4, leaves: 2, leaf_size: 0.25, flower_size: 1.0 }
  :baby        => Habit { reach: 1.1, curl: 2.6, leaves: 4, leaf_size: 0.25, flower_size: 0.8 }
  :uncle       => Habit { reach: 0.8, curl: 0.5, leaves: 3, leaf_size: 0.25, flower_size: 1.1 }
}

const segments = 40

pub fn draw_shoots(pen: Pen, plant: Plant) {
  if not plant.may_spread() { return }
  shoots = shoots_round_bloom(plant) + shoots_along_stem(plant)
  brush = Brush.dip(pen, plant.chill)
  for shoot in shoots { draw_greenery(brush, plant, shoot) }
  for shoot in shoots {
    // The vine never arrives anywhere, so it flowers on the way.
    (at, heading) = course(shoot)[if plant.relative == :teenager { segments / 3 } else { segments }]
    brush.part(at, heading, shoot.flower_size, () => draw_flower(brush, plant.relative))
  }
}

fn shoots_round_bloom(plant: Plant) -> List<Shoot> {
  var shoots = List<Shoot>()
  for i in 0..11 {
    // Each waits for a little more warmth than the last, and then slides out from under the bloom.
    unfurled = min((plant.vigor - 0.2 - 0.055 * F64(i)) / 0.12, 1.0)
    if unfurled <= 0.0 { break }
    seed = plant.seed + i
    length = plant.bloom_radius() * unfurled * (1.35 + 0.55 * scatter(seed))

    // With even seeds they all curl the same way, and so stay apart.
    shoots.push(sprout(plant, plant.face, F64(seed) * golden_angle, length, 2 * seed))
  }

  shoots
}

fn shoots_along_stem(plant: Plant) -> List<Shoot> {
  var shoots = List<Shoot>()
  for i in 1..plant.stem.size by 3 {
    (node, seed) = (plant.stem[i], plant.seed + i)
    if node.is_frozen() or node.vigor < 0.06 { continue }
    length = 175.0 * node.vigor.pow(0.7) * (0.6 + 0.7 * scatter(seed)) * plant.scale
    shoots.push(sprout(plant, node.at, node.heading + side(seed) * 1.15, length, seed))
  }

  shoots
}

fn sprout(plant: Plant, root: Point, heading: F64, length: F64, seed: Int) -> Shoot {
  habit = habit_of(plant.relative)
  Shoot {
    root,
    heading,
    length: length * habit.reach,
    curl: side(seed) * habit.curl,
    flower_size: (4.0 * plant.scale + length * (0.11 + 0.07 * scatter(seed + 7)))
      * habit.flower_size,
  }
}

// The place and the heading at each joint of a shoot, from root to tip.
fn course(shoot: Shoot) -> List<(Point, F64)> {
  var joints = List<(Point, F64)>(), at = shoot.root
  for i in 0..=segments {
    along = F64(i) / F64(segments)
    heading = shoot.heading
      + shoot.curl * (along.powi(4) + 0.04 * (along * 14.0).sin())
      + 0.5 * shoot.curl.sign() * along
    joints.push((at, heading))
    at += Point.polar(heading, shoot.length * (1.5 - along) / F64(segments))
  }

  joints
}

fn draw_greenery(brush: Brush, plant: Plant, shoot: Shoot) {
  joints = course(shoot)
  brush.tube(
    path_through(joints.map(((at, _)) => at)),
    stem_green,
    (1.2 + 1.6 * plant.vigor) * plant.scale,
  )
  habit = habit_of(plant.relative)
  for leaf in 0..habit.leaves {
    (at, heading) = joints[segments * 6 / 10 - leaf * segments / 2 / habit.leaves]
    size = shoot.length * habit.leaf_size * (0.7 + 0.8 * F64(leaf) / F64(habit.leaves))
    if size > 9.0 {
      brush.part(at, heading + side(leaf) * 0.9, size, () => draw_leaf(brush, plant.relative))
    }
  }
}
