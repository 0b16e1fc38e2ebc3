// What comes up in cold water. There isn't a curve in any of it.
import math { pi }
import ../rules/crystal { Crystal, crystal_radius }
import ../rules/plant { Joint, Plant }
import ../rules/point { Point }
import ./brush { Brush, path_of, path_through, scatter, side }
import ./ink { Pen }
import ./leaves { draw_leaf }

const bark = 0x707070
const ice = 0xf4f4f4

const joints_in_tip = 4

pub fn draw_twigs(pen: Pen, plant: Plant) { draw_joints(pen, plant, plant.joints(), 0) }

pub fn draw_frozen_tip(pen: Pen, plant: Plant) {
  joints = plant.joints()
  draw_joints(pen, plant, joints, max(joints.size - joints_in_tip, 0))
}

// A star of ice, on a spur from the tip of the stem.
pub fn draw_crystal(pen: Pen, crystal: Crystal, scale: F64) {
  brush = Brush.dip(pen, 1.0)
  brush.tube(path_through([crystal.root, crystal.at]), bark, 3.4 * scale)
  brush.part(crystal.at, (crystal.at - crystal.root).angle(), crystal_radius, () => {
    brush.whorl(6, 100.0, () => {
      brush.shape("M0 0L55-31L100 0L55 31Z", ice)
      brush.wash("M0 0L100 0L55 31Z", bark)
    })
  })
}

fn draw_joints(pen: Pen, plant: Plant, joints: [Joint], from: Size) {
  if joints.is_empty() { return }
  brush = Brush.dip(pen, 1.0)
  for i in from..joints.size {
    joint = joints[i].node
    size = plant.trimmed((22.0 + 14.0 * scatter(i)) * plant.scale)
    brush.part(
      joint.at,
      pi / 2.0,
      size * scatter(i + 50),
      () => brush.shape("M0-14L100 0L0 14Z", ice),
    )
    brush.part(joint.at, joint.heading + side(i) * pi / 3.0, size, () => draw_twig(brush))
  }

  branch = path_of(plant.runs_along(joints[from..].flat_map(joint => joint.branch)))
  brush.tube(branch, bark, 3.4 * plant.scale)
  brush.line(branch, ice, 0.9 * plant.scale)
}

fn draw_twig(brush: Brush) { brush.tube("M0 0H100M42 0l18-30M62 0l16 26", bark, 6.0) }

// In place of a bloom, the face gets six spokes like a snowflake's. Each keeps one pinched leaf.
pub fn draw_frozen_bloom(pen: Pen, plant: Plant) {
  brush = Brush.dip(pen, 1.0)
  brush.tube(path_of(plant.stalk()), bark, 3.4 * plant.scale)
  for spoke in 0..6 {
    brush.part(plant.face, (F64(spoke) + 0.5) * pi / 3.0, plant.bloom_radius(), () => {
      brush.tube("M0 0H110M72 0l20-24M72 0l20 24", bark, 6.0)
      brush.part(Point(98.0, 0.0), 0.0, 46.0, () => draw_leaf(brush, plant.relative))
    })
  }
}
