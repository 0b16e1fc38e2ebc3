// Draws the plants of one stroke in layers, so that nobody's leaves hide anybody's face.
import ../rules/growth { Plant }
import ./brush { Brush, path_through }
import ./faces { draw_face }
import ./frost { draw_frozen_bloom, draw_twigs }
import ./ink { Pen }

pub fn draw_plants(pen: Pen, plants: [Plant]) {
  for plant in plants { draw_stem(pen, plant) }
  for plant in plants { draw_twigs(pen, plant) }
  for plant in plants {
    if plant.condition == :frozen { draw_frozen_bloom(pen, plant) }
  }

  for plant in plants { draw_face(pen, plant.relative, plant.face, plant.scale) }
}

fn draw_stem(pen: Pen, plant: Plant) {
  living = plant.stem.filter(node => not node.is_frozen()).map(node => node.at)
  if living.is_empty() { return }
  path = path_through(living) + path_through([plant.neck, plant.face])
  Brush.dip(pen, plant.chill).tube(path, 0x5f8a3a, (2.6 + 4.0 * plant.vigor) * plant.scale)
}
