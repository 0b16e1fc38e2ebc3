// Draws the plants of one stroke in layers, so that nobody's leaves hide anybody's face.
import math { pi }
import ../rules/growth { Plant }
import ./blooms { draw_bloom }
import ./brush { Brush }
import ./faces { draw_face }
import ./foliage { draw_stem }
import ./frost { draw_frozen_bloom, draw_twigs }
import ./ink { Pen }
import ./shoots { draw_shoots }
import ./steam { draw_steam }

pub fn draw_plants(pen: Pen, plants: [Plant]) {
  for plant in plants { draw_shoots(pen, plant) }

  // The largest go at the back, where they can't smother the rest.
  for plant in plants.sorted_by(plant => -plant.vigor) {
    draw_stem(pen, plant)
    draw_twigs(pen, plant)
    if plant.condition == :frozen {
      draw_frozen_bloom(pen, plant)
    } else {
      draw_living_bloom(pen, plant)
    }
  }

  for plant in plants {
    if plant.condition == :steaming { draw_steam(pen, plant) }
  }

  for plant in plants { draw_face(pen, plant.relative, plant.face, plant.scale) }
}

fn draw_living_bloom(pen: Pen, plant: Plant) {
  brush = Brush.dip(pen, plant.chill)
  brush.part(plant.face, -pi / 2.0, plant.bloom_radius(), () => draw_bloom(brush, plant.relative))
}
