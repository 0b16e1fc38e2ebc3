// The stem that follows the line, for as far as the water was warm.
import ../rules/plant { Plant }
import ./brush { Brush, path_of, scatter, side }
import ./ink { Pen }
import ./leaves { draw_leaf }

pub const stem_green = 0x5f8a3a

pub fn draw_stem(pen: Pen, plant: Plant) {
  living = plant.stem.filter(node => not node.is_frozen())
  if living.is_empty() { return }
  for i in 0..living.size by 2 {
    node = living[i]
    brush = Brush.dip(pen, node.chill)
    angle = node.heading + side(i / 2) * (0.8 + 0.5 * scatter(i))
    size = plant.trimmed((24.0 + 7.0 * scatter(i + 1) + 70.0 * node.vigor) * plant.scale)
    brush.part(node.at, angle, size, () => draw_leaf(brush, plant.relative))
  }

  path = path_of(plant.runs_along(living) + plant.stalk())
  Brush.dip(pen, plant.chill).tube(path, stem_green, (2.6 + 4.0 * plant.vigor) * plant.scale)
}
