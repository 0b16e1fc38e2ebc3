// The stem that follows the line, for as far as the water was warm.
import ../rules/plant { Plant }
import ../rules/stem { Node }
import ./brush { Brush, path_through, scatter, side }
import ./ink { Pen }
import ./leaves { draw_leaf }

pub const stem_green = 0x5f8a3a

pub fn draw_stem(pen: Pen, plant: Plant) {
  living = plant.stem.filter(node => not node.is_frozen())
  if living.is_empty() { return }
  for i in 0..living.size by 2 {
    node = living[i]
    brush = Brush.dip(pen, node.chill)
    angle = node.heading + side(i / 2) * (0.8 + 0.5 * scatter(i))
    size = plant.trimmed((24.0 + 7.0 * scatter(i + 1) + 70.0 * node.vigor) * plant.scale)
    brush.part(node.at, angle, size, () => draw_leaf(brush, plant.relative))
  }

  path = path_along(living) + stalk_of(plant)
  Brush.dip(pen, plant.chill).tube(path, stem_green, (2.6 + 4.0 * plant.vigor) * plant.scale)
}

pub fn path_along(nodes: [Node]) -> Text {
  if nodes.all(node => node.wire_to is none) { return path_through(nodes.map(node => node.at)) }
  nodes.filter_map(node => node.wire_to.map(to => path_through([node.at, to]))).join("")
}

// A face that's crowded off a wire gets no stalk, which might cross a gap.
pub fn stalk_of(plant: Plant) -> Text {
  if plant.trellis is none { path_through([plant.neck, plant.face]) } else { "" }
}
