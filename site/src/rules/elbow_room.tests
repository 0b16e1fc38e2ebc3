import ./family { usual_queue }
import ./growth { grow }
import ./stroke { Spacing, Stroke }

test "however cramped the line, everyone has a stem and a face that can be seen" (
  spacing: Spacing,
  is_far_corner: Bool,
  moves: List<(i8, i8, u8)>,
) {
  corner = if is_far_corner { Point(820.0, 620.0) } else { Point {} }
  var stroke = Stroke.begin(usual_queue, spacing, corner.x, corner.y)
  for (x, y, pause) in moves {
    stroke.move_to(corner.x + F64(x), corner.y + F64(y))
    stroke.run_water(pause)
  }

  plants = grow(stroke)
  head_radius = 20.0 * spacing.plant_scale
  expect plants.map(plant => plant.relative) == usual_queue
  for i, plant in plants {
    expect not plant.stem.is_empty()
    expect head_radius < plant.face.x < 820.0 - head_radius
    expect head_radius < plant.face.y < 620.0 - head_radius
    expect plants[..i].all(other => (other.face - plant.face).length() > 2.0 * head_radius)
  }
}
