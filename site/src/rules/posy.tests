import ./family { usual_queue }
import ./growth { grow }

test "a tap makes a posy of six green sprigs" {
  plants = grow(Stroke.begin(usual_queue, :border, 400.0, 300.0))
  expect plants.map(plant => plant.relative) == usual_queue
  expect plants.all(plant => plant.condition == :modest and plant.chill == 0.0)
  expect plants.all(plant => (plant.face - Point(400.0, 300.0)).length() < 70.0)
}
