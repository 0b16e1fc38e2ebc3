// What the plants look like on the page, freehand and on a trellis.
import test_tabs { TestColor, wait }
import ./helpers/eyes { color_in_bed, is_painted }
import ./helpers/hands { face_x, move_to, open_packet, press_at, sow_border }
import ./helpers/kept { put_in_packet }
import ./rules/figures { Placing, frame, put_up }
import ./rules/growth { grow }
import ./rules/point { Point }
import ./rules/samples { watered }
import ./rules/wire { Wire }
import ./rules/word { spelled }

with test_tabs

fn hex(color: TestColor) -> Text { "{color.r.hex(2)}{color.g.hex(2)}{color.b.hex(2)}" }

test "only the one who lingers grows huge" {
  tab = open_packet()
  sow_border(tab, 300.0, pause: 6s, place: 2)
  expect hex(color_in_bed(tab, face_x(2) + 8.0, 222.0)) == "f8cd3c"  // It's a sunflower's petal.
  expect not is_painted(tab, face_x(5), 222.0) and not is_painted(tab, 30.0, 222.0)
}

test "all six have the same face when they're frozen as when they're warm" {
  set_time_limit(2m)
  (mild, cold) = (open_packet(browser: "mild"), open_packet(browser: "cold"))
  sow_border(mild, 300.0)
  sow_border(cold, 300.0, pause: 6s)
  var faces = Set<List<Text>>()
  for place in 0..6 {
    features = [(-7.0, 300.0), (7.0, 300.0), (0.0, 288.0), (0.0, 312.0), (11.0, 306.0)]
    face = features.map(((x, y)) => hex(color_in_bed(mild, face_x(place) + x, y)))
    expect features.map(((x, y)) => hex(color_in_bed(cold, face_x(place) + x, y))) == face
    faces.add(face)
  }

  expect faces.size == 6
}

test "a long shower sends out shoots well beyond the bloom, and leaves steam over it" {
  tab = open_packet()
  sow_border(tab, 400.0, pause: 6s, place: 2)
  expect [200.0, 250.0, 300.0, 350.0, 400.0, 450.0].any(x => is_painted(tab, x, 560.0))
  steam = color_in_bed(tab, face_x(2), 256.0)
  expect min(steam.r, min(steam.g, steam.b)) > 220
}

test "each plant has its own relative's face" {
  tab = open_packet()
  sow_border(tab, 300.0, pause: 6s)
  features = [
    (-8.0, -13.5, "ecebe6"),   // Grandmother's hair
    (-9.0, -13.0, "352c3d"),   // The Teenager's fringe
    (-11.0, -22.5, "86c6bd"),  // Mother's turban
    (0.0, 20.0, "8a4f2a"),     // Father's beard
    (-5.0, -10.0, "e8ba92"),   // Baby's forehead
    (0.0, 4.0, "e08c7a"),      // Uncle's nose
  ]
  for place, (x, y, color) in features {
    expect hex(color_in_bed(tab, face_x(place) + x, 300.0 + y)) == color
  }
}

test "a bloom unfurls while the shower is held still" {
  tab = open_packet()
  press_at(tab, 400.0, 300.0)
  wait(500ms)
  expect not is_painted(tab, 400.0, 385.0, layer: "#spray")
  wait(4s)
  expect is_painted(tab, 400.0, 385.0, layer: "#spray")
}

test "a face stays by its hot water while the line goes on, afterwards, and after a reload" {
  tab = open_packet()
  press_at(tab, 30.0, 300.0)
  wait(4s)
  move_to(tab, 660.0, 300.0)
  wait(1s)
  nose = "e08c7a"
  for (x, y) in [(790.0, 300.0), (790.0, 560.0), (30.0, 560.0)] {
    move_to(tab, x, y)
    wait(500ms)
    expect hex(color_in_bed(tab, 660.0, 304.0, layer: "#spray")) == nose
  }

  tab.pointer_up()
  expect hex(color_in_bed(tab, 660.0, 304.0)) == nose
  tab.reload()
  expect hex(color_in_bed(tab, 660.0, 304.0)) == nose
}

test "stems go all round a frame, into its corners and from each turn to the next" {
  set_time_limit(2m)
  pauses = each([0, 0], [0, 240])
  wire = put_up(frame(), Placing { size: 100 })
  tab = open_packet()
  put_in_packet(tab, [watered(wire, pauses, spacing: :lettering)])
  for (x, y) in [(36.0, 36.0), (784.0, 36.0), (784.0, 584.0), (36.0, 584.0)] {
    expect is_painted(tab, x, y)
  }

  for (x, y) in [(465.0, 36.0), (784.0, 149.0), (784.0, 581.0), (355.0, 584.0), (36.0, 471.0)] {
    expect is_painted(tab, x, y)
  }
}

test "neither leaves nor twigs cross a gap in the middle of a turn" {
  pauses = each([0], [240])
  wire =
    Wire([[Point(100.0, 100.0), Point(700.0, 100.0)], [Point(700.0, 500.0), Point(160.0, 500.0)]])
  tab = open_packet()
  put_in_packet(tab, [watered(wire, pauses, spacing: :lettering)])
  expect is_painted(tab, 699.0, 100.0) and is_painted(tab, 699.0, 500.0)
  expect [200.0, 300.0, 400.0].all(
    y => not is_painted(tab, 700.0, y) and not is_painted(tab, 697.0, y)
  )
}

test "nothing but a bloom comes between one letter and the next" {
  set_time_limit(3m)
  pauses = each([60, 60], [0, 240])
  stroke = watered(put_up(spelled("HNHN"), Placing { size: 100 }), pauses, spacing: :wreath)
  tab = open_packet()
  put_in_packet(tab, [stroke])
  plants = grow(stroke)

  // A letter is 126 wide, and the next begins 207 further on.
  for x in [202.5, 410.0, 617.5] {
    for y in 147..=473 by 18 {
      at = Point(x, F64(y))
      if plants.any(plant => (plant.face - at).length() < 1.7 * plant.bloom_radius()) { continue }
      expect not is_painted(tab, at.x, at.y)
    }
  }
}
