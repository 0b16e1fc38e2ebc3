// What comes up on a trellis, as it's painted.
import test_tabs
import ./helpers/eyes { color_in_bed, is_blue, is_painted }
import ./helpers/hands { open_packet }
import ./helpers/kept { put_in_packet }
import ./rules/figures { Placing, frame, put_up }
import ./rules/point { Point }
import ./rules/samples { watered }
import ./rules/wire { Wire }

with test_tabs

test "stems go all round a frame, into its corners and from each turn to the next" {
  set_time_limit(2m)
  pauses = each([0, 0], [0, 240])
  wire = put_up(frame(), Placing { size: 100 })
  tab = open_packet()
  put_in_packet(tab, [watered(wire, pauses, spacing: :lettering)])
  for (x, y) in [(36.0, 36.0), (784.0, 36.0), (784.0, 584.0), (36.0, 584.0)] {
    expect is_painted(tab, x, y)
  }

  for (x, y) in [(465.0, 36.0), (784.0, 149.0), (784.0, 581.0), (355.0, 584.0), (36.0, 471.0)] {
    expect is_painted(tab, x, y)
  }
}

test "neither leaves nor twigs cross a gap in the middle of a turn" {
  pauses = each([0], [240])
  wire =
    Wire([[Point(100.0, 100.0), Point(700.0, 100.0)], [Point(700.0, 500.0), Point(160.0, 500.0)]])
  tab = open_packet()
  put_in_packet(tab, [watered(wire, pauses, spacing: :lettering)])
  expect is_painted(tab, 699.0, 100.0) and is_painted(tab, 699.0, 500.0)
  expect [200.0, 300.0, 400.0].all(
    y => not is_painted(tab, 700.0, y) and not is_painted(tab, 697.0, y)
  )
}

test "a short late frost shows in front of the bloom beside it" {
  wire = put_up(frame(), Placing { size: 100 })
  var stroke = watered(wire, [])
  stroke.steps[stroke.steps.size - 7].water = 240
  tab = open_packet()
  put_in_packet(tab, [stroke])
  expect is_blue(color_in_bed(tab, 55.0, 43.0))  // It's a twig, just clear of the crystal.
}
