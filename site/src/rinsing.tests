import test_tabs { wait }
import ./helpers/eyes { is_painted }
import ./helpers/hands { open_packet, press_at, sow_border }

with test_tabs

test "after a tap the rest are rinsed one by one, and starting another stroke skips none of them" {
  tab = open_packet()
  tab.set_frame_rate(20)
  press_at(tab, 400.0, 300.0)
  tab.pointer_up()
  wait(100ms)

  // The posy's first face is low on the left, and its last is low on the right.
  expect is_painted(tab, 352.0, 332.0, layer: "#spray")
  expect not is_painted(tab, 452.0, 335.0, layer: "#spray") and not is_painted(tab, 452.0, 335.0)
  press_at(tab, 100.0, 550.0)
  expect is_painted(tab, 352.0, 332.0) and is_painted(tab, 452.0, 335.0)
}

test "Undo while the rest are being rinsed takes back the whole stroke" {
  tab = open_packet()
  sow_border(tab, 300.0)
  press_at(tab, 400.0, 500.0)
  tab.pointer_up()
  tab.press("ctrl+z")
  expect is_painted(tab, 400.0, 300.0)
  wait(2s)
  expect not is_painted(tab, 400.0, 500.0) and not is_painted(tab, 400.0, 500.0, layer: "#spray")
}
