import test_tabs { css, wait }
import ./helpers/eyes { color_in_bed, is_blue, is_green, is_painted, tally_shown }
import ./helpers/hands { move_to, open_packet, press_at, sow_border, take_shower_away }

with test_tabs

test "a hurried line is green to its end, and one that lingers ends in frost" {
  tab = open_packet()
  sow_border(tab, 60.0)
  sow_border(tab, 450.0, pause: 6s)
  expect is_green(color_in_bed(tab, 772.0, 60.0))
  expect is_blue(color_in_bed(tab, 772.0, 450.0))
  expect not is_painted(tab, 772.0, 250.0)
}

test "Escape abandons a stroke, and the rest of the drag draws nothing" {
  tab = open_packet()
  press_at(tab, 100.0, 300.0)
  move_to(tab, 400.0, 300.0)
  wait(1s)
  expect is_painted(tab, 200.0, 300.0, layer: "#spray")
  tab.press("escape")
  move_to(tab, 700.0, 300.0)
  tab.pointer_up()
  wait(2s)
  expect not is_painted(tab, 200.0, 300.0) and not is_painted(tab, 600.0, 300.0)
}

test "a second finger can't take the shower, and an interrupted touch keeps its line" {
  tab = open_packet()
  bed = css("#bed")
  middle = tab.bounding_box(bed).height / 2.0
  tab.finger_down(bed, 20.0, middle)
  tab.finger_down(bed, 20.0, 10.0, finger: 2)
  tab.finger_move(bed, 500.0, 10.0, finger: 2)
  tab.finger_up(finger: 2)
  tab.finger_move(bed, 590.0, middle)
  tab.cancel_touch()
  expect is_painted(tab, 600.0, 310.0) and not is_painted(tab, 600.0, 14.0)
}

test "leaving the tab turns the shower off" {
  tab = open_packet()
  press_at(tab, 30.0, 100.0)
  move_to(tab, 780.0, 100.0)
  tab.hide()
  tab.show()
  move_to(tab, 780.0, 600.0)
  tab.pointer_up()
  expect is_painted(tab, 400.0, 100.0) and not is_painted(tab, 780.0, 500.0)
}

test "the shower and its queue follow the pointer, and go when it leaves" {
  tab = open_packet()
  move_to(tab, 400.0, 300.0)
  expect is_painted(tab, 400.0, 225.0, layer: "#spray")
  expect is_painted(tab, 409.0, 300.0, layer: "#spray")
  for place in 0..6 {
    expect is_painted(tab, 364.0 - 29.0 * F64(place), 172.0, layer: "#spray")
  }

  take_shower_away(tab)
  expect not is_painted(tab, 400.0, 225.0, layer: "#spray")
}

test "a stroke is sown once when the hose runs out, though the drag goes on" {
  tab = open_packet()
  press_at(tab, 10.0, 100.0)
  for lap in 1..=9 { move_to(tab, 10.0 + 800.0 * F64(lap % 2), 100.0) }
  expect is_painted(tab, 400.0, 100.0)
  tab.pointer_up()
  expect tally_shown(tab) == "1 sowing · 24 pints of hot water · 0 cases of frost"
}
