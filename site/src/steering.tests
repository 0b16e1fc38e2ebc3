import test_tabs { css, wait }
import ./hands { color_in_bed, is_green, open_packet, tally_shown }

with test_tabs

test "a border can be drawn with the keyboard" {
  tab = open_packet()
  tab.focus(css("#bed"))
  tab.key_down("space")
  tab.key_repeat("space")
  tab.key_up("space")
  tab.key_down("right")
  wait(3s)
  tab.key_up("right")
  tab.press("space")
  expect is_green(color_in_bed(tab, 700.0, 310.0))
  expect tally_shown(tab) == "1 sowing · 174 pints of hot water · 0 cases of frost"
}

test "moving the focus away turns the shower off" {
  tab = open_packet()
  tab.press_in(css("#bed"), "space")
  tab.press("tab")
  wait(6s)
  expect tally_shown(tab) == "1 sowing · 24 pints of hot water · 0 cases of frost"
}
