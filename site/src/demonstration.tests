import test_tabs { css, open_tab, wait }
import ./helpers/eyes { bather_shown, color_in_bed, is_blue, is_painted, tally_shown, tank_shown }
import ./helpers/hands { sow_border }
import ./helpers/kept { put_in_packet }
import ./rules/samples { tangle }

with test_tabs

test "the shower draws a wreath for a newcomer, which isn't part of their packet" {
  tab = open_tab("/")
  tab.set_frame_rate(2)
  wait(1s)
  expect bather_shown(tab) == "Grandmother"
  wait(5s)
  expect bather_shown(tab) == "" and tab.count(css(".faint")) == 0
  expect is_blue(color_in_bed(tab, 410.0, 545.0, layer: "#specimen"))
  expect tab.is_visible("Press and draw") and tab.is_disabled("Undo")
}

test "drawing cuts the demonstration short, and starts with a full tank" {
  tab = open_tab("/")
  tab.set_frame_rate(2)
  wait(3s)
  sow_border(tab, 60.0)
  wait(1s)
  expect tally_shown(tab) == "1 sowing · 24 pints of hot water · 0 cases of frost"
  expect not tab.is_visible("Press and draw") and not is_painted(tab, 205.0, 365.0, layer: "#spray")
  tab.click("Undo")
  expect tab.is_visible("Press and draw") and tab.count(css(".faint")) == 1
}

test "the demonstration gives way to strokes from elsewhere, and doesn't start again" {
  tab = open_tab("/")
  tab.set_frame_rate(2)
  wait(1s)
  expect is_painted(tab, 205.0, 365.0, layer: "#spray")
  put_in_packet(tab, tangle(1))
  expect not is_painted(tab, 205.0, 365.0, layer: "#spray")
  tab.click("Undo")
  wait(1s)
  expect tank_shown(tab) == ["240 pints", "Hot. The bathroom is free."]
}

test "a trellis replaces the demonstration, which doesn't start again" {
  tab = open_tab("/")
  tab.set_frame_rate(2)
  wait(1s)
  expect is_painted(tab, 205.0, 365.0, layer: "#spray") and tab.is_visible("Press and draw")
  tab.click("Ring")
  expect not is_painted(tab, 205.0, 365.0, layer: "#spray") and tab.count(css("#specimen")) == 0
  expect tank_shown(tab) == ["240 pints", "Hot. The bathroom is free."]
  tab.click("None")
  wait(1s)
  expect tab.count(css("#wire")) == 0 and tab.is_visible("Press and draw")
  expect bather_shown(tab) == ""
}
