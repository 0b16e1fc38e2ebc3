// Every pixel of a trellis, through Undo, Redo and a reload.
import test_tabs { BrowserTab, wait }
import ./bitmap { Bitmap, pixels_differing }
import ./hands { go_forward, hang_up, press_at, sow_posy, tally_shown }
import ./screen { Screenshots, open_at_print_size, packet_shown }

with test_tabs
with Screenshots = process("screenshots.py")

fn water_ring(tab: BrowserTab, presses: Int) {
  tab.click("Ring")
  for _ in 0..presses {
    press_at(tab, 400.0, 300.0)
    go_forward(tab, 300.0)
    wait(500ms)
    tab.pointer_up()
  }
}

fn shown_with_no_wire(tab: BrowserTab) -> Bitmap {
  tab.click("None")
  hang_up(tab)
  wait(2s)
  packet_shown(tab)
}

test "a trellis is one sowing and one Undo, and changing the wire afterwards doesn't alter it" {
  set_time_limit(3m)
  tab = open_at_print_size()
  sow_posy(tab)
  posy = shown_with_no_wire(tab)
  water_ring(tab, 2)
  tab.click("Undo")
  expect tally_shown(tab) == "1 sowing · 24 pints of hot water · 0 cases of frost"
  expect pixels_differing(shown_with_no_wire(tab), posy) == 0

  water_ring(tab, 3)
  tab.click("Finish")
  expect tally_shown(tab) == "2 sowings · 123 pints of hot water · 0 cases of frost"
  both = shown_with_no_wire(tab)
  tab.click("Undo")
  expect pixels_differing(shown_with_no_wire(tab), posy) == 0
  tab.click("Redo")
  tab.click("Frame")
  tab.type("Size", "10")
  tab.reload()
  wait(2s)
  expect pixels_differing(packet_shown(tab), both) == 0
}
