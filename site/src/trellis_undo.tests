// Every pixel of a trellis, through Undo, Redo and a reload.
import test_tabs { BrowserTab, wait }
import ./helpers/bitmap { Bitmap, pixels_differing }
import ./helpers/eyes { advice_shown, queue_shown, tally_shown, tank_shown }
import ./helpers/hands { drag_to, go_forward, hold_still, press_at, sow_posy, take_shower_away }
import ./helpers/screen { Screenshots, open_at_print_size, packet_shown }
import ./rules/figures { Placing, put_up }
import ./rules/word { spelled }

with test_tabs
with Screenshots = process("helpers/screenshots.py")

fn water_ring(tab: BrowserTab, presses: Int) {
  tab.click("Ring")
  for _ in 0..presses {
    press_at(tab, 400.0, 300.0)
    go_forward(tab, 300.0)
    wait(500ms)
    tab.pointer_up()
  }
}

fn shown_with_no_wire(tab: BrowserTab) -> Bitmap {
  tab.click("None")
  take_shower_away(tab)
  wait(2s)
  packet_shown(tab)
}

test "a trellis is one sowing and one Undo, and changing the wire afterwards doesn't alter it" {
  set_time_limit(3m)
  tab = open_at_print_size()
  sow_posy(tab)
  posy = shown_with_no_wire(tab)
  water_ring(tab, 2)
  tab.click("Undo")
  expect tally_shown(tab) == "1 sowing · 24 pints of hot water · 0 cases of frost"
  expect pixels_differing(shown_with_no_wire(tab), posy) == 0

  water_ring(tab, 3)
  tab.click("Finish")
  expect tally_shown(tab) == "2 sowings · 123 pints of hot water · 0 cases of frost"
  both = shown_with_no_wire(tab)
  tab.click("Undo")
  expect pixels_differing(shown_with_no_wire(tab), posy) == 0
  tab.click("Redo")
  tab.click("Frame")
  tab.type("Size", "10")
  tab.reload()
  wait(2s)
  expect pixels_differing(packet_shown(tab), both) == 0
}

// It has been tapped already. This goes to the middle of the second turn, and lingers there.
fn water_hello(tab: BrowserTab) {
  wire = put_up(spelled("HELLO"), Placing {})
  press_at(tab, 400.0, 300.0)
  go_forward(tab, 1.5 * wire.step_length * F64(wire.trellis.steps_per_turn))
  wait(1s)
  tab.pointer_up()
}

test "a word that's reordered twice is one sowing, and just as if it had begun in that order" {
  set_time_limit(3m)
  new_order = "Grandmother, Uncle, Baby, The Teenager, Mother, Father"
  tab = open_at_print_size()
  tab.click("Word")
  tab.type("Your word", "hello")
  hold_still(tab, 0s)
  drag_to(tab, "Uncle", 2)
  water_hello(tab)
  expect tank_shown(tab) == ["182 pints", "Hot. Uncle is in."]
  drag_to(tab, "Baby", 3)
  tab.click("Finish")
  expect advice_shown(tab)[0] == "No frost, but keep an eye on Uncle."
  expect tally_shown(tab) == "1 sowing · 74 pints of hot water · 0 cases of frost"
  reordered = shown_with_no_wire(tab)
  tab.click("Undo")
  expect tab.is_disabled("Undo") and queue_shown(tab) == new_order
  tab.click("Redo")
  expect pixels_differing(shown_with_no_wire(tab), reordered) == 0
  tab.reload()
  expect pixels_differing(shown_with_no_wire(tab), reordered) == 0 and queue_shown(tab) == new_order

  tab.click("Dig it all up")
  tab.click("Word")
  tab.type("Your word", "hello")
  hold_still(tab, 0s)
  water_hello(tab)
  tab.click("Finish")
  expect pixels_differing(shown_with_no_wire(tab), reordered) == 0
}
