// Changing the queue, mostly in the middle of a trellis. A sixth of the largest frame is 432 long.
import test_tabs { BrowserTab, open_tab, wait }
import ./helpers/bitmap { pixels_differing }
import ./helpers/eyes {
  advice_shown, bather_shown, picture_shown, queue_shown, shares_shown, tally_shown, tank_shown,
}
import ./helpers/hands { drag_to, go_forward, hold_still, open_packet, open_with_trellis, press_at }
import ./helpers/kept { packet_kept }
import ./helpers/screen { Screenshots, open_at_print_size, shown_with_no_wire }
import ./rules/figures { Placing, put_up }
import ./rules/growth { grow }
import ./rules/plant { Plant }
import ./rules/word { spelled }

with test_tabs
with Screenshots = process("helpers/screenshots.py")

const uncle_second = "Grandmother, Uncle, The Teenager, Mother, Father, Baby"

fn plants_kept(tab: BrowserTab) -> List<Plant> {
  packet_kept(tab).strokes.flat_map(stroke => grow(stroke.value))
}

fn along_the_wire(tab: BrowserTab) -> Text {
  plants_kept(tab).map(plant => plant.relative.title).join(", ")
}

fn linger_after(tab: BrowserTab, distance: F64, pause: Duration) {
  press_at(tab, 400.0, 300.0)
  go_forward(tab, distance)
  wait(pause)
}

test "the queue is reordered by its button, or by dragging" {
  tab = open_tab("/")
  tab.click("Send the first to the back")
  expect queue_shown(tab) == "The Teenager, Mother, Father, Baby, Uncle, Grandmother"
  drag_to(tab, "Uncle", 1)
  expect queue_shown(tab) == "Uncle, The Teenager, Mother, Father, Baby, Grandmother"
}

test "freehand, a new order applies to the next stroke, and not to the one that's running" {
  tab = open_packet()
  press_at(tab, 30.0, 300.0)
  tab.press_in("Send the first to the back", "enter")
  expect bather_shown(tab) == "Grandmother"
  tab.pointer_up()
  press_at(tab, 30.0, 100.0)
  expect bather_shown(tab) == "The Teenager"
}

test "Finish follows the new order, and reordering leaves the tank and the bather alone" {
  tab = open_with_trellis("Ring")
  hold_still(tab, 1s)
  drag_to(tab, "Uncle", 2)
  wait(2s)
  expect tank_shown(tab) == ["186 pints", "Hot. Grandmother is in."]
  tab.click("Finish")
  expect along_the_wire(tab) == uncle_second and shares_shown(tab) == "54 4 4 4 4 4"
  expect advice_shown(tab)[0] == "No frost, but keep an eye on Grandmother."
  expect tally_shown(tab) == "1 sowing · 74 pints of hot water · 0 cases of frost"
}

test "Baby is brought forward for the last of the hot water" {
  set_time_limit(2m)
  tab = open_with_trellis("Frame")
  hold_still(tab, 3s)
  expect tank_shown(tab)[0] == "86 pints"
  drag_to(tab, "Baby", 2)
  linger_after(tab, 1.5 * 432.0, 2s)
  tab.pointer_up()
  expect tank_shown(tab) == ["0 pints", "Stone cold. Baby is in."]
  tab.click("Finish")
  expect along_the_wire(tab) == "Grandmother, Baby, The Teenager, Mother, Father, Uncle"
  expect shares_shown(tab) == "154 86 0 0 0 0"
  expect advice_shown(tab)[0] == "Do not sow the Teenager behind Grandmother."
  expect tally_shown(tab) == "1 sowing · 240 pints of hot water · 4 cases of frost"
}

test "a late frost is put down to whoever went in last" {
  set_time_limit(2m)
  tab = open_with_trellis("Frame")
  linger_after(tab, 2.5 * 432.0, 1s)
  tab.pointer_up()
  expect tank_shown(tab) == ["178 pints", "Hot. Mother is in."]
  drag_to(tab, "Father", 6)
  linger_after(tab, 3.0 * 432.0, 5s)
  go_forward(tab, 1000.0)
  tab.pointer_up()
  expect along_the_wire(tab) == "Grandmother, The Teenager, Mother, Baby, Uncle, Father"
  expect shares_shown(tab) == "4 4 54 4 4 170"
  expect advice_shown(tab)[0] == "Late frost. Bring Father in sooner."
  expect tally_shown(tab) == "1 sowing · 240 pints of hot water · 1 case of frost"
}

test "the queue outlasts an abandoned stroke, and doesn't alter a finished one" {
  set_time_limit(2m)
  tab = open_with_trellis("Ring")
  hold_still(tab, 0s)
  drag_to(tab, "Uncle", 2)
  tab.press("escape")
  expect tab.is_disabled("Undo") and queue_shown(tab) == uncle_second
  hold_still(tab, 0s)
  tab.click("Finish")
  expect advice_shown(tab)[0] == "A fair crop. Nobody is satisfied."
  expect tally_shown(tab) == "1 sowing · 24 pints of hot water · 0 cases of frost"
  finished = (picture_shown(tab), advice_shown(tab))
  drag_to(tab, "Baby", 2)
  expect (picture_shown(tab), advice_shown(tab)) == finished and along_the_wire(tab) == uncle_second
}

test "the keyboard reorders without ending the stroke, and a new spacing still has to wait" {
  set_time_limit(2m)
  lift_and_drop = each("space", "enter")
  tab = open_with_trellis("Ring")
  hold_still(tab, 0s)
  tab.press_in("Move Baby", lift_and_drop)
  for key in ["up", "escape"] { tab.press(key) }  // That only calls off the move.
  tab.press_in("Move Uncle", lift_and_drop)
  for key in ["up", "up", "up", "up", lift_and_drop] { tab.press(key) }
  expect tank_shown(tab) == ["236 pints", "Hot. Grandmother is in."]
  tab.click("Wreath")
  tab.click("Finish")
  expect along_the_wire(tab) == uncle_second
  expect plants_kept(tab).all(plant => plant.scale == 0.9)
}

test "those who have been in keep their turns and their pints, wherever they're moved to" {
  set_time_limit(2m)
  tab = open_with_trellis("Frame")
  hold_still(tab, 3s)
  linger_after(tab, 1.5 * 432.0, 2s)
  tab.pointer_up()
  tab.click("Send the first to the back")
  drag_to(tab, "Baby", 1)
  expect tank_shown(tab) == ["0 pints", "Stone cold. The Teenager is in."]
  tab.click("Finish")
  expect along_the_wire(tab) == "Grandmother, The Teenager, Baby, Mother, Father, Uncle"
  expect queue_shown(tab) == "Baby, The Teenager, Mother, Father, Uncle, Grandmother"
  expect shares_shown(tab) == "0 86 0 0 0 154"
  expect advice_shown(tab)[0] == "Do not sow Baby behind Grandmother."
}

test "one hand can reorder while another holds the shower" {
  set_time_limit(2m)
  tab = open_with_trellis("Frame")
  linger_after(tab, 0.0, 1s)
  for _ in 0..2 { tab.press_in("Send the first to the back", "enter") }
  expect tank_shown(tab) == ["186 pints", "Hot. Grandmother is in."]
  go_forward(tab, 1.5 * 432.0)
  wait(1s)
  expect tank_shown(tab) == ["132 pints", "Hot. Mother is in."]
}

test "another tab's queue doesn't reorder this tab's stroke" {
  set_time_limit(2m)
  (first, second) = (open_with_trellis("Ring"), open_with_trellis("Ring"))
  hold_still(first, 0s)
  drag_to(first, "Uncle", 2)
  drag_to(second, "Baby", 2)
  first.click("Finish")
  expect along_the_wire(first) == uncle_second
}

// It has been tapped already. This goes to the middle of the second turn, and lingers there.
fn water_hello(tab: BrowserTab) {
  wire = put_up(spelled("HELLO"), Placing {})
  press_at(tab, 400.0, 300.0)
  go_forward(tab, 1.5 * wire.step_length * F64(wire.trellis.steps_per_turn))
  wait(1s)
  tab.pointer_up()
}

test "a word that's reordered twice is one sowing, and just as if it had begun in that order" {
  set_time_limit(3m)
  new_order = "Grandmother, Uncle, Baby, The Teenager, Mother, Father"
  tab = open_at_print_size()
  tab.click("Word")
  tab.type("Your word", "hello")
  hold_still(tab, 0s)
  drag_to(tab, "Uncle", 2)
  water_hello(tab)
  expect tank_shown(tab) == ["182 pints", "Hot. Uncle is in."]
  drag_to(tab, "Baby", 3)
  tab.click("Finish")
  expect advice_shown(tab)[0] == "No frost, but keep an eye on Uncle."
  expect tally_shown(tab) == "1 sowing · 74 pints of hot water · 0 cases of frost"
  reordered = shown_with_no_wire(tab)
  tab.click("Undo")
  expect tab.is_disabled("Undo") and queue_shown(tab) == new_order
  tab.click("Redo")
  expect pixels_differing(shown_with_no_wire(tab), reordered) == 0
  tab.reload()
  expect pixels_differing(shown_with_no_wire(tab), reordered) == 0 and queue_shown(tab) == new_order

  tab.click("Dig it all up")
  tab.click("Word")
  tab.type("Your word", "hello")
  hold_still(tab, 0s)
  water_hello(tab)
  tab.click("Finish")
  expect pixels_differing(shown_with_no_wire(tab), reordered) == 0
}
