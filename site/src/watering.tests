// Watering a trellis. A sixth of the largest frame is 432 long.
import test_tabs { BrowserTab, css, role, wait }
import ./helpers/eyes {
  advice_shown, color_in_bed, is_blue, is_painted, nothing_sown, shares_shown, tally_shown,
  tank_shown,
}
import ./helpers/hands {
  go_forward, hold_still, move_to, open_packet, open_with_trellis, press_at, sow_posy,
}

with test_tabs

fn has_shower_over(tab: BrowserTab, x: F64, y: F64) -> Bool {
  is_painted(tab, x, y - 104.0, layer: "#spray")
}

test "a tapped ring waits, and Finish gives all six their rinse, at any size and spacing" {
  set_time_limit(3m)
  (size, spacing) = each((75, "Border"), (0, "Wreath"), (100, "Lettering"))
  tab = open_with_trellis("Ring", size: size)
  tab.click(spacing)
  hold_still(tab, 0s)
  expect tank_shown(tab) == ["236 pints", "Hot. Grandmother is in."]
  expect tally_shown(tab) == nothing_sown
  tab.click("Finish")
  expect shares_shown(tab) == "4 4 4 4 4 4" and not tab.is_visible(role(:button, "Finish"))
  expect tank_shown(tab) == ["240 pints", "Hot. The bathroom is free."]
  expect advice_shown(tab)[0] == "A fair crop. Nobody is satisfied."
  expect tally_shown(tab) == "1 sowing · 24 pints of hot water · 0 cases of frost"
}

test "no water runs while it's lifted, and pressing elsewhere carries on with no second rinse" {
  tab = open_with_trellis("Frame")
  move_to(tab, 400.0, 300.0)
  expect has_shower_over(tab, 36.0, 36.0) and not has_shower_over(tab, 400.0, 300.0)
  hold_still(tab, 1s)
  for i in 0..10 {
    move_to(tab, 100.0 + 600.0 * F64(i % 2), 500.0)
    wait(1s)
  }

  expect tank_shown(tab)[0] == "186 pints" and has_shower_over(tab, 36.0, 36.0)
  hold_still(tab, 1s, x: 150.0)
  expect tank_shown(tab)[0] == "136 pints" and has_shower_over(tab, 36.0, 36.0)
  tab.click("Finish")
  expect shares_shown(tab) == "104 4 4 4 4 4"
  expect advice_shown(tab)[0] == "No frost, but keep an eye on Grandmother."
  expect tally_shown(tab) == "1 sowing · 124 pints of hot water · 0 cases of frost"
}

test "lifting at the wire's end finishes, with a late frost unless the pause was at the very end" {
  (pause_at, headline, cases) = each(
    (5.5 * 432.0, "Late frost. Bring Uncle in sooner.", "1 case"),
    (2700.0, "No frost, but keep an eye on Uncle.", "0 cases"),
  )
  tab = open_with_trellis("Frame")
  press_at(tab, 400.0, 300.0)
  go_forward(tab, pause_at)
  wait(5s)
  go_forward(tab, 1000.0)
  expect tally_shown(tab) == nothing_sown
  tab.pointer_up()
  expect shares_shown(tab) == "4 4 4 4 4 220" and advice_shown(tab)[0] == headline
  expect tally_shown(tab) == "1 sowing · 240 pints of hot water · {cases} of frost"
  expect is_blue(color_in_bed(tab, 36.0, 60.0)) == (cases == "1 case")
}

test "leaving the window makes it wait, and a new spacing applies from the next stroke" {
  set_time_limit(2m)
  tab = open_packet()
  for _ in 0..2 { sow_posy(tab) }
  tab.click("Undo")
  tab.click("Ring")
  tab.type("Size", "100")
  controls = [
    "Redo", "Dig it all up", "Save as a picture", "None", "Ring", "Frame", "Size", "Across", "Down",
  ]
  expect controls.all(control => tab.is_enabled(control))
  press_at(tab, 400.0, 300.0)
  wait(1s)
  tab.hide()
  wait(5s)
  tab.show()
  go_forward(tab, 1000.0)
  wait(5s)
  tab.pointer_up()
  expect tank_shown(tab) == ["186 pints", "Hot. Grandmother is in."]
  expect controls.all(control => tab.is_disabled(control))
  for keys in ["ctrl+shift+z", "ctrl+s"] { tab.press(keys) }
  tab.click("Send the first to the back")
  tab.click("Wreath")
  tab.click("Finish")
  expect shares_shown(tab) == "4 4 4 4 4 54" and tab.downloads().is_empty()
  expect tally_shown(tab) == "2 sowings · 98 pints of hot water · 0 cases of frost"
  expect tab.stored(:unsent, "packet")?.contains("wreath") == false
  hair = color_in_bed(tab, 422.0 - 8.0, 36.0 - 13.5)
  expect (hair.r, hair.g, hair.b) == (0xec, 0xeb, 0xe6)  // It's Grandmother's, by the ring's top.
  hold_still(tab, 0s)
  expect tank_shown(tab) == ["236 pints", "Hot. The Teenager is in."]
}

test "Escape, Undo or a reload loses all of a waiting stroke, and nothing else" {
  way = each("escape", "ctrl+z", "reload")
  tab = open_packet()
  sow_posy(tab)
  tab.click("Ring")
  for _ in 0..2 { hold_still(tab, 1s) }
  expect tank_shown(tab)[0] == "136 pints"
  if way == "reload" { tab.reload() } else { tab.press(way) }
  expect tank_shown(tab) == ["240 pints", "Hot. The bathroom is free."]
  expect tally_shown(tab) == "1 sowing · 24 pints of hot water · 0 cases of frost"
  expect tab.is_disabled("Redo") and tab.is_enabled("Frame")
}

test "one pointer at a time has the shower, any may carry on, and only a lift ends the stroke" {
  tab = open_with_trellis("Frame")
  bed = css("#bed")
  hold_still(tab, 1s)
  tab.finger_down(bed, 20.0, 20.0)
  tab.finger_down(bed, 20.0, 60.0, finger: 2)
  tab.finger_move(bed, 500.0, 60.0, finger: 2)
  tab.finger_up(finger: 2)
  wait(1s)
  expect tank_shown(tab) == ["136 pints", "Hot. Grandmother is in."]
  for lap in 1..=6 { tab.finger_move(bed, 20.0 + 480.0 * F64(lap % 2), 20.0) }
  tab.cancel_touch()
  wait(1s)
  expect tank_shown(tab) == ["116 pints", "Hot. Uncle is in."] and tally_shown(tab) == nothing_sown
  tab.tap(bed)
  expect tally_shown(tab) == "1 sowing · 124 pints of hot water · 0 cases of frost"
}

test "a stroke waits through another tab's drawing and a change of size" {
  (first, second) = (open_with_trellis("Ring"), open_packet())
  hold_still(first, 1s)
  sow_posy(second)
  first.resize(1100, 700)
  wait(1s)
  expect has_shower_over(first, 410.0, 36.0) and tank_shown(first)[0] == "186 pints"
  first.click("Finish")
  expect tally_shown(second) == "2 sowings · 98 pints of hot water · 0 cases of frost"
}
