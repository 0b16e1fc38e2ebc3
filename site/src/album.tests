import test_tabs
import ./hands {
  advice_shown, is_painted, move_to, open_packet, picture_shown, press_at, sow_border, tally_shown,
}

with test_tabs

test "a reload keeps the picture and the advice, and its strokes can still be undone" {
  tab = open_packet()
  sow_border(tab, 100.0)
  tab.click("Send the first to the back")
  tab.click("Wreath")
  sow_border(tab, 300.0, pause: 2s)
  test_tabs.wait(1s)
  before = (picture_shown(tab), advice_shown(tab))
  tab.reload()
  expect (picture_shown(tab), advice_shown(tab)) == before
  tab.click("Undo")
  tab.reload()
  expect tally_shown(tab) == "1 sowing · 24 pints of hot water · 0 cases of frost"
}

test "two tabs that draw at once both keep their strokes" {
  (first, second) = (open_packet(), open_packet())
  press_at(first, 30.0, 100.0)
  sow_border(second, 500.0)
  move_to(first, 780.0, 100.0)
  first.pointer_up()
  for tab in [first, second] {
    expect is_painted(tab, 400.0, 100.0) and is_painted(tab, 400.0, 500.0)
  }
}

test "a saved stroke in which someone skips their turn isn't believed" {
  tab = open_packet()
  sow_border(tab, 100.0)
  text = tab.stored(:local, "packet") else panic("it was saved")
  tab.store(:local, "packet", text.replace("uncle", "teenager"))
  tab.reload()
  expect tally_shown(tab) == "Contents: six relatives. Towels included."
}

test "drawing goes on when the browser can't keep any more" {
  tab = open_packet()
  tab.set_storage_full(true)
  sow_border(tab, 100.0)
  sow_border(tab, 200.0)
  expect tally_shown(tab) == "2 sowings · 48 pints of hot water · 0 cases of frost"
}
