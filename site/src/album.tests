// What Undo, Redo and digging up do across reloads, and between two tabs.
import test_tabs { wait }
import ./helpers/eyes { advice_shown, is_painted, nothing_sown, picture_shown, tally_shown }
import ./helpers/hands {
  hold_still, move_to, open_packet, press_at, sow_border, sow_posy, tallies_after,
}
import ./helpers/kept { put_in_packet }
import ./rules/samples { border_with_pauses }

with test_tabs

test "a reload keeps the picture and the advice, and its strokes can still be undone" {
  tab = open_packet()
  sow_border(tab, 100.0)
  tab.click("Send the first to the back")
  tab.click("Wreath")
  sow_border(tab, 300.0, pause: 2s)
  wait(1s)
  before = (picture_shown(tab), advice_shown(tab))
  tab.reload()
  expect (picture_shown(tab), advice_shown(tab)) == before
  tab.click("Undo")
  tab.reload()
  expect tally_shown(tab) == "1 sowing · 24 pints of hot water · 0 cases of frost"
}

test "two tabs that draw at once both keep their strokes" {
  (first, second) = (open_packet(), open_packet())
  press_at(first, 30.0, 100.0)
  sow_border(second, 500.0)
  move_to(first, 780.0, 100.0)
  first.pointer_up()
  for tab in [first, second] {
    expect is_painted(tab, 400.0, 100.0) and is_painted(tab, 400.0, 500.0)
  }
}

test "a reload keeps what each command left" {
  tab = open_packet()
  sow_border(tab, 100.0)
  sow_border(tab, 300.0)
  tab.click("Undo")
  tab.click("Redo")
  tab.reload()
  expect tally_shown(tab) == "2 sowings · 48 pints of hot water · 0 cases of frost"
  tab.click("Dig it all up")
  tab.reload()
  expect tally_shown(tab) == nothing_sown
}

test "a tab that hasn't heard of another's stroke doesn't erase it" {
  tab = open_packet()
  tab.hide()
  put_in_packet(tab, [border_with_pauses([0])], is_heard: false)
  tab.show()
  sow_border(tab, 100.0)
  tab.reload()
  expect tally_shown(tab) == "2 sowings · 48 pints of hot water · 0 cases of frost"
}

test "digging up can still be undone after another tab has drawn" {
  (first, second) = (open_packet(), open_packet())
  sow_border(first, 300.0, pause: 2s)
  before = (picture_shown(first), advice_shown(first))
  first.click("Dig it all up")
  sow_border(second, 100.0)
  for _ in 0..2 { first.press("ctrl+z") }
  expect advice_shown(first) == before.1 and picture_shown(first) == before.0
}

test "a packet that another tab has dug up can be brought back" {
  (first, second) = (open_packet(), open_packet())
  sow_border(first, 300.0)
  second.click("Dig it all up")
  second.close()
  first.press("ctrl+z")
  expect tally_shown(first) == "1 sowing · 24 pints of hot water · 0 cases of frost"
}

test "a packet that was dug up comes back after any number of reloads, until that's undone" {
  tab = open_packet()
  hold_still(tab, 5s)
  wait(1s)  // The rest are rinsed.
  before = (picture_shown(tab), advice_shown(tab))
  expect before.1[0] == "For best results, grow Grandmother alone."
  tab.click("Dig it all up")
  for _ in 0..2 { tab.reload() }
  expect tally_shown(tab) == nothing_sown and tab.is_enabled("Undo")
  tab.click("Undo")
  expect (picture_shown(tab), advice_shown(tab)) == before
  expect tally_shown(tab) == "1 sowing · 240 pints of hot water · 5 cases of frost"
  tab.reload()
  expect (picture_shown(tab), advice_shown(tab)) == before
  expect tallies_after(tab, "Undo", 1) == [nothing_sown] and tab.is_disabled("Undo")
}

test "after a reload, Undo takes back the newer strokes, the digging up, and the old strokes" {
  grandmother = "1 sowing · 240 pints of hot water · 5 cases of frost"
  one_tap = "1 sowing · 24 pints of hot water · 0 cases of frost"
  two_taps = "2 sowings · 48 pints of hot water · 0 cases of frost"
  tab = open_packet()
  hold_still(tab, 5s)
  tab.click("Dig it all up")
  for _ in 0..2 { sow_posy(tab) }
  tab.reload()
  expect tally_shown(tab) == two_taps
  expect tallies_after(tab, "Undo", 4) == [one_tap, nothing_sown, grandmother, nothing_sown]
  expect tallies_after(tab, "Redo", 4) == [grandmother, nothing_sown, one_tap, two_taps]
  tab.reload()
  expect tallies_after(tab, "Undo", 3) == [one_tap, nothing_sown, grandmother]
}

test "it's the latest digging up that's kept" {
  tab = open_packet()
  for count in [1, 3] {
    for _ in 0..count { sow_posy(tab) }
    tab.click("Dig it all up")
  }

  tab.reload()
  expect tallies_after(tab, "Undo", 1) == ["3 sowings · 72 pints of hot water · 0 cases of frost"]
}

test "once the latest digging up is undone, it's the one before that's kept" {
  tab = open_packet()
  hold_still(tab, 1s)
  tab.click("Dig it all up")
  sow_posy(tab)
  for button in ["Dig it all up", "Undo"] { tab.click(button) }
  tab.reload()
  expect tally_shown(tab) == "1 sowing · 24 pints of hot water · 0 cases of frost"
  expect tallies_after(tab, "Undo", 2)
    == [nothing_sown, "1 sowing · 74 pints of hot water · 0 cases of frost"]
}

test "a digging up is still kept after another tab has drawn" {
  (first, second) = (open_packet(), open_packet())
  sow_border(first, 300.0, pause: 5s)
  first.click("Dig it all up")
  first.close()
  sow_posy(second)
  second.reload()
  expect tallies_after(second, "Undo", 2)
    == [nothing_sown, "1 sowing · 240 pints of hot water · 5 cases of frost"]
}
