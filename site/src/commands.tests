import test_tabs { BrowserTab, TestColor, css, role }
import ./helpers/eyes {
  advice_shown, color_in_bed, is_painted, nothing_sown, picture_shown, queue_shown, tally_shown,
  tank_shown,
}
import ./helpers/hands {
  hold_still, move_to, open_packet, open_with_trellis, press_at, sow_border, sow_posy,
}

with test_tabs

// Samples of the ink along the headline that's printed below the bed.
fn headline_printed(tab: BrowserTab) -> List<TestColor> {
  List.filled_by(6, i => color_in_bed(tab, 300.0 + 41.0 * F64(i), 679.0, layer: "#paper"))
}

test "Undo and Redo restore the picture and the advice exactly" {
  set_time_limit(2m)
  tab = open_packet()
  expect tab.is_disabled("Undo") and tab.is_disabled("Redo")
  sow_border(tab, 300.0, pause: 5s)
  first = (picture_shown(tab), headline_printed(tab), advice_shown(tab))
  expect first.2 == [
    "For best results, grow Grandmother alone.",
    "Grandmother should not be hurried.",
    "The Teenager did not ask to be sown.",
    "Mother says that it is fine.",
    "Father finds frost bracing.",
    "Baby is hardy, and will remember this.",
    "Uncle tolerates cold.",
    "1 sowing · 240 pints of hot water · 5 cases of frost",
  ]

  sow_border(tab, 330.0, pause: 2s, place: 5)
  second = (picture_shown(tab), headline_printed(tab), advice_shown(tab))
  expect second.0 != first.0 and second.1 != first.1 and second.2 != first.2
  tab.click("Undo")
  expect (picture_shown(tab), headline_printed(tab), advice_shown(tab)) == first
  tab.press("ctrl+shift+z")
  expect (picture_shown(tab), headline_printed(tab), advice_shown(tab)) == second
}

test "digging it all up can be undone" {
  tab = open_packet()
  expect tab.is_disabled("Dig it all up")
  sow_border(tab, 300.0)
  tab.click("Dig it all up")
  expect not is_painted(tab, 400.0, 300.0)
  expect tally_shown(tab) == nothing_sown
  tab.press("ctrl+z")
  expect is_painted(tab, 400.0, 300.0)
}

test "Undo in the middle of a stroke takes back only that stroke" {
  tab = open_packet()
  sow_border(tab, 300.0)
  press_at(tab, 30.0, 100.0)
  move_to(tab, 500.0, 100.0)
  tab.press("ctrl+z")
  tab.pointer_up()
  expect tally_shown(tab) == "1 sowing · 24 pints of hot water · 0 cases of frost"
  expect is_painted(tab, 400.0, 300.0) and not is_painted(tab, 400.0, 100.0)
}

test "Undo is as exact from a snapshot of the canvas as from a bare bed" {
  set_time_limit(2m)
  tab = open_packet()
  var pictures = List<List<TestColor>>()
  for row in 0..7 {
    if row >= 4 { pictures.push(picture_shown(tab)) }
    sow_border(tab, 250.0 + 15.0 * F64(row))
  }

  expect Set.of(pictures).size == 3
  for picture in pictures.reversed() {
    tab.click("Undo")
    expect picture_shown(tab) == picture
  }
}

test "digging up can't lose a stroke that's under way" {
  tab = open_packet()
  sow_border(tab, 300.0)
  press_at(tab, 30.0, 100.0)
  move_to(tab, 782.0, 100.0)
  if tab.is_enabled("Dig it all up") { tab.press_in("Dig it all up", "enter") }
  tab.pointer_up()
  if not is_painted(tab, 400.0, 300.0) { tab.click("Undo") }
  expect is_painted(tab, 400.0, 300.0) and is_painted(tab, 400.0, 100.0)
}

test "no button but Undo takes away a stroke that's under way" {
  set_time_limit(2m)
  tab = open_packet()
  sow_border(tab, 300.0)
  labels = tab.texts(css("button")).filter(label => label != "" and label != "Undo")
  expect labels.size >= 7
  for label in labels {
    press_at(tab, 30.0, 100.0)
    move_to(tab, 782.0, 100.0)
    if tab.is_enabled(label) { tab.press_in(label, "enter") }
    tab.pointer_up()
    expect (label, tally_shown(tab))
      == (label, "2 sowings · 48 pints of hot water · 0 cases of frost")
    tab.click("Undo")
  }
}

test "between strokes, holding Ctrl+Z goes on undoing, and Ctrl+Y is Redo" {
  tab = open_packet()
  for _ in 0..3 { sow_posy(tab) }
  for key in ["ctrl", "z"] { tab.key_down(key) }
  tab.key_repeat("z")
  for key in ["z", "ctrl"] { tab.key_up(key) }
  expect tally_shown(tab) == "1 sowing · 24 pints of hot water · 0 cases of frost"
  tab.press("ctrl+y")
  expect tally_shown(tab) == "2 sowings · 48 pints of hot water · 0 cases of frost"
}

test "Escape calls off a move however long it's held, and a fresh press abandons the stroke" {
  tab = open_with_trellis("Frame")
  hold_still(tab, 1s)
  tab.press_in("Move Grandmother", "space")
  tab.press("down")
  expect tab.attribute("Move Grandmother", "aria-pressed") == "true"
  tab.key_down("escape")
  for _ in 0..3 { tab.key_repeat("escape") }
  tab.key_up("escape")
  expect tab.attribute("Move Grandmother", "aria-pressed") == "false"
  expect queue_shown(tab) == "Grandmother, The Teenager, Mother, Father, Baby, Uncle"
  expect tank_shown(tab) == ["186 pints", "Hot. Grandmother is in."]
  tab.press("escape")
  expect tank_shown(tab) == ["240 pints", "Hot. The bathroom is free."]
  expect tally_shown(tab) == nothing_sown
}

// What a key may have been pressed for, before it begins to repeat.
type Purpose = a_move | a_notice | an_earlier_stroke

test "a key that's held down never ends a trellis, whatever it was pressed for" {
  set_time_limit(2m)
  (purpose, chord) = (each(Purpose.all), each("escape", "enter", "space", "ctrl z"))
  tab = open_packet()
  tab.store(:unsent, "packet", "nonsense", is_heard: false)
  tab.reload()
  tab.click("Frame")
  hold_still(tab, 0s)
  match purpose {
    :a_move => tab.press_in("Move Grandmother", "space")
    :a_notice => tab.focus("Dismiss")
    :an_earlier_stroke => tab.focus(css("#bed"))
  }

  held = chord.words().list()
  for key in held { tab.key_down(key) }
  if not tab.is_visible(role(:button, "Finish")) { hold_still(tab, 0s) }
  before = (tank_shown(tab), tally_shown(tab))
  for _ in 0..3 { tab.key_repeat(held[held.size - 1]) }
  for key in held { tab.key_up(key) }
  expect tab.is_visible(role(:button, "Finish")) and (tank_shown(tab), tally_shown(tab)) == before
}
