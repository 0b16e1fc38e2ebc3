// A word on a trellis.
import test_tabs { BrowserTab, css, role, wait }
import ./helpers/eyes {
  advice_shown, color_in_bed, is_blue, is_green, is_painted, shares_shown, tally_shown, tank_shown,
}
import ./helpers/hands { go_forward, hold_still, open_packet, open_with_word, press_at, sow_posy }
import ./rules/figures { Placing, put_up }
import ./rules/word { spelled }

with test_tabs

fn complaint_shown(tab: BrowserTab) -> Text { tab.texts(css("#complaint")).join("") }

test "HELLO runs from blooms to twigs" {
  set_time_limit(2m)
  wire = put_up(spelled("HELLO"), Placing { size: 100 })
  turn = wire.step_length * F64(wire.trellis.steps_per_turn)
  tab = open_with_word("hello")
  tab.set_frame_rate(5)
  press_at(tab, 400.0, 300.0)
  for distance in [turn / 2.0, turn, turn, turn] {
    go_forward(tab, distance)
    wait(1200ms)
  }

  tab.press("enter")
  expect shares_shown(tab) == "64 64 64 48 0 0"
  expect advice_shown(tab)[0] == "Do not sow Baby behind Grandmother."
  expect tally_shown(tab) == "1 sowing · 240 pints of hot water · 2 cases of frost"

  // The H's first upright, the second L's foot, and the far side of the O.
  expect is_green(color_in_bed(tab, 36.0, 250.0))
  expect is_blue(color_in_bed(tab, 605.0, 438.0)) and is_blue(color_in_bed(tab, 784.0, 310.0))
}

test "a word is put up in capitals, and anything else gets a complaint and grows nothing" {
  set_time_limit(2m)
  tab = open_with_word(" Birthday ")
  expect complaint_shown(tab) == "" and is_painted(tab, 36.0, 310.0, layer: "#wire")
  for (typed, complaint) in [
    ("BIRTHDAYS", "Up to eight letters, digits or spaces."),
    ("Zoë", "Up to eight letters, digits or spaces."),
    ("   ", "Type a word."),
  ] {
    tab.type("Your word", typed)
    expect complaint_shown(tab) == complaint and tab.count(css("#wire")) == 0
    hold_still(tab, 1s)
    for key in ["space", "enter"] { tab.press(key) }
    expect tank_shown(tab) == ["240 pints", "Hot. The bathroom is free."]
      and tab.is_disabled("Undo")
  }
}

test "typing in the word's box never starts, finishes or undoes a stroke" {
  tab = open_packet()
  for _ in 0..2 { sow_posy(tab) }
  tab.click("Undo")
  tab.click("Word")
  tab.type("Your word", "A Z")
  for key in ["space", "enter", "left", "escape", "ctrl+z", "ctrl+y", "ctrl+shift+z"] {
    tab.press_in("Your word", key)
    expect (key, tally_shown(tab)) == (key, "1 sowing · 24 pints of hot water · 0 cases of frost")
    expect not tab.is_visible(role(:button, "Finish"))
  }

  tab.type("Your word", "I")
  hold_still(tab, 0s)
  expect tab.is_disabled("Your word") and tab.is_visible(role(:button, "Finish"))
}
