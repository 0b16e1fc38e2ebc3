import test_tabs { BrowserTab, TestColor, css, open_tab, wait }
import ./helpers/eyes {
  advice_shown, bather_shown, color_in_bed, is_painted, queue_shown, shares_in_words, shares_shown,
  tally_shown, tank_shown,
}
import ./helpers/hands { drag_to, hold_still, move_to, open_packet, press_at, sow_border, sow_posy }

with test_tabs

test "the packet is printed on cream paper" {
  tab = open_tab("/")
  expect tab.color_at(css("#paper"), 3.0, 3.0) == TestColor { r: 243, g: 230, b: 196, a: 255 }
}

test "the queue is reordered by its button, or by dragging" {
  tab = open_tab("/")
  tab.click("Send the first to the back")
  expect queue_shown(tab) == "The Teenager, Mother, Father, Baby, Uncle, Grandmother"
  drag_to(tab, "Uncle", 1)
  expect queue_shown(tab) == "Uncle, The Teenager, Mother, Father, Baby, Grandmother"
}

test "the tank and the queue show who has had how much, and the tank refills" {
  tab = open_packet()
  expect tank_shown(tab) == ["240 pints", "Hot. The bathroom is free."]
  press_at(tab, 30.0, 300.0)
  wait(2s)  // The shower runs 50 pints a second, on top of a rinse of 4.
  move_to(tab, 200.0, 300.0)
  expect shares_in_words(tab) == ["104 pints", "4 pints"]
  expect tank_shown(tab) == ["132 pints", "Hot. The Teenager is in."]
  expect tab.attribute(css(".hot-water"), "height") == "29.7"
  expect bather_shown(tab) == "The Teenager"
  wait(3s)
  expect tank_shown(tab) == ["0 pints", "Stone cold. The Teenager is in."]
  tab.pointer_up()
  wait(1s)
  expect shares_shown(tab) == "104 136 0 0 0 0"
  expect tank_shown(tab)[0] == "240 pints"
}

test "the spacing sets the length of a turn" {
  tab = open_packet()
  for (spacing, bather) in [
    ("Lettering", "Father"), ("Border", "Mother"), ("Wreath", "The Teenager"),
  ] {
    tab.click(spacing)
    press_at(tab, 100.0, 300.0)
    move_to(tab, 380.0, 300.0)
    expect bather_shown(tab) == bather
    tab.pointer_up()
  }
}

test "a new order applies to the next stroke, and not to the one that's running" {
  tab = open_packet()
  press_at(tab, 30.0, 300.0)
  tab.press_in("Send the first to the back", "enter")
  expect bather_shown(tab) == "Grandmother"
  tab.pointer_up()
  press_at(tab, 30.0, 100.0)
  expect bather_shown(tab) == "The Teenager"
}

test "the page fits any window, and the picture survives a change of size" {
  tab = open_packet()
  sow_border(tab, 300.0)
  for (width, height) in [(340, 700), (800, 1100), (1040, 700), (1920, 1080)] {
    tab.resize(width, height)
    expect not tab.overflows_horizontally(css("html"))
    expect is_painted(tab, 700.0, 300.0) and not is_painted(tab, 700.0, 400.0)
  }
}

test "nothing that someone does at random breaks the page" {
  set_time_limit(3m)
  tab = open_packet()
  sow_border(tab, 300.0)
  tab.run_random_steps(40)
  expect tab.count(css(".bather")) == 6
}

// Whether there's ink far along the line of advice that's printed beside Uncle's face.
fn is_uncles_note_long(tab: BrowserTab) -> Bool {
  List
    .filled_by(14, i => color_in_bed(tab, 685.0 + 3.0 * F64(i), 773.0, layer: "#paper"))
    .any(color => color.r < 170)
}

test "the note that's printed beside a face is that relative's" {
  tab = open_packet()
  expect is_uncles_note_long(tab)  // "Uncle appears without being sown."
  sow_border(tab, 300.0, pause: 5s)
  expect not is_uncles_note_long(tab)  // "Uncle tolerates cold."
}

test "the headline doesn't deny an earlier stroke's frost" {
  (taps, tally) = each((0, "2 sowings · 314"), (1, "3 sowings · 338"))
  tab = open_packet()
  hold_still(tab, 5s)
  tab.click("Send the first to the back")
  for _ in 0..taps { sow_posy(tab) }
  hold_still(tab, 1s, x: 150.0)
  expect tally_shown(tab) == "{tally} pints of hot water · 5 cases of frost"
  expect advice_shown(tab)[0] == "No further frost, but keep an eye on the Teenager."
}

test "frost that has been dug up doesn't count" {
  tab = open_packet()
  hold_still(tab, 5s)
  tab.click("Dig it all up")
  hold_still(tab, 1s)
  expect tally_shown(tab) == "1 sowing · 74 pints of hot water · 0 cases of frost"
  expect advice_shown(tab)[0] == "No frost, but keep an eye on Grandmother."
}

test "a note gets firmer once it's a habit, and softens again when that's undone" {
  set_time_limit(2m)
  tab = open_packet()
  for _ in 0..5 { hold_still(tab, 5s) }
  expect tally_shown(tab) == "5 sowings · 1,200 pints of hot water · 25 cases of frost"
  expect advice_shown(tab)[1] == "Grandmother now holds up the wall."
  for _ in 0..2 { tab.click("Undo") }
  expect advice_shown(tab)[1] == "Grandmother now holds up the wall."
  tab.click("Undo")
  expect advice_shown(tab)[1] == "Grandmother should not be hurried."
  expect tally_shown(tab) == "2 sowings · 480 pints of hot water · 10 cases of frost"
}
