import test_tabs { BrowserTab, css, wait }
import ./helpers/eyes {
  advice_shown, bather_shown, shares_in_words, shares_shown, tally_shown, tank_shown,
}
import ./helpers/hands { hold_still, move_to, open_packet, press_at }

with test_tabs

fn is_in_window(tab: BrowserTab, target: Str, width: Int, height: Int) -> Bool {
  box = tab.bounding_box(target)
  box.width > 0.0
    and box.x >= 0.0
    and box.y >= 0.0
    and box.x + box.width <= F64(width)
    and box.y + box.height <= F64(height)
}

test "during any stroke on a small screen, the tank is in view and clear of the picture" {
  set_time_limit(2m)
  (shape, (width, height)) =
    (each("None", "Ring"), each((390, 800), (320, 568), (844, 390), (800, 1100), (1280, 600)))
  tab = open_packet()
  tab.resize(width, height)
  tab.click(shape)
  tab.focus(css("#bed"))
  bed = tab.bounding_box(css("#bed"))
  tab.finger_down(css("#bed"), 100.0, 100.0)
  wait(1s)
  if shape == "Ring" { tab.finger_up() }
  expect tank_shown(tab) == ["186 pints", "Hot. Grandmother is in."]
  expect tab.bounding_box(css("#bed")) == bed and not bed.overlaps(tab.bounding_box(css(".tank")))
  for part in [css("#bed"), css(".reading strong"), css(".reading span")] {
    expect (part, is_in_window(tab, part, width, height)) == (part, true)
  }

  if shape == "Ring" {
    expect is_in_window(tab, "Finish", width, height)
    tab.tap("Finish")
  } else {
    tab.finger_up()
  }

  expect tally_shown(tab) == "1 sowing · 74 pints of hot water · 0 cases of frost"
}

fn expect_all_in_window(tab: BrowserTab) {
  for part in [".packet", ".queue", ".shelf"] { expect is_in_window(tab, css(part), 1440, 1000) }
  expect tab.bounding_box(css("main")).height <= 1000.0
    and not tab.overflows_horizontally(css("html"))
}

test "everything fits a screen of 1440 by 1000, with a complaint or in the middle of a stroke" {
  tab = open_packet()
  tab.resize(1440, 1000)
  tab.click("Word")
  tab.type("Your word", "BIRTHDAYS")
  expect_all_in_window(tab)
  tab.type("Your word", "BIRTHDAY")
  hold_still(tab, 1s)
  expect_all_in_window(tab)
  expect tab.has_text(css("[aria-label=Trellis]"), "choose who goes in next")
}

test "the last pint is still hot, and goes to whoever is next" {
  set_time_limit(2m)
  tab = open_packet()
  tab.set_frame_rate(10)
  press_at(tab, 400.0, 300.0)
  wait(4700ms)
  expect tank_shown(tab) == ["1 pint", "Hot. Grandmother is in."]
  tab.pointer_up()
  wait(1s)  // The rest are rinsed.
  expect shares_in_words(tab) == ["239 pints", "1 pint", "0 pints", "0 pints", "0 pints", "0 pints"]
  expect advice_shown(tab)[0] == "Do not sow Mother behind Grandmother."
  expect tally_shown(tab) == "1 sowing · 240 pints of hot water · 4 cases of frost"
}

test "the tank and the queue show who has had how much, and the tank refills" {
  tab = open_packet()
  expect tank_shown(tab) == ["240 pints", "Hot. The bathroom is free."]
  press_at(tab, 30.0, 300.0)
  wait(2s)  // The shower runs 50 pints a second, on top of a rinse of 4.
  move_to(tab, 200.0, 300.0)
  expect shares_in_words(tab) == ["104 pints", "4 pints"]
  expect tank_shown(tab) == ["132 pints", "Hot. The Teenager is in."]
  expect tab.attribute(css(".hot-water"), "height") == "29.7"
  expect bather_shown(tab) == "The Teenager"
  wait(3s)
  expect tank_shown(tab) == ["0 pints", "Stone cold. The Teenager is in."]
  tab.pointer_up()
  wait(1s)
  expect shares_shown(tab) == "104 136 0 0 0 0"
  expect tank_shown(tab)[0] == "240 pints"
}
