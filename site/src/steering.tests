import test_tabs { BrowserTab, becomes_true, css, wait }
import ./helpers/eyes {
  advice_shown, bather_shown, color_in_bed, is_green, is_painted, queue_shown, shares_in_words,
  shares_shown, tally_shown, tank_shown,
}
import ./helpers/hands { hold_still, open_packet, open_with_trellis }
import ./rules/stroke { Spacing }

with test_tabs

test "a border can be drawn with the keyboard" {
  tab = open_packet()
  tab.focus(css("#bed"))
  tab.key_down("space")
  tab.key_repeat("space")
  tab.key_up("space")
  tab.key_down("right")
  wait(3s)
  tab.key_up("right")
  tab.press("space")
  expect is_green(color_in_bed(tab, 700.0, 310.0))
  expect tally_shown(tab) == "1 sowing · 174 pints of hot water · 0 cases of frost"
}

test "moving the focus away turns the shower off" {
  tab = open_packet()
  tab.press_in(css("#bed"), "space")
  tab.press("tab")
  wait(6s)
  expect tally_shown(tab) == "1 sowing · 24 pints of hot water · 0 cases of frost"
}

test "a wreath can be hurried with the keyboard, and all six get a modest sprig" {
  tab = open_packet()
  tab.set_frame_rate(20)
  tab.click("Wreath")
  tab.press_in(css("#bed"), "space")
  tab.key_down("shift")
  for arrow in ["right", "down", "left", "up"] {
    tab.key_down(arrow)
    wait(400ms)
    tab.key_up(arrow)
  }

  expect bather_shown(tab) == "Uncle"
  tab.press("space")
  expect advice_shown(tab)[0] == "A fair crop. Nobody is satisfied."
}

// Goes to and fro across the bed until all six have stepped in.
fn hurry_through_queue(tab: BrowserTab) {
  tab.key_down("shift")
  for arrow in ["right", "left"] {
    if shares_in_words(tab).size == 6 { break }
    tab.key_down(arrow)
    _ = becomes_true(700ms, () => shares_in_words(tab).size == 6)
    tab.key_up(arrow)
  }

  tab.key_up("shift")
  expect shares_in_words(tab).size == 6
}

test "at every spacing, the keyboard can hurry through all six turns, or linger and freeze the rest" {
  set_time_limit(2m)
  (spacing, lingers) = (each(Spacing.all), each(false, true))
  tab = open_packet()
  tab.click(spacing.label)
  tab.press_in(css("#bed"), "space")
  if lingers { wait(5s) }
  tab.set_frame_rate(20)
  hurry_through_queue(tab)
  tab.press("space")
  expect advice_shown(tab)[0]
    == if lingers {
      "For best results, grow Grandmother alone."
    } else {
      "A fair crop. Nobody is satisfied."
    }
}

test "the hint about the keys doesn't cover the picture, in any window" {
  tab = open_packet()
  tab.click(each("None", "Ring"))
  tab.press_in(css("#bed"), "right")
  for (width, height) in [(340, 700), (844, 390), (800, 1100), (1280, 800), (1920, 1080)] {
    tab.resize(width, height)
    hint = tab.bounding_box(css("#keys"))
    expect not hint.overlaps(tab.bounding_box(css("#bed")))
    expect hint.y >= tab.bounding_box(css(".packet")).y
  }
}

fn hold_key(tab: BrowserTab, key: Str, time: Duration) {
  tab.key_down(key)
  wait(time)
  tab.key_up(key)
}

test "on a trellis Space rests the shower, the arrows then do nothing, and Enter finishes" {
  tab = open_packet()
  tab.press_in("Ring", "enter")
  while not tab.is_focused(css("#bed")) { tab.press("shift+tab") }
  tab.press("space")
  wait(1s)
  tab.press("space")
  hold_key(tab, "right", 3s)
  expect tank_shown(tab) == ["186 pints", "Hot. Grandmother is in."]
  expect is_painted(tab, 410.0, -15.0, layer: "#spray")  // The shower is still over the ring's top.
  tab.press("enter")
  expect tally_shown(tab) == "1 sowing · 74 pints of hot water · 0 cases of frost"
}

test "any arrow goes forward, for longer than the bed is wide, and Space at the end finishes" {
  set_time_limit(2m)
  tab = open_with_trellis("Frame")
  hold_still(tab, 0s)
  tab.press("space")

  // At 280 a second, against 432 to a turn.
  for (arrow, time, bather) in [
    ("left", 2s, "The Teenager"),
    ("up", 1500ms, "Mother"),
    ("right", 1500ms, "Father"),
    ("down", 1500ms, "Baby"),
  ] {
    hold_key(tab, arrow, time)
    expect bather_shown(tab) == bather
  }

  hold_key(tab, "left", 4s)
  tab.press("space")
  expect tally_shown(tab) == "1 sowing · 240 pints of hot water · 3 cases of frost"
}

test "Enter finishes while the water runs, but not a freehand stroke" {
  (shape, tank) = each(("Ring", "240 pints"), ("None", "136 pints"))
  tab = open_packet()
  tab.click(shape)
  tab.press_in(css("#bed"), "space")
  wait(1s)
  tab.press("enter")
  wait(1s)
  expect tank_shown(tab)[0] == tank
}

test "moving the focus away makes a trellis wait, and Enter on a button only presses it" {
  tab = open_with_trellis("Ring")
  tab.press_in(css("#bed"), "space")
  wait(1s)
  tab.press_in("Send the first to the back", "enter")
  wait(1s)
  expect tank_shown(tab) == ["186 pints", "Hot. Grandmother is in."]
  expect queue_shown(tab).starts_with("The Teenager, ")
  tab.press_in("Undo", "enter")
  expect shares_shown(tab) == "" and tab.is_disabled("Redo")
}
