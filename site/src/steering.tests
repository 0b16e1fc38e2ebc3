import test_tabs { BrowserTab, becomes_true, css, wait }
import ./hands { advice_shown, color_in_bed, is_green, open_packet, tally_shown }
import ./rules/stroke { Spacing }

with test_tabs

test "a border can be drawn with the keyboard" {
  tab = open_packet()
  tab.focus(css("#bed"))
  tab.key_down("space")
  tab.key_repeat("space")
  tab.key_up("space")
  tab.key_down("right")
  wait(3s)
  tab.key_up("right")
  tab.press("space")
  expect is_green(color_in_bed(tab, 700.0, 310.0))
  expect tally_shown(tab) == "1 sowing · 174 pints of hot water · 0 cases of frost"
}

test "moving the focus away turns the shower off" {
  tab = open_packet()
  tab.press_in(css("#bed"), "space")
  tab.press("tab")
  wait(6s)
  expect tally_shown(tab) == "1 sowing · 24 pints of hot water · 0 cases of frost"
}

test "a wreath can be hurried with the keyboard, and all six get a modest sprig" {
  tab = open_packet()
  tab.set_frame_rate(20)
  tab.click("Wreath")
  tab.press_in(css("#bed"), "space")
  tab.key_down("shift")
  for arrow in ["right", "down", "left", "up"] {
    tab.key_down(arrow)
    wait(400ms)
    tab.key_up(arrow)
  }

  expect tab.texts(css(".bathing strong")) == ["Uncle"]
  tab.press("space")
  expect advice_shown(tab)[0] == "A fair crop. Nobody is satisfied."
}

// Goes to and fro across the bed until all six have stepped in.
fn hurry_through_queue(tab: BrowserTab) {
  tab.key_down("shift")
  for arrow in ["right", "left"] {
    if tab.count(css(".share")) == 6 { break }
    tab.key_down(arrow)
    _ = becomes_true(700ms, () => tab.count(css(".share")) == 6)
    tab.key_up(arrow)
  }

  tab.key_up("shift")
  expect tab.count(css(".share")) == 6
}

test "at every spacing, the keyboard can hurry through all six turns, or linger and freeze the rest" {
  set_time_limit(2m)
  (spacing, lingers) = (each(Spacing.all), each(false, true))
  tab = open_packet()
  tab.click(spacing.label)
  tab.press_in(css("#bed"), "space")
  if lingers { wait(5s) }
  tab.set_frame_rate(20)
  hurry_through_queue(tab)
  tab.press("space")
  expect advice_shown(tab)[0]
    == if lingers {
      "For best results, grow Grandmother alone."
    } else {
      "A fair crop. Nobody is satisfied."
    }
}

test "the hint about the keys doesn't cover the picture, in any window" {
  tab = open_packet()
  tab.press_in(css("#bed"), "right")
  for (width, height) in [(340, 700), (844, 390), (800, 1100), (1280, 800), (1920, 1080)] {
    tab.resize(width, height)
    hint = tab.bounding_box(css("#keys"))
    expect not hint.overlaps(tab.bounding_box(css("#bed")))
    expect hint.y >= tab.bounding_box(css(".packet")).y
  }
}
