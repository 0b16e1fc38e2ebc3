import test_tabs { BrowserTab, TestColor, becomes_true, css, open_tab, wait }
import ./helpers/downloads { saved_picture }
import ./helpers/eyes { advice_shown, is_painted, tally_shown, tank_shown }
import ./helpers/hands { move_to, open_packet, press_at, sow_border }

with test_tabs

test "the packet is printed on cream paper" {
  tab = open_tab("/")
  expect tab.color_at(css("#paper"), 3.0, 3.0) == TestColor { r: 243, g: 230, b: 196, a: 255 }
}

test "the page fits any window, and the picture survives a change of size" {
  tab = open_packet()
  sow_border(tab, 300.0)
  for (width, height) in [(340, 700), (800, 1100), (1040, 700), (1920, 1080)] {
    tab.resize(width, height)
    expect not tab.overflows_horizontally(css("html"))
    expect is_painted(tab, 700.0, 300.0) and not is_painted(tab, 700.0, 400.0)
  }
}

test "nothing that someone does at random breaks the page" {
  set_time_limit(3m)
  tab = open_packet()
  sow_border(tab, 300.0)
  tab.run_random_steps(40)
  expect tab.count(css(".bather")) == 6
}

// A real hand wanders, and lets go late.
fn empty_the_tank(tab: BrowserTab, x: F64, wander: F64, delay: Duration) {
  press_at(tab, x, 300.0)
  move_to(tab, x + wander, 300.0 - wander)
  expect becomes_true(6s, () => tank_shown(tab)[0] == "0 pints")
  wait(delay)
  move_to(tab, x, 300.0)
  tab.pointer_up()
}

test "the first packet in README.md comes out as it says" {
  set_time_limit(2m)
  (wander, delay) = each((0.0, 0s), (25.0, 3s))
  tab = open_tab("/")
  tab.set_frame_rate(2)
  empty_the_tank(tab, 410.0, wander, delay)
  first = advice_shown(tab)
  expect first[0] == "For best results, grow Grandmother alone."
    and first.has("Uncle tolerates cold.")
  expect tally_shown(tab) == "1 sowing · 240 pints of hot water · 5 cases of frost"
  tab.click("Send the first to the back")
  empty_the_tank(tab, 150.0, wander, delay)
  expect advice_shown(tab)[0] == "For best results, grow the Teenager alone."
  expect tally_shown(tab) == "2 sowings · 480 pints of hot water · 10 cases of frost"
  tab.click("Undo")
  expect advice_shown(tab) == first and not saved_picture(tab).is_empty()
}
