// A press does one thing, so a trellis never ends as a side effect of one.
import test_tabs { BrowserTab, css, open_blank_tab, wait }
import ./hands { tally_shown, tank_shown }

with test_tabs

const nothing_sown = "Contents: six relatives. Towels included."

fn open_on_touch_screen(width: Int, height: Int) -> BrowserTab {
  tab = open_blank_tab()
  tab.add_touch_screen()
  tab.set_frame_rate(2)
  tab.set_reduced_motion(true)
  tab.resize(width, height)
  tab.visit("/")
  tab
}

fn scroll_to_top(tab: BrowserTab) { tab.scroll_by(css("#bed"), 0.0, -5000.0) }

// `x` and `y` are measured from the corner of the screen.
fn touch_picture(tab: BrowserTab, x: F64, y: F64, time: Duration = 0s) {
  bed = tab.bounding_box(css("#bed"))
  tab.finger_down(css("#bed"), x - bed.x, y - bed.y)
  wait(time)
  tab.finger_up()
}

test "a first touch leaves a ring waiting, even where Finish comes up under the finger" {
  set_time_limit(2m)
  (width, height, x, y) =
    each((720, 540, 635.0, 500.0), (673, 641, 597.0, 591.0), (568, 320, 465.0, 281.0))
  (time, left, used) = each((1s, 186, 74), (0s, 236, 24))
  tab = open_on_touch_screen(width, height)
  tab.click("Ring")
  scroll_to_top(tab)
  touch_picture(tab, x, y, time: time)
  expect tank_shown(tab) == ["{left} pints", "Hot. Grandmother is in."]
  expect tally_shown(tab) == nothing_sown
  tab.tap("Finish")
  expect tally_shown(tab) == "1 sowing · {used} pints of hot water · 0 cases of frost"
}
