// Presses on the picture. A touch only waters, so a trellis never ends as a side effect of one.
import test_tabs { BrowserTab, css, open_blank_tab, wait }
import ./helpers/eyes { nothing_sown, tally_shown, tank_shown }
import ./helpers/hands { open_packet }

with test_tabs

fn open_on_touch_screen(width: Int, height: Int) -> BrowserTab {
  tab = open_blank_tab()
  tab.add_touch_screen()
  tab.set_frame_rate(2)
  tab.set_reduced_motion(true)
  tab.resize(width, height)
  tab.visit("/")
  tab
}

fn scroll_to_top(tab: BrowserTab) {
  tab.scroll_by(css("#bed"), 0.0, -5000.0)
  expect tab.bounding_box(css("main")).y == 0.0
}

// `x` and `y` are measured from the top of the page. A step that named the bed would first scroll
// all of it into view.
fn touch_picture(tab: BrowserTab, x: F64, y: F64, time: Duration = 0s) {
  tab.finger_down(css("main"), x, y)
  wait(time)
  tab.finger_up()
}

test "a first touch leaves a ring waiting, even where Finish comes up under the finger" {
  set_time_limit(2m)
  (width, height, x, y) =
    each((720, 540, 635.0, 500.0), (673, 641, 597.0, 591.0), (568, 320, 465.0, 281.0))
  (time, left, used) = each((1s, 186, 74), (0s, 236, 24))
  tab = open_on_touch_screen(width, height)
  tab.click("Ring")
  scroll_to_top(tab)
  touch_picture(tab, x, y, time: time)
  expect tank_shown(tab) == ["{left} pints", "Hot. Grandmother is in."]
  expect tally_shown(tab) == nothing_sown
  tab.tap("Finish")
  expect tally_shown(tab) == "1 sowing · {used} pints of hot water · 0 cases of frost"
}

// The point of the picture that's nearest to where Finish will come up.
fn nearest_to_finish(tab: BrowserTab) -> (F64, F64) {
  tab.press_in(css("#bed"), "space")
  scroll_to_top(tab)
  (bed, finish) = (tab.bounding_box(css("#bed")), tab.bounding_box("Finish"))
  tab.press("escape")
  (
    (finish.x + finish.width / 2.0).clamp(bed.x + 2.0, bed.x + bed.width - 2.0),
    (finish.y + finish.height / 2.0).clamp(bed.y + 2.0, bed.y + bed.height - 2.0),
  )
}

test "on any screen, a touch on the picture only waters" {
  set_time_limit(3m)

  // These run up to the widest window in which the tank's panel floats over the page.
  width = each(480, 600, 640, 667, 800, 1023)
  tab = open_on_touch_screen(width, 300)
  tab.click("Frame")
  for height in [300, 360, 375, 480, 600, 700] {
    tab.resize(width, height)
    (x, y) = nearest_to_finish(tab)
    tab.click("Wreath")
    scroll_to_top(tab)
    touch_picture(tab, x, y)
    expect (height, tank_shown(tab)) == (height, ["236 pints", "Hot. Grandmother is in."])
    expect tally_shown(tab) == nothing_sown and tab.bounding_box(css("main")).y == 0.0

    // The keys go to the picture and not to a button, though a finger isn't told about them.
    expect tab.is_focused(css("#bed")) and not tab.is_visible(css("#keys"))
    tab.press("escape")
  }
}

test "the right button doesn't turn the shower on" {
  tab = open_packet()
  tab.click(each("None", "Ring"))
  tab.right_click(css("#bed"))
  expect tally_shown(tab) == nothing_sown and tab.is_disabled("Undo")
  expect tank_shown(tab) == ["240 pints", "Hot. The bathroom is free."]
}
