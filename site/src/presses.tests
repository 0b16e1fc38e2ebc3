// A press does one thing, so a trellis never ends as a side effect of one.
import test_tabs { BrowserTab, css, open_blank_tab, role, wait }
import ./helpers/eyes { nothing_sown, queue_shown, tally_shown, tank_shown }
import ./helpers/hands { hold_still, open_packet, open_with_trellis }

with test_tabs

fn open_on_touch_screen(width: Int, height: Int) -> BrowserTab {
  tab = open_blank_tab()
  tab.add_touch_screen()
  tab.set_frame_rate(2)
  tab.set_reduced_motion(true)
  tab.resize(width, height)
  tab.visit("/")
  tab
}

fn scroll_to_top(tab: BrowserTab) {
  tab.scroll_by(css("#bed"), 0.0, -5000.0)
  expect tab.bounding_box(css("main")).y == 0.0
}

// `x` and `y` are measured from the top of the page. A step that named the bed would first scroll
// all of it into view.
fn touch_picture(tab: BrowserTab, x: F64, y: F64, time: Duration = 0s) {
  tab.finger_down(css("main"), x, y)
  wait(time)
  tab.finger_up()
}

test "a first touch leaves a ring waiting, even where Finish comes up under the finger" {
  set_time_limit(2m)
  (width, height, x, y) =
    each((720, 540, 635.0, 500.0), (673, 641, 597.0, 591.0), (568, 320, 465.0, 281.0))
  (time, left, used) = each((1s, 186, 74), (0s, 236, 24))
  tab = open_on_touch_screen(width, height)
  tab.click("Ring")
  scroll_to_top(tab)
  touch_picture(tab, x, y, time: time)
  expect tank_shown(tab) == ["{left} pints", "Hot. Grandmother is in."]
  expect tally_shown(tab) == nothing_sown
  tab.tap("Finish")
  expect tally_shown(tab) == "1 sowing · {used} pints of hot water · 0 cases of frost"
}

// The point of the picture that's nearest to where Finish will come up.
fn nearest_to_finish(tab: BrowserTab) -> (F64, F64) {
  tab.press_in(css("#bed"), "space")
  scroll_to_top(tab)
  (bed, finish) = (tab.bounding_box(css("#bed")), tab.bounding_box("Finish"))
  tab.press("escape")
  (
    (finish.x + finish.width / 2.0).clamp(bed.x + 2.0, bed.x + bed.width - 2.0),
    (finish.y + finish.height / 2.0).clamp(bed.y + 2.0, bed.y + bed.height - 2.0),
  )
}

test "on any screen, a touch on the picture only waters" {
  set_time_limit(3m)

  // These run up to the widest window in which the tank's panel floats over the page.
  width = each(480, 600, 640, 667, 800, 1023)
  tab = open_on_touch_screen(width, 300)
  tab.click("Frame")
  for height in [300, 360, 375, 480, 600, 700] {
    tab.resize(width, height)
    (x, y) = nearest_to_finish(tab)
    tab.click("Wreath")
    scroll_to_top(tab)
    touch_picture(tab, x, y)
    expect (height, tank_shown(tab)) == (height, ["236 pints", "Hot. Grandmother is in."])
    expect tally_shown(tab) == nothing_sown and tab.bounding_box(css("main")).y == 0.0

    // The keys go to the picture and not to a button, though a finger isn't told about them.
    expect tab.is_focused(css("#bed")) and not tab.is_visible(css("#keys"))
    tab.press("escape")
  }
}

test "Escape calls off a move however long it's held, and a fresh press abandons the stroke" {
  tab = open_with_trellis("Frame")
  hold_still(tab, 1s)
  tab.press_in("Move Grandmother", "space")
  tab.press("down")
  expect tab.attribute("Move Grandmother", "aria-pressed") == "true"
  tab.key_down("escape")
  for _ in 0..3 { tab.key_repeat("escape") }
  tab.key_up("escape")
  expect tab.attribute("Move Grandmother", "aria-pressed") == "false"
  expect queue_shown(tab) == "Grandmother, The Teenager, Mother, Father, Baby, Uncle"
  expect tank_shown(tab) == ["186 pints", "Hot. Grandmother is in."]
  tab.press("escape")
  expect tank_shown(tab) == ["240 pints", "Hot. The bathroom is free."]
  expect tally_shown(tab) == nothing_sown
}

// What a key may have been pressed for, before it begins to repeat.
type Purpose = a_move | a_notice | an_earlier_stroke

test "a key that's held down never ends a trellis, whatever it was pressed for" {
  set_time_limit(2m)
  (purpose, keys) = (each(Purpose.all), each("escape", "enter", "space", "ctrl z"))
  tab = open_packet()
  tab.store(:unsent, "packet", "nonsense", is_heard: false)
  tab.reload()
  tab.click("Frame")
  hold_still(tab, 0s)
  match purpose {
    :a_move => tab.press_in("Move Grandmother", "space")
    :a_notice => tab.focus("Dismiss")
    :an_earlier_stroke => tab.focus(css("#bed"))
  }

  held = keys.words().list()
  for key in held { tab.key_down(key) }
  if not tab.is_visible(role(:button, "Finish")) { hold_still(tab, 0s) }
  before = (tank_shown(tab), tally_shown(tab))
  for _ in 0..3 { tab.key_repeat(held[held.size - 1]) }
  for key in held { tab.key_up(key) }
  expect tab.is_visible(role(:button, "Finish")) and (tank_shown(tab), tally_shown(tab)) == before
}
