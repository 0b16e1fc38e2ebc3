// Ways for the page tests to open the page and draw. Places are in the bed's own coordinates.
import test_tabs { BrowserTab, css, open_blank_tab, wait }
import ./eyes { tally_shown, zoom }

// At this rate, each frame runs 25 pints, and a long shower is quick to test.
pub fn open_packet(browser: Str = "tab") -> BrowserTab {
  tab = open_blank_tab(browser: browser)
  tab.set_frame_rate(2)
  tab.set_reduced_motion(true)  // This skips the demonstration.
  tab.visit("/")
  tab
}

pub fn move_to(tab: BrowserTab, x: F64, y: F64) {
  scale = zoom(tab)
  tab.point_at(css("#bed"), x * scale, y * scale)
}

pub fn press_at(tab: BrowserTab, x: F64, y: F64) {
  move_to(tab, x, y)
  tab.pointer_down()
}

// Where the face at this place in the queue comes up, in a border that `sow_border` draws.
pub fn face_x(place: Int) -> F64 { 90.0 + 126.0 * F64(place) }

// Draws from left to right in no time at all, but for a pause in the middle of one turn.
pub fn sow_border(tab: BrowserTab, y: F64, pause: Duration = 0s, place: Int = 0) {
  press_at(tab, 30.0, y)
  move_to(tab, face_x(place), y)
  wait(pause)
  move_to(tab, 782.0, y)
  tab.pointer_up()
}

pub fn hold_still(tab: BrowserTab, time: Duration, x: F64 = 400.0) {
  press_at(tab, x, 300.0)
  wait(time)
  tab.pointer_up()
}

// A tap, which uses 24 pints.
pub fn sow_posy(tab: BrowserTab) { hold_still(tab, 0s) }

pub fn open_with_trellis(shape: Str, size: Int = 100) -> BrowserTab {
  tab = open_packet()
  tab.click(shape)
  tab.type("Size", "{size}")
  tab
}

pub fn open_with_word(typed: Str, spacing: Str = "Lettering", size: Int = 100) -> BrowserTab {
  tab = open_with_trellis("Word", size: size)
  tab.click(spacing)
  tab.type("Your word", typed)
  tab
}

// Moves a pointer that's at (400, 300) to and fro, this far in all, and leaves it there.
pub fn go_forward(tab: BrowserTab, distance: F64) {
  for _ in 0..4 {
    move_to(tab, 400.0 + distance / 8.0, 300.0)
    move_to(tab, 400.0, 300.0)
  }
}

// Drags a relative to this place in the queue, counting from 1.
pub fn drag_to(tab: BrowserTab, name: Str, place: Int) {
  tab.drag(css("strong", text: name), css(".queue li:nth-child({place}) strong"))
}

pub fn take_shower_away(tab: BrowserTab) { tab.hover("Send the first to the back") }

// The tally after each of so many clicks.
pub fn tallies_after(tab: BrowserTab, button: Str, clicks: Size) -> List<Text> {
  List.filled_by(clicks, _ => {
    tab.click(button)
    tally_shown(tab)
  })
}
