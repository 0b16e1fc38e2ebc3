import test_tabs { BrowserTab, css, wait }
import ./helpers/bitmap { Bitmap, pixels_differing }
import ./helpers/hands {
  drag_to, face_x, hold_still, move_to, open_packet, open_with_trellis, press_at,
}
import ./helpers/screen { Screenshots, packet_shown }

with test_tabs
with Screenshots = process("helpers/screenshots.py")

// The left half of the bed, which the shower and its queue have gone from.
fn behind_the_shower(tab: BrowserTab) -> Bitmap {
  picture = packet_shown(tab)
  picture.crop(0, picture.rows.size / 5, picture.width / 2, picture.rows.size * 11 / 20)
}

// The second stroke would show a plant that was kept from the first, and the third one that was
// kept from before a zoom.
test "plants look the same while their stroke is under way as once it's sown" {
  set_time_limit(2m)
  tab = open_packet()

  // At this size the bed's edge falls between pixels. One that it cut would be faded twice.
  tab.resize(3200, 1074)
  for (pause, zoom) in [(0s, 1), (5s, 1), (5s, 2)] {
    press_at(tab, 30.0, 300.0)
    move_to(tab, face_x(1), 300.0)
    wait(pause)
    move_to(tab, 782.0, 300.0)
    tab.resize(3200 / zoom, 1074, pixel_ratio: F64(zoom))
    wait(1s)
    expect tab.attribute(css("#spray"), "width") == "{900 * zoom}"
    under_way = behind_the_shower(tab)
    tab.pointer_up()

    // Until then each plant has a canvas of its own, so their soft edges round differently.
    sown = behind_the_shower(tab)
    expect pixels_differing(under_way, sown, leeway: 4) == 0
    tab.click("Undo")
  }
}

test "the little queue shows a new order while the stroke waits, and the shower stays put" {
  set_time_limit(2m)
  tab = open_with_trellis("Ring")
  hold_still(tab, 1s)
  wait(1s)
  before = packet_shown(tab)
  drag_to(tab, "Uncle", 2)
  wait(500ms)  // That's one frame.
  reordered = packet_shown(tab)
  expect pixels_differing(reordered, before) > 0

  // This stroke has Uncle second from the start.
  tab.press("escape")
  hold_still(tab, 1s)
  wait(1s)
  expect pixels_differing(reordered, packet_shown(tab)) == 0
}
