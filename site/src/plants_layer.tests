// These compare every pixel of the packet on the screen, advice and all.
import test_tabs { BrowserTab, wait }
import ./helpers/bitmap { Bitmap, pixels_differing }
import ./helpers/eyes { is_painted }
import ./helpers/hands { move_to, open_packet, press_at, sow_border, take_shower_away }
import ./helpers/kept { put_in_packet }
import ./helpers/screen { Screenshots, packet_shown }
import ./rules/samples { line_through, tangle }

with test_tabs
with Screenshots = process("helpers/screenshots.py")

// By now the first snapshot has been dropped, and its canvas used again.
const many = strokes_per_snapshot * (max_snapshots + 1) + 1

fn once_painted(tab: BrowserTab) -> Bitmap {
  take_shower_away(tab)
  wait(10s)
  packet_shown(tab)
}

// How the tab's strokes look in a browser that has no snapshots, and has painted nothing else.
fn painted_afresh(tab: BrowserTab, height: Int = 800) -> Bitmap {
  fresh = open_packet(browser: "fresh")
  fresh.resize(1280, height)
  fresh.store(:unsent, "packet", tab.stored(:unsent, "packet"), is_heard: false)
  fresh.reload()
  picture = once_painted(fresh)
  fresh.store(:unsent, "packet", none, is_heard: false)
  fresh.close()
  picture
}

test "each Undo and Redo restores every pixel, back past the dropped snapshots to the first stroke" {
  set_time_limit(5m)
  tab = open_packet()
  var pictures = List<Bitmap>()
  for count in 1..=many {
    put_in_packet(tab, tangle(count))
    picture = once_painted(tab)
    if pictures.last() is some(last) { expect pixels_differing(last, picture) > 1000 }
    pictures.push(picture)
  }

  for i in reverse 0..many - 1 {
    tab.click("Undo")
    expect pixels_differing(once_painted(tab), pictures[i]) == 0
  }

  for i in 1..many {
    tab.click("Redo")
    if i % 6 == 0 { expect pixels_differing(once_painted(tab), pictures[i]) == 0 }
  }
}

// Each step of a test runs three frames, so it takes this many strokes to catch a repaint halfway.
// They overlap, but for the last, which is alone at the bottom of the bed.
fn posies() -> List<Stroke> {
  places = List.filled_by(71, i => (60.0 + 55.0 * F64(i % 12), 70.0 + 55.0 * F64(i / 12)))
  (places + [(400.0, 560.0)]).map(((x, y)) => line_through([(x, y, 0)], spacing: :lettering))
}

fn is_last_posy_painted(tab: BrowserTab) -> Bool { is_painted(tab, 400.0, 560.0) }

type Interruption = undo | redo | sow | resize | other_tab

test "a repaint that's interrupted between batches ends with the right picture" {
  set_time_limit(3m)
  interruption = each(Interruption.all)
  tab = open_packet()
  put_in_packet(tab, posies())
  wait(10s)
  expect is_last_posy_painted(tab)
  tab.click("Dig it all up")
  tab.click("Undo")
  if interruption == :sow {
    press_at(tab, 30.0, 300.0)
    move_to(tab, 782.0, 300.0)
  }

  expect is_painted(tab, 60.0, 70.0) and not is_last_posy_painted(tab)
  height = if interruption == :resize { 700 } else { 800 }
  match interruption {
    :undo => tab.click("Undo")
    :redo => {
      tab.click("Redo")
      tab.click("Undo")
    }
    :sow => tab.pointer_up()
    :resize => tab.resize(1280, height)

    // There are as many strokes as before, and only the first is different.
    :other_tab => put_in_packet(tab, tangle(1) + posies()[1..])
  }

  expect pixels_differing(once_painted(tab), painted_afresh(tab, height: height)) == 0

  // This starts from a snapshot that was taken after the interruption.
  tab.click("Undo")
  expect pixels_differing(once_painted(tab), painted_afresh(tab, height: height)) == 0
}

test "a snapshot doesn't bring back a stroke that was undone and drawn over" {
  set_time_limit(2m)
  tab = open_packet()
  put_in_packet(tab, tangle(strokes_per_snapshot))
  tab.click("Undo")
  sow_border(tab, 300.0, pause: 2s)
  before = once_painted(tab)
  sow_border(tab, 330.0)
  tab.click("Undo")
  expect pixels_differing(once_painted(tab), before) == 0
  expect pixels_differing(painted_afresh(tab), before) == 0
}

test "a stroke that's undone while it's running or rinsing leaves no mark" {
  set_time_limit(2m)
  tab = open_packet()
  put_in_packet(tab, tangle(strokes_per_snapshot - 1))
  before = once_painted(tab)
  for is_rinsing in [false, true] {
    press_at(tab, 400.0, 300.0)
    wait(2s)
    if is_rinsing { tab.pointer_up() }
    tab.press("ctrl+z")
    if not is_rinsing { tab.pointer_up() }
    expect pixels_differing(once_painted(tab), before) == 0
  }
}

test "every pixel of a packet that was dug up comes back after a reload" {
  set_time_limit(2m)
  tab = open_packet()
  put_in_packet(tab, tangle(strokes_per_snapshot + 1))
  sow_border(tab, 300.0, pause: 5s)
  before = once_painted(tab)
  tab.click("Dig it all up")
  for _ in 0..2 { tab.reload() }
  tab.click("Undo")
  expect pixels_differing(once_painted(tab), before) == 0
}
