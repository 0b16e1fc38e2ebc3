// Packets from earlier versions, packets that can't be read, and what's kept in little room.
import random
import test_tabs { BrowserTab, TabStorageArea }
import ./helpers/eyes { is_painted, nothing_sown, tally_shown, unreadable_notice }
import ./helpers/hands { hold_still, open_packet, sow_border, sow_posy, tallies_after }
import ./helpers/kept { packet_kept }
import ./rules/samples { border_with_pauses, packet_of }

with test_tabs

test "a packet that was kept before diggings up were still opens" {
  tab = open_packet()
  strokes = json.encode([border_with_pauses([0])])
  tab.store(:unsent, "packet", "\{\"strokes\":{strokes}\}", is_heard: false)
  tab.reload()
  expect tally_shown(tab) == "1 sowing · 24 pints of hot water · 0 cases of frost"
  expect tallies_after(tab, "Undo", 1) == [nothing_sown] and tab.is_disabled("Undo")
}

test "a packet that an earlier version kept is taken up, and stays dug up" {
  tab = open_packet()
  tab.store(:local, "packet", json.encode(packet_of([border_with_pauses([0])])), is_heard: false)
  tab.reload()
  expect tally_shown(tab) == "1 sowing · 24 pints of hot water · 0 cases of frost"
  sow_border(tab, 100.0)
  tab.reload()
  expect tally_shown(tab) == "2 sowings · 48 pints of hot water · 0 cases of frost"
  tab.click("Dig it all up")
  tab.reload()
  expect tally_shown(tab) == nothing_sown
}

test "a tab that still has the earlier version is followed until this one's first change" {
  tab = open_packet()
  tab.store(:local, "packet", json.encode(packet_of([border_with_pauses([0])])))
  sow_border(tab, 100.0)
  tab.store(:local, "packet", json.encode(packet_of([])))
  expect tally_shown(tab) == "2 sowings · 48 pints of hot water · 0 cases of frost"
}

test "a saved stroke in which someone skips their turn isn't believed" {
  tab = open_packet()
  sow_border(tab, 100.0)
  text = tab.stored(:unsent, "packet") else panic("it was saved")
  tab.store(:unsent, "packet", text.replace("uncle", "teenager"))
  tab.reload()
  expect tally_shown(tab) == nothing_sown
}

test "a packet that can't be read gets a notice, and is set aside" {
  tab = open_packet()
  sow_posy(tab)
  tab.store(:unsent, "packet", "nonsense", is_heard: false)
  tab.reload()
  expect tally_shown(tab) == nothing_sown and tab.is_visible(unreadable_notice)
  sow_posy(tab)
  tab.reload()
  expect tally_shown(tab) == "1 sowing · 24 pints of hot water · 0 cases of frost"
  expect not tab.is_visible(unreadable_notice)
  expect tab.stored(:unsent, "packet.unread") == "nonsense"
}

type Kept = nothing | empty | sown | cut_short | breaking_a_rule

fn text_of(kept: Kept) -> Text? {
  sown = json.encode(packet_of([border_with_pauses([0])]))
  match kept {
    :nothing => none
    :empty => json.encode(packet_of([]))
    :sown => sown
    :cut_short => sown.first_bytes(100)
    :breaking_a_rule => sown.replace("uncle", "teenager")
  }
}

test "the notice shows, over an empty packet, exactly when the last one kept can't be read" {
  set_time_limit(3m)
  tab = open_packet()
  for earlier in [Kept.nothing, :sown, :cut_short] {
    for latest in Kept.all {
      tab.store(:local, "packet", text_of(earlier), is_heard: false)
      tab.store(:unsent, "packet", text_of(latest), is_heard: false)
      tab.reload()
      last = if latest == :nothing { earlier } else { latest }
      expect (earlier, latest, tab.is_visible(unreadable_notice), tally_shown(tab) != nothing_sown)
        == (earlier, latest, last is :cut_short | :breaking_a_rule, last == :sown)
    }
  }
}

test "an open tab holds on to its picture when the kept one becomes unreadable" {
  is_heard = each(true, false)
  tab = open_packet()
  sow_border(tab, 300.0, pause: 5s)
  tab.store(:unsent, "packet", "nonsense", is_heard: is_heard)
  tab.store(:local, "packet", text_of(:sown), is_heard: is_heard)
  sow_posy(tab)
  expect not tab.is_visible(unreadable_notice)
  tab.reload()
  expect tally_shown(tab) == "2 sowings · 264 pints of hot water · 5 cases of frost"
}

test "drawing goes on when the browser can't keep any more" {
  tab = open_packet()
  tab.set_storage_full(true)
  sow_border(tab, 100.0)
  sow_border(tab, 200.0)
  expect tally_shown(tab) == "2 sowings · 48 pints of hot water · 0 cases of frost"
}

test "strokes that couldn't be kept can be undone, and are kept once there's room again" {
  tab = open_packet()
  sow_border(tab, 100.0)
  tab.set_storage_full(true)
  for y in [200.0, 300.0, 400.0] { sow_border(tab, y) }
  tab.click("Undo")
  expect tally_shown(tab) == "3 sowings · 72 pints of hot water · 0 cases of frost"
  tab.set_storage_full(false)
  tab.click("Redo")
  tab.reload()
  expect tally_shown(tab) == "4 sowings · 96 pints of hot water · 0 cases of frost"
}

// A tab whose save has failed holds on to its own packet, and doesn't follow the other's.
test "a stroke can be brought back after a tab that had run out of room has saved over it" {
  (first, second) = (open_packet(), open_packet())
  first.set_storage_full(true)
  sow_border(first, 100.0)
  first.set_storage_full(false)
  sow_border(second, 500.0)
  sow_border(first, 300.0)
  expect is_painted(second, 400.0, 100.0) and is_painted(second, 400.0, 300.0)
  for _ in 0..3 { second.press("ctrl+z") }
  expect is_painted(second, 400.0, 500.0)
}

const warning = "Your changes couldn't be saved on this device."

// Chromium keeps this many characters for a site, and the keys use a few hundred of them.
const quota = 5 * 1024 * 1024
const for_keys = 400

// A border takes about 3,700 characters, and a posy about 150.
fn open_with_room_for(characters: Int) -> BrowserTab {
  tab = open_packet()
  tab.store(:local, "filler", "x".repeat(quota - for_keys - characters), is_heard: false)
  tab
}

fn sowings_shown(tab: BrowserTab) -> Int { tally_shown(tab).cut(' ').0.to_int() else 0 }

// Digs up, and expects the next visit to have all the strokes that had been kept, in their order.
fn dig_up(tab: BrowserTab) {
  before = packet_kept(tab).strokes
  tab.click("Dig it all up")
  after = packet_kept(tab)
  expect after.strokes.size == 0 and after.dug_up.size >= before.size
  expect after.dug_up[..before.size] == before
}

test "whatever the room, and whatever went before, digging up loses no stroke that was kept" {
  set_time_limit(3m)
  seed = each(0..6)
  var dice = random.new(seed)
  borders = 1 + seed % 3
  tab = open_with_room_for(3800 * borders + dice.below(1500))
  for move in 0..30 {
    match dice.below(12) {
      0..=4 => sow_border(tab, 100.0 + 10.0 * F64(move))
      5 => hold_still(tab, 0s, x: 100.0 + 10.0 * F64(move))
      6 | 7 => tab.press("ctrl+z")
      8 => tab.press("ctrl+shift+z")
      9 => tab.reload()
      else => if sowings_shown(tab) > 0 {
        shown = tally_shown(tab)
        dig_up(tab)
        tab.click("Undo")
        expect tally_shown(tab) == shown
        dig_up(tab)
      }
    }

    // The present picture comes first, and there's a warning whenever it isn't kept.
    if sowings_shown(tab) <= borders { expect not tab.is_visible(warning) }
    expect tab.is_visible(warning) or packet_kept(tab).strokes.size == sowings_shown(tab)
  }
}

test "what was dug up outlasts fresh sowing while there's room for both" {
  set_time_limit(2m)
  tab = open_with_room_for(3 * 3800 + 500)
  for row in 1..=5 { sow_border(tab, 100.0 * F64(row)) }
  expect tab.is_visible(warning)
  dig_up(tab)
  three = packet_kept(tab).dug_up
  sow_posy(tab)
  expect three.size == 3 and packet_kept(tab).dug_up == three
  sow_border(tab, 50.0)
  expect packet_kept(tab).strokes.size == 2 and not tab.is_visible(warning)
  for _ in 0..2 { tab.click("Undo") }
  tab.reload()
  tab.click("Undo")
  expect tally_shown(tab) == "3 sowings · 72 pints of hot water · 0 cases of frost"
}

test "a fresh stroke that's just like a dug-up one doesn't bring back a part of that packet" {
  set_time_limit(2m)
  tab = open_with_room_for(3 * 3800 + 500)
  for _ in 0..4 { sow_border(tab, 100.0) }
  dig_up(tab)
  for _ in 0..2 { sow_border(tab, 100.0) }
  expect (packet_kept(tab).strokes.size, packet_kept(tab).dug_up.size) == (2, 0)
}

test "a tab that has run out of room doesn't lose another tab's stroke by digging up" {
  set_time_limit(2m)
  (first, second) = (open_with_room_for(3800 + 500), open_packet())
  for y in [100.0, 200.0] { sow_border(first, y) }
  sow_posy(second)
  expect first.is_visible(warning) and packet_kept(first).strokes.size == 2
  dig_up(first)
  first.click("Undo")
  expect tally_shown(first) == "3 sowings · 72 pints of hot water · 0 cases of frost"
}

test "digging up doesn't bring back a stroke whose Undo couldn't be saved" {
  tab = open_packet()
  for y in [100.0, 200.0] { sow_border(tab, y) }
  tab.set_storage_full(true)
  for button in ["Undo", "Dig it all up", "Undo"] { tab.click(button) }
  expect tally_shown(tab) == "1 sowing · 24 pints of hot water · 0 cases of frost"
}

test "digging up keeps an earlier version's packet, though there's no room for two of it" {
  set_time_limit(2m)
  unkept = each(0, 2)
  text = json.encode(packet_of(List.filled(3, border_with_pauses([0; 6]))))
  tab = open_with_room_for(text.size + 500)
  tab.store(:local, "packet", text, is_heard: false)
  tab.reload()
  for _ in 0..unkept { sow_border(tab, 100.0) }
  for button in ["Dig it all up", "Undo"] { tab.click(button) }
  expect sowings_shown(tab) == 3 + unkept
  tab.click("Dig it all up")
  tab.reload()
  expect tally_shown(tab) == nothing_sown
  tab.click("Undo")
  expect tally_shown(tab) == "3 sowings · 72 pints of hot water · 0 cases of frost"
}

test "text that can't be read never takes the room that a new picture needs" {
  set_time_limit(3m)
  (area, key) = each(
    (TabStorageArea.unsent, "packet"),
    (:unsent, "packet.unread"),
    (:local, "packet"),
    (:local, "packet.unread"),
  )
  size = each(3000, 7000, 12200)
  tab = open_with_room_for(12000)
  tab.store(area, key, "?".repeat(size), is_heard: false)
  tab.reload()
  expect tab.is_visible(unreadable_notice) == (key == "packet")
  for borders in 1..=3 {
    sow_border(tab, 100.0 * F64(borders))
    expect not tab.is_visible(warning) and packet_kept(tab).strokes.size == borders

    // It's set aside for as long as there's room.
    aside = tab.stored(area, if area == :unsent { "packet.unread" } else { key })
    expect aside?.size == if size + 3700 * borders < 12000 { some(size) } else { none }
  }

  tab.reload()
  expect sowings_shown(tab) == 3 and not tab.is_visible(unreadable_notice)
}

test "an open tab keeps its picture over a large one that has become unreadable" {
  set_time_limit(2m)
  (is_heard, has_failed) = (each(true, false), each(true, false))
  (tab, other) = (open_with_room_for(12000), open_packet())
  sow_border(tab, 100.0)
  tab.set_storage_full(has_failed)
  sow_border(tab, 200.0)
  tab.set_storage_full(false)
  tab.store(:unsent, "packet", "?".repeat(7000), is_heard: is_heard)
  sow_posy(tab)
  expect not tab.is_visible(warning) and sowings_shown(other) == 3
  tab.reload()
  expect sowings_shown(tab) == 3
}

test "text that can't be read stays where it is if nothing can be kept in its place" {
  is_refused = each(true, false)
  tab = open_with_room_for(2000)
  tab.store(:unsent, "packet", "?".repeat(1500), is_heard: false)
  tab.reload()
  tab.set_storage_full(is_refused)
  sow_border(tab, 100.0)
  expect tab.is_visible(warning) and tab.stored(:unsent, "packet")?.size == 1500
  expect tab.stored(:unsent, "packet.unread") is none
}
