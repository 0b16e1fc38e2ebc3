// Keeps the packet in the browser between visits. When there's no room for all of it, these give
// way, in order:
//
// 1. Leftovers, which are old texts in any of the places below.
// 2. The strokes that were dug up.
//
// The present picture never does. If it doesn't fit by itself, the save fails, and the slot says
// so. The only other things that the page keeps are two short choices, in settings.stet.
import json
import page { StorageArea }
import storage
import widgets/toasts
import ./rules/packet { Packet }

const packet_key = "packet"

// A slot sets aside a text that it can't read under this key.
const aside_key = "{packet_key}.unread"

// This version keeps the packet in `:unsent`, since only that area outlasts a browser that's
// killed. Earlier versions kept it in `:local`. Leftovers are put back in this order.
table Place     | area: StorageArea | key: Str {
  aside         | :unsent           | aside_key
  earlier_aside | :local            | aside_key
  earlier       | :local            | packet_key
  current       | :unsent           | packet_key
}

fn Place.text(self) -> Text? { Storage.get(@area, @key) }

// Says whether there was room.
fn Place.write(self, text: Str) -> Bool { Storage.set(@area, @key, text) }

fn Place.remove(self) { _ = Storage.set(@area, @key, none) }

data Leftover { place: Place, text: Text }

// The place is emptied and not removed, so a browser that refuses every write still has its text.
fn take_out(place: Place) -> Leftover? {
  text = try place.text()
  if place.write("") { Leftover { place, text } } else { none }
}

// `on.outside_change` is given each packet that's saved elsewhere, such as in another tab.
pub helper packet_store(on.outside_change: Packet) {
  // An earlier version's packet stands in until the first change.
  live earlier_slot = storage.slot<Packet>(
    packet_key,
    Packet {},
    area: Place.earlier.area,
    on.outside_change: if @slot.found is none { pass_on_change() },
  )

  live slot = storage.slot<Packet>(
    packet_key,
    @earlier_slot.value,
    area: Place.current.area,
    on.outside_change: pass_on_change(),
  )

  // It doesn't stand in for a later one that can't be read.
  pub live readable: Packet? = if @slot.is_unreadable { none } else { @slot.value }

  // After a failed save, the slot has the packet that didn't fit. This has what the browser held
  // when this tab last looked.
  var in_browser = Packet {}

  fn pass_on_change() {
    if @readable is some(packet) { on.outside_change(packet) }
  }

  // Another tab may have saved strokes that this one hasn't heard of, and `save` would erase them.
  pub fn catch_up() {
    @slot.read_again()
    if not @slot.has_failed { @in_browser = @slot.value }
  }

  // A tab whose save has failed can't catch up. This gives what another has saved since, once.
  pub fn take_missed() -> Packet? {
    if not @slot.has_failed { return none }
    packet = try json.try_decode<Packet>(try Place.current.text())
    if packet == @in_browser { return none }
    @in_browser = packet
    packet
  }

  pub fn save(packet: Packet) {
    if try_to_save(packet) { return }
    leftovers = Place.all.filter(place => is_leftover(place)).filter_map(take_out)
    if leftovers.is_empty() or not try_to_save(packet) { save_with_fewer_dug_up(packet) }
    put_back(leftovers)
  }

  // Says whether there was room.
  fn try_to_save(packet: Packet) -> Bool {
    @slot.set(packet)
    not @slot.has_failed
  }

  // Whatever can't be read makes way, and so does an earlier version's packet for its own copy.
  fn is_leftover(place: Place) -> Bool {
    match place {
      :aside | :earlier_aside => true
      :earlier => @earlier_slot.is_unreadable or Place.current.text() is none
      :current => @slot.is_unreadable
    }
  }

  // A leftover is gone for good if its room has been taken.
  fn put_back(leftovers: [Leftover]) {
    // The slot may have set aside the blank that it was given to save over.
    if leftovers.any(it => it.place == :current) { Place.aside.remove() }
    for leftover in leftovers {
      is_saved_over = leftover.place == :current and not @slot.has_failed
      place = if is_saved_over { Place.aside } else { leftover.place }
      if not place.write(leftover.text) { place.remove() }
    }
  }

  // An empty picture keeps as many dug-up strokes as fit. One with strokes keeps those that had
  // been kept, or else none.
  fn save_with_fewer_dug_up(packet: Packet) {
    had_been_kept = packet.dug_up_strokes_in(@in_browser)
    if packet.strokes.is_empty() {
      save_as_many_as_fit(packet, had_been_kept)
    } else if not try_to_save(with_dug_up(packet, had_been_kept)) and had_been_kept > 0 {
      _ = try_to_save(with_dug_up(packet, 0))
    }
  }

  // Only a save shows whether there's room, so this is a binary search by saving. No try has fewer
  // than `at_least` dug-up strokes, so whichever succeeds last loses none of those.
  fn save_as_many_as_fit(packet: Packet, at_least: Size) {
    var fewest = at_least, most = packet.dug_up.size
    while fewest < most {
      count = (fewest + most) / 2 + 1
      if try_to_save(with_dug_up(packet, count)) { fewest = count } else { most = count - 1 }
    }

    // The last try may have failed, and the slot would go on saying so.
    _ = try_to_save(with_dug_up(packet, fewest))
  }

  task warn_if_unreadable {
    if @slot.found is none and (@slot.is_unreadable or @earlier_slot.is_unreadable) {
      toasts.show(
        "Your last packet could not be read. This is a fresh one.",
        kind: :warning,
        duration: 0s,
      )
    }
  }
}

// The packet, with only the first so many of its dug-up strokes.
fn with_dug_up(packet: Packet, count: Size) -> Packet {
  Packet { ..packet, dug_up: packet.dug_up[..count] }
}
