// The packet that's being worked on. The browser keeps it between visits.
import json
import storage
import widgets/toasts
import ./leftovers { take_out }
import ./rules/advice { advice_for }
import ./rules/draft { Draft }
import ./rules/packet { Packet }
import ./rules/stroke { Stroke }

// Earlier versions of the page kept the packet here. It stands in until the first change.
live kept_earlier = storage.slot("packet", Packet {}, on.outside_change: take_up_earlier())

// Only this area outlasts a browser that's killed.
live saved =
  storage.slot("packet", @kept_earlier.value, area: :unsent, on.outside_change: take_up_saved())

// The earlier version's packet doesn't stand in for a later one that can't be read.
var draft = Draft.resume(if @saved.is_unreadable { Packet {} } else { @saved.value })

// What the browser held when this tab last looked. After a failed save, the slot doesn't say.
var last_seen = Packet {}

pub live packet = @draft.packet
pub live advice = advice_for(@packet)
pub live can_undo = @draft.can_undo()
pub live can_redo = @draft.can_redo()

pub fn sow(stroke: Stroke) { change(it => it.sow(Frozen.of(stroke))) }

pub fn clear() {
  // A tab whose save has failed doesn't follow the others, so it may not have all that was kept.
  if @saved.has_failed and stored() is some(kept) and kept != @last_seen {
    @draft.take_up(@packet.on_top_of(kept))
    @last_seen = kept
  }

  change(it => it.clear())
}

pub fn undo() { change(it => it.undo()) }

pub fn redo() { change(it => it.redo()) }

fn change(make_change: fn(edit Draft)) {
  // Another tab may have saved strokes that this one hasn't heard of, and `set` would erase them.
  @saved.read_again()
  if not @saved.has_failed { @last_seen = @saved.value }
  make_change(edit @draft)
  @saved.set(@packet)
  if @saved.has_failed { save_in_little_room() }
}

// Whatever can't be read makes way, and so does an earlier version's packet for its own copy.
fn save_in_little_room() {
  can_earlier_go = @kept_earlier.is_unreadable or Storage.get(:unsent, "packet") is none
  leftovers = [
    take_out(:unsent, "packet.unread"),
    take_out(:local, "packet.unread"),
    if can_earlier_go { take_out(:local, "packet") } else { none },
  ].filter_map(it => it)
  unreadable = if @saved.is_unreadable { take_out(:unsent, "packet") } else { none }

  has_made_room = not leftovers.is_empty() or unreadable is not none
  if not (has_made_room and save_with(@packet.dug_up.size)) { save_what_fits() }

  // The slot will have set aside what was left of the unreadable text, which is nothing.
  if unreadable is not none { _ = Storage.set(:unsent, "packet.unread", none) }
  for leftover in leftovers { leftover.put_back() }
  if unreadable is some(it) {
    if @saved.has_failed { it.put_back() } else { it.put_under("packet.unread") }
  }
}

fn save_what_fits() {
  kept = @packet.dug_up_strokes_in(@last_seen)
  if @packet.strokes.is_empty() {
    // No try has fewer than were kept, so whichever succeeds last loses none of those.
    more = List.filled_by(@packet.dug_up.size - kept, i => kept + i + 1)
    _ = save_with(kept + more.partition_point(count => save_with(count)))
  } else if not save_with(kept) and kept > 0 {
    // If there's no room for both, the present picture comes first.
    _ = save_with(0)
  }
}

// Saves the picture with the first of the dug-up strokes, and says whether there was room.
fn save_with(dug_up: Size) -> Bool {
  @saved.set(Packet { ..@packet, dug_up: @packet.dug_up[..dug_up] })
  not @saved.has_failed
}

fn stored() -> Packet? { json.try_decode<Packet>(try Storage.get(:unsent, "packet")) }

fn take_up_saved() {
  if not @saved.is_unreadable { @draft.take_up(@saved.value) }
}

fn take_up_earlier() {
  if @saved.found is none { take_up_saved() }
}

task warn_if_unreadable {
  if @saved.found is none and (@saved.is_unreadable or @kept_earlier.is_unreadable) {
    toasts.show(
      "Your last packet could not be read. This is a fresh one.",
      kind: :warning,
      duration: 0s,
    )
  }
}
