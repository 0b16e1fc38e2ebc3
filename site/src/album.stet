// The packet that's being worked on. The browser keeps it between visits.
import storage
import widgets/toasts
import ./rules/advice { advice_for }
import ./rules/draft { Draft }
import ./rules/packet { Packet }
import ./rules/stroke { Stroke }

// Earlier versions of the page kept the packet here. It stands in until the first change.
live kept_earlier = storage.slot("packet", Packet {}, on.outside_change: take_up_saved())

// Only this area outlasts a browser that's killed.
live saved =
  storage.slot("packet", @kept_earlier.value, area: :unsent, on.outside_change: take_up_saved())

// The earlier version's packet doesn't stand in for a later one that can't be read.
var draft = Draft.resume(if @saved.is_unreadable { Packet {} } else { @saved.value })

pub live packet = @draft.packet
pub live advice = advice_for(@packet)
pub live can_undo = @draft.can_undo()
pub live can_redo = @draft.can_redo()

pub fn sow(stroke: Stroke) { change(it => it.sow(Frozen.of(stroke))) }

pub fn clear() { change(it => it.clear()) }

pub fn undo() { change(it => it.undo()) }

pub fn redo() { change(it => it.redo()) }

fn change(make_change: fn(edit Draft)) {
  // Another tab may have saved strokes that this one hasn't heard of, and `set` would erase them.
  @saved.read_again()
  make_change(edit @draft)
  @saved.set(@packet)

  // If there's no room for both, the present picture comes first.
  if @saved.has_failed and not @packet.dug_up.is_empty() {
    @saved.set(Packet { ..@packet, dug_up: [] })
  }
}

fn take_up_saved() {
  if not @saved.is_unreadable { @draft.take_up(@saved.value) }
}

task warn_if_unreadable {
  if @saved.found is none and (@saved.is_unreadable or @kept_earlier.is_unreadable) {
    toasts.show(
      "Your last packet could not be read. This is a fresh one.",
      kind: :warning,
      duration: 0s,
    )
  }
}
