// The packet that's being worked on, and the changes that can be made to it. Each is saved at once.
import ./packet_store { packet_store }
import ./rules/advice { advice_for }
import ./rules/draft { Draft }
import ./rules/packet { Packet }
import ./rules/stroke { Stroke }

live store = packet_store(on.outside_change: @draft.take_up(value))

var draft = Draft.resume(@store.readable else Packet {})

pub live packet = @draft.packet
pub live advice = advice_for(@packet)
pub live can_undo = @draft.can_undo()
pub live can_redo = @draft.can_redo()

pub fn sow(stroke: Stroke) { change(it => it.sow(Frozen.of(stroke))) }

pub fn dig_up() {
  // Digging up never loses a stroke that was kept, even one that this tab doesn't show.
  if @store.take_missed() is some(missed) { @draft.take_up(@packet.on_top_of(missed)) }
  change(it => it.dig_up())
}

pub fn undo() { change(it => it.undo()) }

pub fn redo() { change(it => it.redo()) }

fn change(make_change: fn(edit Draft)) {
  @store.catch_up()
  make_change(edit @draft)
  @store.save(@packet)
}
