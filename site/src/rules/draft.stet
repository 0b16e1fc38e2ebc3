// A packet that's being worked on, with the versions that Undo and Redo can bring back.
import extra/undo { History }
import ./packet { Packet }
import ./stroke { Stroke }

pub type Draft { pub readonly packet: Packet, history: History<Packet> }
  claim @history.max_steps > 0

pub fn Draft.new() -> Draft { Draft { packet: Packet {}, history: History<Packet>.new() } }

// Takes up a saved packet as if it had just been drawn, so that its strokes can still be undone.
pub fn Draft.resume(packet: Packet) -> Draft {
  claim result.packet == packet

  var draft = Draft()
  for stroke in packet.strokes { draft.sow(stroke) }
  draft
}

pub fn Draft.can_undo(self) -> Bool { @history.can_undo() }

pub fn Draft.can_redo(self) -> Bool { @history.can_redo() }

pub fn Draft.sow(edit self, take stroke: Frozen<Stroke>) {
  claim @packet.strokes == old @packet.strokes + [stroke]

  @history.record(@packet)
  @packet.strokes.push(stroke)
}

pub fn Draft.clear(edit self) {
  claim @packet.strokes.is_empty()

  if @packet.strokes.is_empty() { return }
  @history.record(@packet)
  @packet = Packet {}
}

pub fn Draft.undo(edit self) { @history.undo(edit @packet) }

pub fn Draft.redo(edit self) { @history.redo(edit @packet) }

// The page doesn't call these two. They're here for their claims, which are about any draft at all.
pub fn sow_undo_and_redo(edit draft: Draft, stroke: Frozen<Stroke>) -> (Packet, Packet) {
  claim identical(result.0, old draft.packet)
  claim result.1.strokes == old draft.packet.strokes + [stroke]

  draft.sow(stroke)
  draft.undo()
  undone = copy draft.packet
  draft.redo()
  (undone, draft.packet)
}

pub fn clear_and_undo(edit draft: Draft) {
  require not draft.packet.strokes.is_empty()
  claim identical(draft.packet, old draft.packet)

  draft.clear()
  draft.undo()
}
