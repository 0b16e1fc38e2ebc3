// A packet that's being worked on, with the versions that Undo and Redo can bring back.
import extra/undo { History }
import ./packet { Packet }
import ./stroke { Stroke }

part proofs/draft

pub type Draft { pub readonly packet: Packet, history: History<Packet> }
  claim @history.max_steps == 1000

pub fn Draft.new() -> Draft {
  claim result.packet.strokes.is_empty() and not result.can_undo() and not result.can_redo()

  Draft { packet: Packet {}, history: History<Packet>.new() }
}

// Takes up a saved packet as if it had just been drawn, so that its strokes can still be undone.
pub fn Draft.resume(packet: Packet) -> Draft {
  claim result.packet == packet
  claim result.can_undo() == (packet.strokes.size > 0) and not result.can_redo()

  var draft = Draft()
  for stroke in packet.strokes { draft.sow(stroke) }
  draft
}

pub fn Draft.can_undo(self) -> Bool { @history.can_undo() }

pub fn Draft.can_redo(self) -> Bool { @history.can_redo() }

pub fn Draft.sow(edit self, take stroke: Frozen<Stroke>) {
  claim @packet.strokes == old @packet.strokes + [stroke]
  claim is_one_step_after(self, old self) and not @can_redo()

  @history.record(@packet)
  @packet.strokes.push(stroke)
  proof keeps_the_past(self, old self)
}

pub fn Draft.clear(edit self) {
  claim @packet.strokes.is_empty()
  claim if old @packet.strokes.is_empty() {
    identical(self, old self)
  } else {
    is_one_step_after(self, old self) and not @can_redo()
  }

  @keep_first(0)
}

fn Draft.keep_first(edit self, count: Size) {
  proved require count <= @packet.strokes.size
  claim @packet.strokes == (old @packet.strokes)[..count]
  claim if count == old @packet.strokes.size {
    identical(self, old self)
  } else {
    is_one_step_after(self, old self) and not @can_redo()
  }

  if count == @packet.strokes.size { return }
  @history.record(@packet)
  @packet.strokes.truncate(count)
  proof keeps_the_past(self, old self)
}

// Follows a change that was made elsewhere, such as in another tab, by steps that can be undone.
pub fn Draft.take_up(edit self, packet: Packet) {
  claim @packet == packet
  claim if packet == old @packet { identical(self, old self) } else { @can_undo() }

  shared = count_shared(@packet, packet)
  @keep_first(shared)
  for stroke in packet.strokes[shared..] { @sow(stroke) }
}

// How many strokes two packets have in common before they first differ.
fn count_shared(a: Packet, b: Packet) -> Size {
  claim result <= min(a.strokes.size, b.strokes.size) and a.strokes[..result] == b.strokes[..result]
  claim result == min(a.strokes.size, b.strokes.size) or a.strokes[result] != b.strokes[result]

  most = min(a.strokes.size, b.strokes.size)
  for i in 0..most {
    if a.strokes[i] != b.strokes[i] { return i }
  }

  most
}

pub fn Draft.undo(edit self) {
  // What it brings back is claimed by `sow`, `clear` and `redo`.
  claim if old @can_undo() { @can_redo() } else { identical(self, old self) }

  @history.undo(edit @packet)
}

pub fn Draft.redo(edit self) {
  // One Undo takes back a Redo, history and all.
  claim identical(if old @can_redo() { undone(self) } else { self }, old self)

  @history.redo(edit @packet)
}

// A claim can't edit a draft, so these take the page's own step on a copy.
fn undone(take draft: Draft) -> Draft {
  draft.undo()
  draft
}

fn redone(take draft: Draft) -> Draft {
  draft.redo()
  draft
}

fn cleared(take draft: Draft) -> Draft {
  draft.clear()
  draft
}

fn sown(take draft: Draft, stroke: Frozen<Stroke>) -> Draft {
  draft.sow(stroke)
  draft
}

spec fn after_sowing(draft: Draft, strokes: [Frozen<Stroke>]) -> Draft {
  last = strokes.last() else return draft
  sown(after_sowing(draft, strokes[..strokes.size - 1]), last)
}

spec fn after_undos(draft: Draft, count: Int) -> Draft {
  if count <= 0 { draft } else { after_undos(undone(draft), count - 1) }
}

spec fn after_redos(draft: Draft, count: Int) -> Draft {
  if count <= 0 { draft } else { redone(after_redos(draft, count - 1)) }
}

// One Undo brings back the earlier packet. Unless the history was full, each further Undo, however
// many, brings back just what it would have before.
spec fn is_one_step_after(later: Draft, earlier: Draft) -> Bool {
  later.can_undo()
    and identical(undone(later).packet, earlier.packet)
    and (is_full(earlier) or every count: Size { undoes_alike(undone(later), earlier, count) })
}

spec fn undoes_alike(a: Draft, b: Draft, count: Int) -> Bool {
  identical(after_undos(a, count).packet, after_undos(b, count).packet)
    and after_undos(a, count).can_undo() == after_undos(b, count).can_undo()
}

// Any run of Undos is taken back by as many Redos, history and all.
pub proof fn redos_take_back_undos(draft: Draft, count: Size) {
  require count == 0 or after_undos(draft, count - 1).can_undo()
  claim identical(after_redos(after_undos(draft, count), count), draft)
  claim count == 0 or draft.can_undo()

  if count > 0 { redos_take_back_undos(undone(draft), count - 1) }
}

// However much is sown after a digging up, the next visit's Undo takes that back, and then brings
// back the very strokes that were dug up.
pub proof fn digging_up_outlasts_the_visit(draft: Draft, newer: [Frozen<Stroke>]) {
  require not draft.packet.strokes.is_empty()

  spec next_visit = Draft.resume(after_sowing(cleared(draft), newer).packet)
  claim after_undos(next_visit, newer.size + 1).packet.strokes == draft.packet.strokes
}

// A History doesn't say how many steps it has. It's full if recording another would forget one.
fn is_full(draft: Draft) -> Bool {
  draft.can_undo() and recorded(undone(undone(recorded(draft)))) != recorded(undone(draft))
}

// Recording also forgets what could be redone, which leaves only the past to compare.
fn recorded(take draft: Draft) -> Draft {
  draft.history.record(draft.packet)
  draft
}
