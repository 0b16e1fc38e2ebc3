// A packet that's being worked on, with the versions that Undo and Redo can bring back.
import extra/undo { History }
import ./packet { Packet, count_shared }
import ./stroke { Stroke }

part proofs/draft

// Where the history ends, as it does at the start of a visit, Undo goes on back through the
// packet's own changes. Meanwhile `retracing` has the packet that it set out from, for Redo.
pub type Draft { pub readonly packet: Packet, history: History<Packet>, retracing: Packet? }
  claim @history.max_steps == 1000
  claim if @retracing is some(whole) {
    not @history.can_undo()
      and @packet.change_count() < whole.change_count()
      and identical(@packet, whole.after_changes(@packet.change_count()))
  }

// Takes up a saved packet, whose strokes and last digging up can still be undone.
pub fn Draft.resume(packet: Packet) -> Draft {
  claim result.packet == packet
  claim result.can_undo() == (packet != Packet {}) and not result.can_redo()

  Draft { packet, history: History<Packet>.new(), retracing: none }
}

pub fn Draft.can_undo(self) -> Bool { @history.can_undo() or @packet.change_count() > 0 }

pub fn Draft.can_redo(self) -> Bool { @history.can_redo() or @retracing is not none }

// Begins a change, and forgets what could be redone.
fn Draft.record(edit self) {
  @retracing = none
  @history.record(@packet)
}

pub fn Draft.sow(edit self, take stroke: Frozen<Stroke>) {
  claim @packet.strokes == old @packet.strokes + [stroke] and @packet.dug_up == old @packet.dug_up
  claim is_one_change_after(self, old self) and not @can_redo()

  @record()
  @packet.strokes.push(stroke)
  proof keeps_the_past(self, old self)
}

pub fn Draft.dig_up(edit self) {
  claim @packet.strokes.is_empty()
  claim if old @packet.strokes.is_empty() {
    identical(self, old self)
  } else {
    @packet.dug_up == old @packet.strokes
      and is_one_change_after(self, old self)
      and not @can_redo()
  }

  if @packet.strokes.is_empty() { return }
  @record()
  @packet = Packet { strokes: [], dug_up: @packet.strokes }
  proof keeps_the_past(self, old self)
}

fn Draft.keep_first(edit self, count: Size) {
  proved require count <= @packet.strokes.size
  claim @packet.strokes == (old @packet.strokes)[..count] and @packet.dug_up == old @packet.dug_up
  claim if count == old @packet.strokes.size {
    identical(self, old self)
  } else {
    is_one_change_after(self, old self) and not @can_redo()
  }

  if count == @packet.strokes.size { return }
  @record()
  @packet.strokes.truncate(count)
  proof keeps_the_past(self, old self)
}

// Follows what was done elsewhere, such as in another tab, by changes that can be undone.
pub fn Draft.take_up(edit self, packet: Packet) {
  claim @packet == packet
  claim if packet == old @packet { identical(self, old self) } else { @can_undo() }

  if packet.dug_up != @packet.dug_up { @take_up_digging(packet.dug_up) }
  @replant(packet.strokes)
}

// Either these strokes have been dug up, or if there are none, the last digging up was undone.
fn Draft.take_up_digging(edit self, dug_up: [Frozen<Stroke>]) {
  claim @packet.dug_up == dug_up and @history.can_undo()

  if dug_up.is_empty() {
    @record()
    @packet = Packet { strokes: @packet.dug_up, dug_up: [] }
  } else {
    @replant(dug_up)
    @dig_up()
  }
}

fn Draft.replant(edit self, strokes: [Frozen<Stroke>]) {
  claim @packet.strokes == strokes and @packet.dug_up == old @packet.dug_up
  claim if strokes == old @packet.strokes { identical(self, old self) } else { @history.can_undo() }

  shared = count_shared(@packet.strokes, strokes)
  @keep_first(shared)
  for stroke in strokes[shared..] { @sow(stroke) }
}

pub fn Draft.undo(edit self) {
  // What it brings back is claimed by `sow`, `dig_up`, `redo` and `digging_up_outlasts_the_visit`.
  claim if old @can_undo() { @can_redo() } else { identical(self, old self) }

  if @history.can_undo() {
    @history.undo(edit @packet)
  } else if @packet.change_count() > 0 {
    if @retracing is none { @retracing = @packet }
    @packet = @packet.after_changes(@packet.change_count() - 1)
  }
}

pub fn Draft.redo(edit self) {
  // One Undo takes back a Redo, history and all.
  claim identical(if old @can_redo() { undone(self) } else { self }, old self)

  if @retracing is some(whole) {
    @packet = whole.after_changes(@packet.change_count() + 1)
    if @packet.change_count() == whole.change_count() { @retracing = none }
  } else {
    @history.redo(edit @packet)
  }
}

// A claim can't edit a draft, so these two run the page's own Undo and Redo on a copy.
fn undone(take draft: Draft) -> Draft {
  draft.undo()
  draft
}

fn redone(take draft: Draft) -> Draft {
  draft.redo()
  draft
}

spec fn after_undos(draft: Draft, count: Int) -> Draft {
  if count <= 0 { draft } else { after_undos(undone(draft), count - 1) }
}

spec fn after_redos(draft: Draft, count: Int) -> Draft {
  if count <= 0 { draft } else { redone(after_redos(draft, count - 1)) }
}

// One Undo brings back the earlier packet. Unless the history was full, each further Undo, however
// many, brings back just what it would have before.
spec fn is_one_change_after(later: Draft, earlier: Draft) -> Bool {
  later.can_undo()
    and identical(undone(later).packet, earlier.packet)
    and (is_full(earlier) or every count: Size { undoes_alike(undone(later), earlier, count) })
}

spec fn undoes_alike(a: Draft, b: Draft, count: Int) -> Bool {
  identical(after_undos(a, count).packet, after_undos(b, count).packet)
    and after_undos(a, count).can_undo() == after_undos(b, count).can_undo()
}

// Any run of Undos is taken back by as many Redos, history and all.
pub proof fn redos_take_back_undos(draft: Draft, count: Size) {
  require count == 0 or after_undos(draft, count - 1).can_undo()
  claim identical(after_redos(after_undos(draft, count), count), draft)
  claim count == 0 or draft.can_undo()

  if count > 0 { redos_take_back_undos(undone(draft), count - 1) }
}

// However much was sown after a digging up, the next visit's Undo takes that back a stroke at a
// time, and then brings back the very strokes that were dug up. `dig_up` and `sow` claim to keep
// those.
pub proof fn digging_up_outlasts_the_visit(saved: Packet, count: Size) {
  spec reached = after_undos(Draft.resume(saved), count).packet.strokes
  spec newer = saved.strokes.size
  claim if count <= newer { reached == saved.strokes[..newer - count] }
  claim if newer < count <= newer + 1 + saved.dug_up.size {
    reached == saved.dug_up[..saved.dug_up.size - (count - newer - 1)]
  }

  undos_retrace_the_changes(Draft.resume(saved), count)
}

// A History doesn't say how many changes it has. It's full if recording another would forget one.
fn is_full(draft: Draft) -> Bool {
  draft.history.can_undo() and recorded(undone(undone(recorded(draft)))) != recorded(undone(draft))
}

// Recording also forgets what could be redone, which leaves only the past to compare.
fn recorded(take draft: Draft) -> Draft {
  draft.record()
  draft
}
