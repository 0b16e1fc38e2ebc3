// The picture and the advice are both worked out from a packet's strokes and nothing else, so
// putting a packet back puts both of them back.
import json { Json }
import ./stroke { Stroke }

// The strokes are frozen so that the packets in the undo history can share them. `dug_up` has those
// that were last dug up, which are only there for Undo.
pub data Packet is Json { strokes: List<Frozen<Stroke>> = [], dug_up: List<Frozen<Stroke>> = [] }

// A packet is made by changes: each stroke that was dug up, the digging up, and each stroke since.
pub fn Packet.change_count(self) -> Int { @changes_to_dig_up() + @strokes.size }

fn Packet.changes_to_dig_up(self) -> Int {
  if @dug_up.is_empty() { 0 } else { @dug_up.size + 1 }
}

// The packet as it was after so many of its changes.
pub fn Packet.after_changes(self, count: Int) -> Packet {
  require 0 <= count <= @change_count()
  claim result.change_count() == count

  if count < @changes_to_dig_up() { return Packet { strokes: @dug_up[..count], dug_up: [] } }
  Packet { strokes: @strokes[..count - @changes_to_dig_up()], dug_up: copy @dug_up }
}

// How many of the dug-up strokes, from the first, are in a packet that was kept. It may be from
// before the digging up or after it.
pub fn Packet.dug_up_strokes_in(self, kept: Packet) -> Size {
  claim result <= @dug_up.size
  claim begins_with(kept.strokes, @dug_up[..result]) or begins_with(kept.dug_up, @dug_up[..result])

  // Saving that many loses none that had been kept.
  claim if @strokes.is_empty() and begins_with(@dug_up, kept.strokes) {
    begins_with(@dug_up[..result], kept.strokes)
  }

  claim if begins_with(@dug_up, kept.dug_up) { begins_with(@dug_up[..result], kept.dug_up) }

  // A fresh picture may begin just as the dug-up one did.
  is_fresh = count_shared(@strokes, kept.strokes) > 0
  from_before = if is_fresh { 0 } else { count_shared(@dug_up, kept.strokes) }
  max(from_before, count_shared(@dug_up, kept.dug_up))
}

// This packet, with its own strokes sown on top of another's.
pub fn Packet.on_top_of(self, other: Packet) -> Packet {
  claim begins_with(result.strokes, other.strokes) and result.dug_up == @dug_up
  claim every stroke in @strokes { result.strokes.has(stroke) }
  claim if begins_with(@strokes, other.strokes) { result == self }

  Packet { ..self, strokes: other.strokes + @strokes[count_shared(@strokes, other.strokes)..] }
}

pub fn begins_with(strokes: [Frozen<Stroke>], start: [Frozen<Stroke>]) -> Bool {
  start.size <= strokes.size and strokes[..start.size] == start
}

// How many strokes two packets have in common before they first differ.
pub fn count_shared(a: [Frozen<Stroke>], b: [Frozen<Stroke>]) -> Size {
  claim result <= min(a.size, b.size) and a[..result] == b[..result]
  claim result == min(a.size, b.size) or a[result] != b[result]

  most = min(a.size, b.size)
  for i in 0..most {
    if a[i] != b[i] { return i }
  }

  most
}
