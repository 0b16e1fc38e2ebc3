// The picture and the advice are both worked out from a packet's strokes and nothing else, so
// putting a packet back puts both of them back.
import json { Json }
import ./stroke { Stroke }

// The strokes are frozen so that the packets in the undo history can share them. `dug_up` has those
// that were last dug up, which are only there for Undo.
pub data Packet is Json { strokes: List<Frozen<Stroke>> = [], dug_up: List<Frozen<Stroke>> = [] }

// A packet is made in steps: each stroke that was dug up, the digging up, and each stroke since.
pub fn Packet.steps(self) -> Int { @steps_to_dig_up() + @strokes.size }

fn Packet.steps_to_dig_up(self) -> Int {
  if @dug_up.is_empty() { 0 } else { @dug_up.size + 1 }
}

// The packet as it was after so many of its steps.
pub fn Packet.after_steps(self, count: Int) -> Packet {
  require 0 <= count <= @steps()
  claim result.steps() == count

  if count < @steps_to_dig_up() { return Packet { strokes: @dug_up[..count], dug_up: [] } }
  Packet { strokes: @strokes[..count - @steps_to_dig_up()], dug_up: copy @dug_up }
}
