// The trellis that's up. It isn't part of the packet, and isn't kept between visits.
import ./rules/figures { Placing, frame, put_up, ring }
import ./rules/wire { Wire }

pub table Shape | label: Str {
  freehand      | "None"
  ring          | "Ring"
  frame         | "Frame"
}

pub var shape = Shape.freehand
pub var placing = Placing {}
pub var has_been_chosen = false

pub live is_chosen = @shape != :freehand

pub live wire: Wire? = match @shape {
  :freehand => none
  :ring => put_up(ring(), @placing)
  :frame => put_up(frame(), @placing)
}

pub fn choose(choice: Shape) {
  @shape = choice
  if @is_chosen { @has_been_chosen = true }
}

pub fn place(choice: Placing) { @placing = choice }
