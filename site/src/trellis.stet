// The trellis that's up. It isn't part of the packet, and isn't kept between visits.
import ./rules/figures { Placing, frame, put_up, ring }
import ./rules/wire { Wire }
import ./rules/word { read_word, spelled }

pub table Shape | label: Str {
  freehand      | "None"
  ring          | "Ring"
  frame         | "Frame"
  word          | "Word"
}

pub var shape = Shape.freehand
pub var placing = Placing {}
pub var typed = ""
pub var has_been_chosen = false

pub live is_chosen = @shape != :freehand

pub live reading = read_word(@typed)

pub live wire: Wire? = match @shape {
  :freehand => none
  :ring => put_up(ring(), @placing)
  :frame => put_up(frame(), @placing)
  :word => if @reading is :word(word) { put_up(spelled(word), @placing) } else { none }
}

pub fn choose(choice: Shape) {
  @shape = choice
  if @is_chosen { @has_been_chosen = true }
}

pub fn place(choice: Placing) { @placing = choice }

pub fn spell(text: Str) { @typed = text }
