// What holds a stroke's plants up. It's asked by stem.stet, for where a stem goes, and by
// plant.stet, for the lines that it's drawn with.
import ./stroke { Stroke }

// A `figure` is a ring or a frame. A word's leaves and twigs are no longer than `trim_to`.
pub type Support = freehand | figure | word(trim_to: Int)

pub fn support_of(stroke: Stroke) -> Support {
  trellis = stroke.trellis else return :freehand
  :word(trellis.trim_to else return :figure)
}

pub fn Support.is_wire(self) -> Bool { self != :freehand }
