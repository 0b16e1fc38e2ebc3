// The six relatives, and the order in which they wait for the shower.
import json { Json }

pub table Relative | title: Str     | plant: Str          | latin: Str {
  grandmother      | "Grandmother"  | "Climbing rose"     | "Rosa matriarcha"
  teenager         | "The Teenager" | "Interminable vine" | "Ipomoea perpetua"
  mother           | "Mother"       | "Sunflower"         | "Helianthus patiens"
  father           | "Father"       | "Red-hot poker"     | "Kniphofia frugalis"
  baby             | "Baby"         | "Sweet pea"         | "Lathyrus insomnis"
  uncle            | "Uncle"        | "Broad cabbage"     | "Brassica avunculi"
}

pub Relative is Json

pub const family_size = 6

// There are six places and everyone has one, so nobody has two.
pub type Queue = List<Relative>
  where it.size == family_size and Relative.all.all(relative => it.has(relative)),
    "must have each relative once"

pub const usual_queue: Queue = [:grandmother, :teenager, :mother, :father, :baby, :uncle]

pub fn Relative.in_sentence(self) -> Text { @title.replace("The ", "the ") }
