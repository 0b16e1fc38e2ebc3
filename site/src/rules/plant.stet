// One relative's plant, once it has been laid out.
import ./family { Relative }
import ./point { Point }
import ./stem { Node }
import ./stroke { Trellis }
import ./turns { Condition }

// The face is joined to the stem at `neck`. `vigor` and `chill` are those of the bloom around it.
pub data Plant {
  relative: Relative,
  condition: Condition,
  stem: List<Node>,
  neck: Point,
  face: Point,
  vigor: F64,
  chill: F64,
  scale: F64,
  // Plants differ in their details by where the stroke began.
  seed: Int,
  trellis: Trellis?,
}

pub fn Plant.bloom_radius(self) -> F64 { (29.0 + 86.0 * @vigor) * @scale }

pub fn Plant.trim_to(self) -> Int? { @trellis?.trim_to }

// The length of a leaf or a twig that would grow this long if it were left alone.
pub fn Plant.trimmed(self, length: F64) -> F64 {
  if @trim_to() is some(limit) { min(length, F64(limit)) } else { length }
}
