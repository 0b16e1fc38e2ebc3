// One relative's plant, once it has been laid out, and the lines that it's drawn with.
import ./family { Relative }
import ./point { Point }
import ./stem { Node }
import ./support { Support }
import ./turns { Condition }

const nodes_per_joint = 3

// The face is joined to the stem at `neck`. `vigor` and `chill` are those of the bloom around it.
pub data Plant {
  relative: Relative,
  condition: Condition,
  stem: List<Node>,
  neck: Point,
  face: Point,
  vigor: F64,
  chill: F64,
  scale: F64,
  // Plants differ in their details by where the stroke began.
  seed: Int,
  support: Support,
}

pub fn Plant.bloom_radius(self) -> F64 { (29.0 + 86.0 * @vigor) * @scale }

// Side shoots, and the leaves round a bloom, would join one letter of a word to the next.
pub fn Plant.may_spread(self) -> Bool { @support is not :word(_) }

// The length of a leaf or a twig that would grow this long if it were left alone.
pub fn Plant.trimmed(self, length: F64) -> F64 {
  if @support is :word(limit) { min(length, F64(limit)) } else { length }
}

// The points along an unbroken piece of stem.
pub type Run = List<Point>

// On a wire each node has a piece of its own, so that none crosses a gap.
pub fn Plant.runs_along(self, nodes: [Node]) -> List<Run> {
  if not @support.is_wire() { return [nodes.map(node => node.at)] }
  var runs = List<Run>()
  for node in nodes {
    if node.wire_to is some(to) { runs.push([node.at, to]) }
  }

  runs
}

// Joins the face to the stem. One that's crowded off a wire has no stalk, which might cross a gap.
pub fn Plant.stalk(self) -> List<Run> {
  if @support.is_wire() { [] } else { [[@neck, @face]] }
}

// A frozen stem has twigs at `node`, and runs through `branch` on its way to the next joint.
pub data Joint { node: Node, branch: List<Node> }

// Every third node is a joint. The stem bends only there, unless it has a wire to follow.
pub fn Plant.joints(self) -> List<Joint> {
  if @support.is_wire() {
    frozen = @stem.filter(node => node.is_frozen())
    return frozen.chunks(nodes_per_joint).map(branch => Joint { node: branch[0], branch })
  }

  first_frozen = @stem.find_where(node => node.is_frozen()) else return []
  stem = @stem[max(first_frozen - 1, 0)..]
  bends = stem.chunks(nodes_per_joint).map(nodes => nodes[0]) + stem[stem.size - 1..]
  bends.map(node => Joint { node, branch: [node] })
}
