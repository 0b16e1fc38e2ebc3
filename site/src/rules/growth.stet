// Lays out the six plants of a stroke: where each stem runs, how well it grows at each place, and
// where the face goes. What they look like is left to the files in art/.
import math { pi, tau }
import ./family { Relative, family_size }
import ./point { Point }
import ./stroke { Step, Stroke, Trellis, bed_height, bed_width, stride }
import ./tank { Pints, full_tank }
import ./turns {
  Condition, Turn, condition_after, current_place, pints_used, rinse, turns_of, warmth_by_step,
}

// Half the distance that's kept between two faces, at a scale of 1.
const face_room = 25.0

claim face_room > 20.0  // That's the radius of a head.

// Warmth that falls on one step also feeds the stem for this many steps each way.
const soak_distance = 8

// Leaves begin to turn blue when the tank is down to this many pints.
const tepid_pints = 24

// Vigor and chill run from 0 to 1. A whole tank gives a vigor of 1, and an empty one a chill of 1.
// On a trellis, a node's own length of stem runs to `wire_to`, and isn't joined to the next node.
pub data Node { at: Point, heading: F64, vigor: F64, chill: F64, wire_to: Point? = none }

pub fn Node.is_frozen(self) -> Bool { @chill == 1.0 }

// The face is joined to the stem at `neck`. `vigor` and `chill` are those of the bloom around it.
pub data Plant {
  relative: Relative,
  condition: Condition,
  stem: List<Node>,
  neck: Point,
  face: Point,
  vigor: F64,
  chill: F64,
  scale: F64,
  // Plants differ in their details by where the stroke began.
  seed: Int,
  trellis: Trellis?,
}

pub fn Plant.bloom_radius(self) -> F64 { (29.0 + 86.0 * @vigor) * @scale }

pub fn Plant.trim_to(self) -> Int? { @trellis?.trim_to }

// The length of a leaf or a twig that would grow this long if it were left alone.
pub fn Plant.trimmed(self, length: F64) -> F64 {
  if @trim_to() is some(limit) { min(length, F64(limit)) } else { length }
}

pub fn grow(stroke: Stroke) -> List<Plant> {
  // Everyone comes up, in the queue's order.
  claim result.size == family_size
  claim every i, plant in result { plant.relative == stroke.queue[i] and plant.stem.size > 0 }

  // Each is as warm as their turn.
  spec taken = turns_of(stroke)
  claim every i, plant in result {
    is_as_warm_as(plant, taken[i], full_tank - pints_used(taken[..i]))
  }

  claim every i, plant in result { is_frozen_where_cold(plant.stem, taken[i]) }
  claim every i, plant in result { is_joined_where_warm(plant, taken[i]) }

  // On a trellis, each stem is just the wire of its own turn, so none crosses a gap.
  claim every i, plant in result { keeps_to_wire(plant, stroke, taken[i]) }

  // Warmth never comes back: behind someone who's frozen, everyone is.
  claim every i in 1..family_size {
    if result[i - 1].condition == :frozen { result[i].condition == :frozen }
  }

  // A face's size doesn't depend on the water. It's inside the bed, and clear of the others.
  spec scale = stroke.spacing.plant_scale
  claim every i, plant in result {
    plant.scale == scale and has_room(plant.face, result[..i], scale)
  }

  turns = turns_of(stroke)
  var plants = List<Plant>()
  for place, turn in turns {
    plants.push(grow_one(stroke, turn, full_tank - pints_used(turns[..place]), plants))
  }

  plants
}

// `hot` is what was in the tank when the turn began.
spec fn is_as_warm_as(plant: Plant, turn: Turn, hot: Int) -> Bool {
  plant.condition == condition_after(turn.pints)
    and identical(plant.vigor, vigor_from(F64(turn.pints)))
    and plant.chill == chill_at(hot)
}

// A stem has a node for each step of its turn, and the cold steps are the frozen ones. A sprig in a
// posy has no steps, and is all leaves or all twigs.
spec fn is_frozen_where_cold(stem: [Node], turn: Turn) -> Bool {
  if turn.from < turn.to {
    stem.size == turn.to - turn.from
      and every i, node in stem { node.is_frozen() == (turn.from + i >= turn.cold_from) }
  } else {
    every node in stem { node.is_frozen() == (turn.pints == 0) }
  }
}

spec fn is_joined_where_warm(plant: Plant, turn: Turn) -> Bool {
  turn.cold_from <= turn.from
    or any node in plant.stem { identical(node.at, plant.neck) and not node.is_frozen() }
}

spec fn keeps_to_wire(plant: Plant, stroke: Stroke, turn: Turn) -> Bool {
  plant.trellis == stroke.trellis
    and (stroke.trellis is none
      or turn.from >= turn.to
      or every i, node in plant.stem { lies_along(node, stroke.steps[turn.from + i]) })
}

pub spec fn lies_along(node: Node, step: Step) -> Bool {
  identical(node.at, Point(F64(step.x), F64(step.y)))
    and identical(node.wire_to, step.wire_to.map(to => Point(F64(to.x), F64(to.y))))
}

pub spec fn has_room(face: Point, others: [Plant], scale: F64) -> Bool {
  room = face_room * scale
  room <= face.x <= F64(bed_width) - room
    and room <= face.y <= F64(bed_height) - room
    and every other in others { (other.face - face).length() >= 2.0 * room }
}

fn grow_one(stroke: Stroke, turn: Turn, hot: Int, ahead: [Plant]) -> Plant {
  proved require (hot <= 0) == (turn.pints == 0) and turn.cold_from <= turn.to
  claim result.relative == turn.bather and result.stem.size > 0
  claim is_as_warm_as(result, turn, hot) and is_frozen_where_cold(result.stem, turn)
  claim is_joined_where_warm(result, turn) and keeps_to_wire(result, stroke, turn)
  claim result.scale == stroke.spacing.plant_scale
  claim has_room(result.face, ahead, stroke.spacing.plant_scale)

  scale = stroke.spacing.plant_scale
  (vigor, chill) = (vigor_from(F64(turn.pints)), chill_at(hot))
  warmth = warmth_by_step(stroke, turn)
  is_on_line = turn.from < turn.to
  neck = position(stroke, bloom_step(turn, warmth))
  wanted = if is_on_line { neck } else { place_in_posy(stroke, ahead) }
  face = find_room(wanted, ahead, scale) else panic("five faces can't fill the bed")
  stem = if is_on_line {
    stem_on_line(stroke, turn, warmth, hot)
  } else {
    sprig(neck, face, chill, ahead[current_place(stroke)])
  }

  Plant {
    relative: turn.bather,
    condition: condition_after(turn.pints),
    stem,
    neck: if is_on_line { neck } else { face },
    face,
    vigor,
    chill,
    scale,
    seed: stroke.steps[0].x + 3 * stroke.steps[0].y + 17 * ahead.size,
    trellis: stroke.trellis,
  }
}

fn vigor_from(pints: F64) -> F64 { (pints / F64(full_tank)).pow(0.7) }

pub fn chill_at(hot: Int) -> F64 {
  // Only an empty tank freezes anything, and nothing is blue until the water is tepid.
  claim 0.0 <= result <= 1.0
  claim (result == 1.0) == (hot <= 0) and (result == 0.0) == (hot >= tepid_pints)

  1.0 - F64(hot.clamp(0, tepid_pints)) / F64(tepid_pints)
}

// A step's place, averaged with its neighbors' to take out the shake of the hand. The ends of the
// line stand in for any steps beyond them. A wire doesn't shake, and its neighbors may be across a
// gap.
pub fn position(stroke: Stroke, index: Int) -> Point {
  if stroke.trellis is not none {
    return stroke.steps[index.clamp(0, stroke.steps.size - 1)].point()
  }

  var total = Point {}
  for near in index - 1..=index + 1 {
    total += stroke.steps[near.clamp(0, stroke.steps.size - 1)].point()
  }

  total / 3.0
}

// A line that has gone nowhere grows upward.
fn heading_at(stroke: Stroke, index: Int) -> F64 {
  travel = if wire_end(stroke.steps[index]) is some(end) {
    end - position(stroke, index)
  } else {
    position(stroke, index + 2) - position(stroke, index - 2)
  }

  if travel.length() == 0.0 { -pi / 2.0 } else { travel.angle() }
}

fn wire_end(step: Step) -> Point? { step.wire_to?.point() }

fn stem_on_line(stroke: Stroke, turn: Turn, warmth: [Pints], hot: Int) -> List<Node> {
  claim result.size == warmth.size
  claim every i, node in result { identical(node.at, position(stroke, turn.from + i)) }
  claim every i, node in result {
    identical(node.wire_to, wire_end(stroke.steps[turn.from + i]))
  }

  claim every i, node in result { node.is_frozen() == (turn.from + i >= turn.cold_from) }

  var stem = List<Node>(), left = hot - rinse
  for i, pints in warmth {
    step = turn.from + i
    (at, heading) = (position(stroke, step), heading_at(stroke, step))

    // A rinse that takes the last pint still keeps the frost off the step that it falls on.
    chill = if step < turn.cold_from { chill_at(max(left, 1)) } else { 1.0 }
    wire_to = wire_end(stroke.steps[step])
    stem.push(Node { at, heading, vigor: vigor_from(soaked_up(warmth, i)), chill, wire_to })
    left -= pints
  }

  stem
}

fn soaked_up(warmth: [Pints], index: Int) -> F64 {
  var total = 0
  for near in max(index - soak_distance, 0)..min(index + soak_distance, warmth.size) {
    total += warmth[near] * (soak_distance - (near - index).abs())
  }

  F64(total) / F64(soak_distance)
}

// Someone who had no hot water has no bloom, and their face goes in the middle of their twigs.
fn bloom_step(turn: Turn, warmth: [Pints]) -> Int {
  // A bloom grows where its hot water fell.
  claim if turn.from < turn.cold_from { turn.from <= result < turn.cold_from }

  warm_steps = turn.cold_from - turn.from
  turn.from + center_of(if warm_steps > 0 { warmth[..warm_steps] } else { warmth })
}

// The middle of a stretch, pulled strongly toward wherever the shower lingered.
fn center_of(warmth: [Pints]) -> Int {
  claim warmth.is_empty() or 0 <= result < warmth.size

  var moment = 0, weight = 0
  for i, pints in warmth {
    invariant weight >= i and 0 <= moment <= (warmth.size - 1) * weight

    pull = 4 + pints * pints
    moment += i * pull
    weight += pull
  }

  if weight == 0 { 0 } else { (moment + weight / 2) / weight }
}

// Those who were still waiting when the line ended fan out from its tip, clear of the last bloom.
fn place_in_posy(stroke: Stroke, ahead: [Plant]) -> Point {
  (last_on_line, tip) = (current_place(stroke), stroke.steps.size - 1)
  from_middle = F64(ahead.size) - F64(last_on_line + family_size) / 2.0
  reach = 1.25 * ahead[last_on_line].bloom_radius() + face_room * stroke.spacing.plant_scale
  position(stroke, tip) + Point.polar(heading_at(stroke, tip) + from_middle * 1.05, reach)
}

// A sprig in a posy comes out from behind the last bloom on the line, and doesn't cross it.
fn sprig(from: Point, to: Point, chill: F64, host: Plant) -> List<Node> {
  claim result.size > 0 and every node in result { identical(node.chill, chill) }

  span = to - from
  count = (span.length() / stride).to_int_clamped(low: 0)
  on_the_way = List
    .filled_by(count, i => from + span * (F64(i) / F64(count)))
    .filter(at => (at - host.face).length() > 0.85 * host.bloom_radius())
  (on_the_way + [to]).map(at => Node { at, heading: span.angle(), vigor: 0.0, chill })
}

// The nearest place to `wanted` that has room for a face, and isn't left of `leftmost`.
pub fn find_room(wanted: Point, ahead: [Plant], scale: F64, leftmost: F64 = 0.0) -> Point? {
  claim if result is some(at) { has_room(at, ahead, scale) }

  room = face_room * scale
  for distance in 0..bed_height by 3 {
    for direction in 0..16 {
      at = wanted + Point.polar(F64(direction) * tau / 16.0, F64(distance))
      is_inside = room <= at.x <= F64(bed_width) - room and room <= at.y <= F64(bed_height) - room
      if not is_inside or at.x < leftmost { continue }
      if ahead.all(plant => (plant.face - at).length() >= 2.0 * room) { return at }
    }
  }

  none
}
