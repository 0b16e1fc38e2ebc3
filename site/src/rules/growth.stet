// Lays out the six plants of a stroke, each from a stem, a place for its bloom and room for its
// face. What they look like is left to the files in art/.
import ./bloom { bloom_step }
import ./elbow_room { find_room, has_room }
import ./family { family_size }
import ./plant { Plant }
import ./point { Point }
import ./posy { place_in_posy, sprig }
import ./stem { Node, stem_on_line }
import ./stroke { Step, Stroke }
import ./support { support_of }
import ./tank { full_tank }
import ./turns { Turn, condition_after, current_place, pints_used, turns_of, warmth_by_step }
import ./warmth { chill_at, vigor_from }

pub fn grow(stroke: Stroke) -> List<Plant> {
  // Everyone comes up, in the queue's order.
  claim result.size == family_size
  claim every i, plant in result { plant.relative == stroke.queue[i] and plant.stem.size > 0 }

  // Each is as warm as their turn.
  spec taken = turns_of(stroke)
  claim every i, plant in result {
    is_as_warm_as(plant, taken[i], full_tank - pints_used(taken[..i]))
  }

  claim every i, plant in result { is_frozen_where_cold(plant.stem, taken[i]) }
  claim every i, plant in result { is_joined_where_warm(plant, taken[i]) }

  // On a trellis, each stem is just the wire of its own turn, so none crosses a gap.
  claim every i, plant in result { keeps_to_wire(plant, stroke, taken[i]) }

  // Warmth never comes back: behind someone who's frozen, everyone is.
  claim every i in 1..family_size {
    if result[i - 1].condition == :frozen { result[i].condition == :frozen }
  }

  // A face's size doesn't depend on the water. It's inside the bed, and clear of the others.
  spec scale = stroke.spacing.plant_scale
  claim every i, plant in result {
    plant.scale == scale and has_room(plant.face, result[..i], scale)
  }

  turns = turns_of(stroke)
  var plants = List<Plant>()
  for place, turn in turns {
    plants.push(grow_one(stroke, turn, full_tank - pints_used(turns[..place]), plants))
  }

  plants
}

// `hot` is what was in the tank when the turn began.
spec fn is_as_warm_as(plant: Plant, turn: Turn, hot: Int) -> Bool {
  plant.condition == condition_after(turn.pints)
    and identical(plant.vigor, vigor_from(F64(turn.pints)))
    and plant.chill == chill_at(hot)
}

// A stem has a node for each step of its turn, and the cold steps are the frozen ones. A sprig in a
// posy has no steps, and is all leaves or all twigs.
spec fn is_frozen_where_cold(stem: [Node], turn: Turn) -> Bool {
  if turn.from < turn.to {
    stem.size == turn.to - turn.from
      and every i, node in stem { node.is_frozen() == (turn.from + i >= turn.cold_from) }
  } else {
    every node in stem { node.is_frozen() == (turn.pints == 0) }
  }
}

spec fn is_joined_where_warm(plant: Plant, turn: Turn) -> Bool {
  turn.cold_from <= turn.from
    or any node in plant.stem { identical(node.at, plant.neck) and not node.is_frozen() }
}

spec fn keeps_to_wire(plant: Plant, stroke: Stroke, turn: Turn) -> Bool {
  has_support_of(plant, stroke)
    and (stroke.trellis is none
      or turn.from >= turn.to
      or every i, node in plant.stem { lies_along(node, stroke.steps[turn.from + i]) })
}

spec fn has_support_of(plant: Plant, stroke: Stroke) -> Bool {
  match plant.support {
    :freehand => stroke.trellis is none
    :figure => stroke.trellis is some(trellis) and trellis.trim_to is none
    :word(limit) => stroke.trellis is some(trellis) and trellis.trim_to == limit
  }
}

pub spec fn lies_along(node: Node, step: Step) -> Bool {
  identical(node.at, Point(F64(step.x), F64(step.y)))
    and identical(node.wire_to, step.wire_to.map(to => Point(F64(to.x), F64(to.y))))
}

fn grow_one(stroke: Stroke, turn: Turn, hot: Int, ahead: [Plant]) -> Plant {
  proved require (hot <= 0) == (turn.pints == 0) and turn.cold_from <= turn.to
  claim result.relative == turn.bather and result.stem.size > 0
  claim is_as_warm_as(result, turn, hot) and is_frozen_where_cold(result.stem, turn)
  claim is_joined_where_warm(result, turn) and keeps_to_wire(result, stroke, turn)
  claim result.scale == stroke.spacing.plant_scale
  claim has_room(result.face, ahead, stroke.spacing.plant_scale)

  scale = stroke.spacing.plant_scale
  (vigor, chill) = (vigor_from(F64(turn.pints)), chill_at(hot))
  (stem, neck, face) = if turn.from < turn.to {
    warmth = warmth_by_step(stroke, turn)
    nodes = stem_on_line(stroke, turn, warmth, hot)
    bloom_at = nodes[bloom_step(turn, warmth) - turn.from].at
    (nodes, bloom_at, face_near(bloom_at, ahead, scale))
  } else {
    bloom_at = face_near(place_in_posy(stroke, ahead), ahead, scale)
    host = ahead[current_place(stroke)]
    (sprig(stroke.last_step().point(), bloom_at, chill, host), bloom_at, bloom_at)
  }

  Plant {
    relative: turn.bather,
    condition: condition_after(turn.pints),
    stem,
    neck,
    face,
    vigor,
    chill,
    scale,
    seed: stroke.steps[0].x + 3 * stroke.steps[0].y + 17 * ahead.size,
    support: support_of(stroke),
  }
}

fn face_near(wanted: Point, ahead: [Plant], scale: F64) -> Point {
  find_room(wanted, ahead, scale) else panic("five faces can't fill the bed")
}
