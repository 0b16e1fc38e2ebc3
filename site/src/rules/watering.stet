// A stroke along a trellis, from the first press until it's finished.
import ./family { Queue, Relative, family_size }
import ./growth { grow, lies_along }
import ./point { Point }
import ./stroke { Spacing, Step, Stroke, stride }
import ./tank { full_tank }
import ./turns { Turn, current_place, pints_used, turns_of }
import ./wire { Wire }

part proofs/watering

// `stroke` has the wire as far as the shower has come, and its queue is the order of going in.
// `hand` is where its movement is next measured from, and is none while it's lifted. `owed` is how
// far it has moved since the last step.
pub type Watering { pub readonly stroke: Stroke, wire: Wire, hand: Point?, owed: F64 }
  claim follows(@stroke, @wire)

spec fn follows(stroke: Stroke, wire: Wire) -> Bool {
  stroke.trellis == wire.trellis
    and stroke.steps.size <= wire.steps.size
    and every i, step in stroke.steps { Step { ..step, water: 0 } == wire.steps[i] }
}

// It begins lifted.
pub fn Watering.new(wire: Wire, queue: Queue, spacing: Spacing) -> Watering {
  claim result.stroke.queue == queue and result.stroke.spacing == spacing
  claim result.stroke.steps == wire.steps[..1] and identical(result.wire, wire)

  stroke = Stroke { queue, spacing, steps: wire.steps[..1], trellis: wire.trellis }
  Watering { stroke, wire, hand: none, owed: 0.0 }
}

pub fn Watering.is_lifted(self) -> Bool { @hand is none }

pub fn Watering.is_at_end(self) -> Bool { @stroke.steps.size == @wire.steps.size }

pub fn Watering.press(edit self, at: Point) {
  // Wherever it's pressed, it has the same bather and the same tank, and there's no second rinse.
  claim @stroke == old @stroke and not @is_lifted()

  @hand = at
}

pub fn Watering.lift(edit self) {
  claim @stroke == old @stroke and @is_lifted()

  @hand = none
}

pub fn Watering.move_hand(edit self, to: Point) {
  claim if old @is_lifted() { identical(self, old self) }
  claim goes_on_dry(@stroke, old @stroke)

  distance = (to - (@hand else return)).length()

  // A trembling hand still lingers in one place.
  if distance < stride { return }
  @hand = to
  @go_forward(distance)
}

pub fn Watering.go_forward(edit self, distance: F64) {
  claim if old @is_lifted() { identical(self, old self) }
  claim goes_on_dry(@stroke, old @stroke)

  if @is_lifted() { return }
  @owed += distance
  while @owed >= @wire.step_length and not @is_at_end() {
    @stroke.steps.push(@wire.steps[@stroke.steps.size])
    @owed -= @wire.step_length
  }
}

pub fn Watering.run_water(edit self, pints: Size) {
  // No water runs while it's lifted. Otherwise it falls where the shower is, and nowhere else.
  claim if old @is_lifted() {
    identical(self, old self)
  } else {
    @stroke.last_step().water == min(old @stroke.last_step().water + pints, full_tank)
  }

  claim carries_on(@stroke, old @stroke) and @stroke.steps.size == old @stroke.steps.size

  if not @is_lifted() { @stroke.run_water(pints) }
}

// The bather and those before them keep their turns, wherever they are in the new queue.
pub fn Watering.reorder(edit self, queue: Queue) {
  // Those who haven't been in will go in the new queue's order.
  spec next = current_place(old @stroke) + 1
  claim @stroke.queue[next..] == queue.filter(relative => (old @stroke.queue)[next..].has(relative))

  // Nobody loses a turn that they've begun, or a pint of it, so the tank is as it was.
  claim current_place(@stroke) == current_place(old @stroke)
  claim turns_of(@stroke)[..next] == turns_of(old @stroke)[..next]
  claim pints_used(turns_of(@stroke)[..next]) == pints_used(turns_of(old @stroke)[..next])

  // Nobody goes in twice.
  claim every relative in @stroke.queue[..next] { not @stroke.queue[next..].has(relative) }

  // No water runs, and the shower is neither moved, lifted nor pressed.
  claim identical(self, Watering {
    ..old self,
    stroke: Stroke { ..old @stroke, queue: @stroke.queue },
  })

  gone_in = @stroke.queue[..current_place(@stroke) + 1]
  waiting = queue.filter(relative => not gone_in.has(relative))
  @stroke.queue = Queue.of(gone_in + waiting) else panic("everyone has gone in or is waiting")
  proof is_on_one_side(old @stroke.queue, next)
  proof is_on_one_side(@stroke.queue, next)
  proof only_bathers_change(@stroke, old @stroke, next)
}

// Runs along the rest of the wire in no time.
pub fn Watering.finished(self) -> Stroke {
  claim follows(result, @wire) and result.steps.size == @wire.steps.size
  claim goes_on_dry(result, @stroke)

  // Each relative gets a sixth of the wire, in the queue's order, so there's never a posy.
  spec sixth = @wire.steps.size / family_size
  claim every i, turn in turns_of(result) {
    turn.bather == @stroke.queue[i] and turn.from == i * sixth and turn.to == turn.from + sixth
  }

  Stroke { ..@stroke, steps: @stroke.steps + @wire.steps[@stroke.steps.size..] }
}

// Nothing behind the shower has changed.
spec fn carries_on(later: Stroke, earlier: Stroke) -> Bool {
  later.queue == earlier.queue
    and later.spacing == earlier.spacing
    and later.trellis == earlier.trellis
    and later.steps.size >= earlier.steps.size
    and every i in 0..earlier.steps.size - 1 { later.steps[i] == earlier.steps[i] }
}

spec fn goes_on_dry(later: Stroke, earlier: Stroke) -> Bool {
  carries_on(later, earlier) and every i, step in later.steps {
    if i < earlier.steps.size { step == earlier.steps[i] } else { step.water == 0 }
  }
}

// Every method of a Watering claims to carry on, so none changes what those ahead have had. The one
// exception is `reorder`, which claims outright to leave their turns alone.
pub proof fn those_ahead_keep_their_share(later: Stroke, earlier: Stroke) {
  require carries_on(later, earlier)
  claim every i in 0..current_place(earlier) {
    turns_of(later)[i].pints == turns_of(earlier)[i].pints
  }

  first_turns_agree(later, earlier, current_place(earlier))
}

// However early it's finished, the six stems are the six parts of the wire, step for step.
pub proof fn stems_are_the_wire(watering: Watering, place: Size) {
  require place < family_size

  spec sixth = watering.wire.steps.size / family_size
  claim if grow(watering.finished()) returns plants {
    plants[place].stem.size == sixth and every i, node in plants[place].stem {
      lies_along(node, watering.wire.steps[place * sixth + i])
    }
  }
}
