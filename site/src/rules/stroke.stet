// Where the shower went and how long it ran at each place, with the queue, the spacing and any
// wire that it followed. Everything that's drawn or advised is worked out from these.
import json { Json }
import ./family { Queue, family_size }
import ./point { Point }
import ./tank { Pints, full_tank }

// The bed is the part of the packet that can be drawn on.
pub const bed_width = 820
pub const bed_height = 620

// The distance from one step of a line to the next.
pub const stride = 6.0

// The hose reaches twice round the bed. Without a limit, a scribble could slow every frame.
pub const max_steps = 1000

pub table Spacing | label: Str  | steps_per_turn: Size | plant_scale: F64 {
  lettering       | "Lettering" | 13                   | 0.62
  border          | "Border"    | 21                   | 0.9
  wreath          | "Wreath"    | 35                   | 1.1
}

pub Spacing is Json

pub type BedX = Int where 0 <= it <= bed_width
pub type BedY = Int where 0 <= it <= bed_height

pub data Spot is Json { x: BedX, y: BedY }

pub fn Spot.point(self) -> Point { Point(F64(@x), F64(@y)) }

// `water` is what ran here, hot or cold. Past a tankful it makes no difference, and isn't counted.
// On a trellis, a step is the short length of wire from here to `wire_to`. The next one begins
// there too, unless there's a gap.
pub data Step is Json { x: BedX, y: BedY, water: Pints = 0, wire_to: Spot? = none }

pub fn Step.point(self) -> Point { Point(F64(@x), F64(@y)) }

pub type Line = List<Step> where 1 <= it.size <= max_steps

pub type Sixth = Int where 1 <= it <= max_steps / family_size

// What a stroke keeps of the trellis that it was grown on, apart from the wire that's in its steps.
// So that a word can be read, its leaves and twigs are no longer than `trim_to`.
pub data Trellis is Json { steps_per_turn: Sixth, trim_to: Int? = none }

pub data Stroke is Json { queue: Queue, spacing: Spacing, steps: Line, trellis: Trellis? = none }

pub fn Stroke.steps_per_turn(self) -> Size { @trellis?.steps_per_turn else @spacing.steps_per_turn }

// The nearest place in the bed, so a line that strays outside runs along the edge.
fn step_near(x: F64, y: F64) -> Step {
  Step { x: x.round().to_int_clamped(0, bed_width), y: y.round().to_int_clamped(0, bed_height) }
}

pub fn Stroke.begin(queue: Queue, spacing: Spacing, x: F64, y: F64) -> Stroke {
  Stroke { queue, spacing, steps: [step_near(x, y)] }
}

pub fn Stroke.last_step(self) -> Step { @steps[@steps.size - 1] }

pub fn Stroke.is_out_of_hose(self) -> Bool { @steps.size == max_steps }

// Walks toward a point in even strides, however many events the pointer sent on the way there.
pub fn Stroke.move_to(edit self, x: F64, y: F64) {
  // Moving on only adds dry steps, so it gives back no water and changes nobody's place.
  claim @queue == old @queue and @spacing == old @spacing and @steps.size >= old @steps.size
  claim every i, step in @steps {
    if i < old @steps.size { step == (old @steps)[i] } else { step.water == 0 }
  }

  target = step_near(x, y)
  while not @is_out_of_hose() {
    last = @last_step()
    (dx, dy) = (F64(target.x - last.x), F64(target.y - last.y))
    strides = dx.hypot(dy) / stride
    if strides < 1.0 { return }
    @steps.push(step_near(F64(last.x) + dx / strides, F64(last.y) + dy / strides))
  }
}

pub fn Stroke.run_water(edit self, pints: Size) {
  // The water falls on the last step, and nowhere else.
  claim @queue == old @queue and @spacing == old @spacing and @steps.size == old @steps.size
  claim every i in 0..@steps.size - 1 { @steps[i] == (old @steps)[i] }
  claim @last_step().x == old @last_step().x and @last_step().y == old @last_step().y
  claim @last_step().water == min(old @last_step().water + pints, full_tank)

  last = @steps.size - 1
  @steps[last].water = min(@steps[last].water + pints, full_tank)
}
