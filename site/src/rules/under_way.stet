// A stroke from its first press until it ends, whichever kind it is.
import ./family { Queue }
import ./point { Point }
import ./stroke { Stroke }
import ./watering { Watering }

pub type UnderWay = freehand(Stroke) | on_trellis(Watering)

// The stroke as far as the shower has come.
pub fn UnderWay.so_far(self) -> read Stroke {
  match self {
    :freehand(stroke) => stroke
    :on_trellis(watering) => watering.stroke
  }
}

pub fn UnderWay.finished(self) -> Stroke {
  match self {
    :freehand(stroke) => stroke
    :on_trellis(watering) => watering.finished()
  }
}

pub fn UnderWay.move_hand(edit self, to: Point) {
  match edit self {
    :freehand(stroke) => stroke.move_to(to.x, to.y)
    :on_trellis(watering) => watering.move_hand(to)
  }
}

pub fn UnderWay.run_water(edit self, pints: Size) {
  match edit self {
    :freehand(stroke) => stroke.run_water(pints)
    :on_trellis(watering) => watering.run_water(pints)
  }
}

// Only a freehand stroke ends by itself, since the hose reaches along any wire.
pub fn UnderWay.is_out_of_hose(self) -> Bool {
  self is :freehand(stroke) and stroke.is_out_of_hose()
}

pub fn UnderWay.is_at_end_of_wire(self) -> Bool {
  self is :on_trellis(watering) and watering.is_at_end()
}

// The rest only change a stroke on a trellis. A freehand one never waits, goes only where the hand
// does, and keeps the queue that it began with.
pub fn UnderWay.press(edit self, at: Point) {
  if edit self is :on_trellis(watering) { watering.press(at) }
}

pub fn UnderWay.lift(edit self) {
  if edit self is :on_trellis(watering) { watering.lift() }
}

pub fn UnderWay.go_forward(edit self, distance: F64) {
  if edit self is :on_trellis(watering) { watering.go_forward(distance) }
}

pub fn UnderWay.reorder(edit self, queue: Queue) {
  if edit self is :on_trellis(watering) { watering.reorder(queue) }
}
