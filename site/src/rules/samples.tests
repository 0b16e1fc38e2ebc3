// Strokes for other tests to use.
import ./family { Queue, usual_queue }
import ./packet { Packet }
import ./stroke { Stroke }

// A straight border, with a pause for this many pints in the middle of each turn. The line ends at
// the last pause.
pub fn border_with_pauses(pauses: [Int], queue: Queue = usual_queue) -> Stroke {
  var stroke = Stroke.begin(queue, :border, 30.0, 300.0)
  for place, pints in pauses {
    stroke.move_to(90.0 + 126.0 * F64(place), 300.0)
    stroke.run_water(pints)
  }

  stroke
}

pub fn packet_of(strokes: [Stroke]) -> Packet {
  Packet { strokes: strokes.map(stroke => Frozen.of(stroke)) }
}
