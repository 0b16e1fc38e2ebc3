// Strokes and words for other tests to use.
import ./family { Queue, usual_queue }
import ./packet { Packet }
import ./point { Point }
import ./stroke { BedX, BedY, Spacing, Stroke }
import ./watering { Watering }
import ./wire { Wire }
import ./word { Word, read_word }

// A straight border, with a pause for this many pints in the middle of each turn. The line ends at
// the last pause.
pub fn border_with_pauses(pauses: [Int], queue: Queue = usual_queue) -> Stroke {
  var stroke = Stroke.begin(queue, :border, 30.0, 300.0)
  for place, pints in pauses {
    stroke.move_to(90.0 + 126.0 * F64(place), 300.0)
    stroke.run_water(pints)
  }

  stroke
}

// Goes to each x and y in no time at all, and pauses there for so many pints.
pub fn line_through(
  stops: [(F64, F64, Int)],
  spacing: Spacing = :border,
  queue: Queue = usual_queue,
) -> Stroke {
  var stroke = Stroke.begin(queue, spacing, stops[0].0, stops[0].1)
  for (x, y, pints) in stops {
    stroke.move_to(x, y)
    stroke.run_water(pints)
  }

  stroke
}

// A doodle down the bed at 300 a second, which is a pint for every 6 that the hand moves.
pub fn steady_zigzag() -> Stroke {
  corners = [90.0, 310.0, 540.0].flat_map(y => [Point(40.0, y), Point(780.0, y)])
  var stroke = Stroke.begin(usual_queue, :border, 40.0, 90.0)
  for i in 1..corners.size {
    leg = corners[i] - corners[i - 1]
    for along in 6..=leg.length().to_int_clamped() by 6 {
      at = corners[i - 1] + Point.polar(leg.angle(), F64(along))
      stroke.move_to(at.x, at.y)
      stroke.run_water(1)
    }
  }

  stroke
}

// Any line at all, for a test to take as a parameter.
pub data Doodle { spacing: Spacing, sent_to_back: u8, stops: List<(BedX, BedY, u8)> }
  where stops.size > 0

pub fn Doodle.stroke(self) -> Stroke {
  stops = @stops.map(((x, y, pints)) => (F64(x), F64(y), Int(pints)))
  line_through(stops, spacing: @spacing, queue: queue_from(@sent_to_back))
}

// What doodles seldom hit on: a bather steps in with about a rinse left in the tank, and the line
// ends within a few steps of there, or goes on for two more turns.
pub fn close_calls(spacing: Spacing) -> List<Stroke> {
  var strokes = List<Stroke>()
  for place in 1..6 {
    turn_starts = place * spacing.steps_per_turn
    for left in 0..=6 {
      for steps in [0, 1, 2, 3, 4, 2 * spacing.steps_per_turn] {
        var stroke = line_through(
          [(30.0, 300.0, 240 - 4 * place - left), (790.0, 300.0, 0), (30.0, 400.0, 0)],
          spacing: spacing,
        )
        stroke.steps[turn_starts + 2].water = 1
        stroke.steps = stroke.steps[..turn_starts + steps]
        strokes.push(stroke)
      }
    }
  }

  strokes
}

// Strokes of every spacing and warmth, which cross each other and run off the edges of the bed. So
// one that's left out, painted twice or painted out of order changes the picture.
pub fn tangle(count: Size) -> List<Stroke> {
  List.filled_by(count, i => {
    (x, y) = (F64(i * 173 % 820), F64(i * 277 % 620))
    stops = [(x, y, i * 37 % 90), (x + 90.0, y, i * 71 % 200), (820.0 - x, 620.0 - y, 0)]
    line_through(stops, spacing: Spacing.all[i % 3], queue: queue_from(i))
  })
}

// The usual queue, after this many have been sent to the back.
pub fn queue_from(sent_to_back: Int) -> Queue {
  usual_queue[sent_to_back % 6..] + usual_queue[..sent_to_back % 6]
}

pub fn packet_of(strokes: [Stroke]) -> Packet {
  Packet { strokes: strokes.map(stroke => Frozen.of(stroke)) }
}

// Pauses for so many pints in the middle of each turn, and finishes after the last pause.
pub fn watered(wire: Wire, pauses: [Int], spacing: Spacing = :border) -> Stroke {
  turn = wire.step_length * F64(wire.trellis.steps_per_turn)
  var watering = Watering(wire, usual_queue, spacing)
  watering.press(Point {})
  for place, pints in pauses {
    watering.go_forward(if place == 0 { turn / 2.0 } else { turn })
    watering.run_water(pints)
  }

  watering.finished()
}

// Empties the tank so many steps before the end of the line.
pub fn running_dry(take stroke: Stroke, cold_steps: Int) -> Stroke {
  last_warm = stroke.steps.size - 1 - cold_steps
  stroke.steps[last_warm].water = 240
  stroke
}

pub const alphabet = "ABCDEFGHIJKLMNOPQRSTUVWXYZ0123456789"

pub fn word_of(text: Str) -> Word {
  :word(word) = read_word(text) else panic("it's a word")
  word
}

// Any word at all, for a test to take as a parameter and give to `word_from`.
pub type Picks = List<u8> where 1 <= it.size <= 8

pub fn word_from(picks: Picks) -> Word {
  letters =
    picks.map(pick => if pick >= 216 { " " } else { "{Char(alphabet[pick % 36])}" }).join("")
  word_of(if letters.is_blank() { "I" } else { letters })
}
