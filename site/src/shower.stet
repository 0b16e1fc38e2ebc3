// The shower head, and the stroke that it's in the middle of.
import ./album
import ./rinsing
import ./rules/family { Queue }
import ./rules/point { Point }
import ./rules/stroke { Stroke }
import ./rules/under_way { UnderWay }
import ./rules/watering { Watering }
import ./settings
import ./trellis

// At this rate a tank lasts for about four and a half seconds.
const milliseconds_per_pint = 20.0

// Only the hand that turned the shower on can move it or turn it off.
pub type Hand = pointer(id: Int) | keyboard

pub var under_way: UnderWay? = none

// A stroke on a trellis waits while nobody holds the shower.
var holder: Hand? = none
pub live is_on = @holder is not none
pub live is_under_way = @under_way is not none
pub live is_on_trellis = @under_way is some(:on_trellis(_))
pub live is_waiting = @is_under_way and not @is_on

// Whether anyone has turned it on in this visit.
pub var has_been_taken = false

// Where the shower head is, if it's over the bed.
pub var aim: Point? = none

pub fn turn_on(hand: Hand, at: Point) {
  if @is_on { return }
  if not @is_waiting { @under_way = new_stroke(at) else return }
  if edit @under_way is some(it) { it.press(at) }
  rinsing.cut_short()
  @has_been_taken = true
  @holder = hand
}

// There's none if a word is chosen, and what's typed makes no wire.
fn new_stroke(at: Point) -> UnderWay? {
  if trellis.is_chosen {
    :on_trellis(Watering(try trellis.wire, settings.queue, settings.spacing))
  } else {
    :freehand(Stroke.begin(settings.queue, settings.spacing, at.x, at.y))
  }
}

pub fn move(hand: Hand, to: Point) {
  if @is_on and @holder != hand { return }
  @aim = to
  if edit @under_way is some(it) { it.move_hand(to) }
  if @under_way?.is_out_of_hose() == true { finish() }
}

pub fn go_forward(hand: Hand, distance: F64) {
  if @holder == hand and edit @under_way is some(it) { it.go_forward(distance) }
}

pub fn reorder(queue: Queue) {
  if edit @under_way is some(it) { it.reorder(queue) }
}

pub fn hang_up() { @aim = none }

pub fn turn_off(hand: Hand) {
  if @holder == hand and @under_way?.is_at_end_of_wire() == true {
    finish()
  } else {
    interrupt(hand)
  }
}

// The hand has lost its hold, which ends a freehand stroke. One on a trellis waits.
pub fn interrupt(hand: Hand) {
  if @holder != hand { return }
  @holder = none
  if edit @under_way is some(it) { it.lift() }
  if not @is_on_trellis { finish() }
}

pub fn finish() {
  stroke = @under_way?.finished() else return
  abandon()
  album.sow(stroke)
  rinsing.rinse_the_rest(stroke)
}

pub fn abandon() {
  rinsing.cut_short()
  @under_way = none
  @holder = none
}

// The water goes by the clock, so a tank lasts as long on a slow screen as on a fast one.
task run_water {
  run while @is_on

  started = await Window.next_frame()
  var poured = 0
  loop {
    due = await pints_by_next_frame(started)
    if edit @under_way is some(it) { it.run_water(due - poured) }
    poured = due
  }
}

// Waits for the next frame, and says how much water has run since the frame at `started`.
pub fn pints_by_next_frame(started: F64) -> Int {
  now = await Window.next_frame()
  ((now - started) / milliseconds_per_pint).to_int_clamped()
}

// A button or a key that's let go in another window is never reported.
task turn_off_on_leaving {
  loop {
    await Window.wait_for(["blur", "visibilitychange"])
    if @holder is some(hand) { interrupt(hand) }
  }
}
