// The shower head, and the stroke that it's in the middle of.
import ./album
import ./rules/point { Point }
import ./rules/stroke { Stroke }
import ./settings

// At this rate a tank lasts for about four and a half seconds.
const milliseconds_per_pint = 20.0

// Only the hand that turned the shower on can move it or turn it off.
pub type Hand = pointer(id: Int) | keyboard

pub var running: Stroke? = none
var holder: Hand? = none

pub fn turn_on(hand: Hand, at: Point) {
  if @holder is not none { return }
  @holder = hand
  @running = Stroke.begin(settings.queue, settings.spacing, at.x, at.y)
}

pub fn move(hand: Hand, to: Point) {
  if @holder != hand { return }
  if edit @running is some(stroke) { stroke.move_to(to.x, to.y) }
  if @running?.is_out_of_hose() == true { finish() }
}

pub fn turn_off(hand: Hand) {
  if @holder == hand { finish() }
}

fn finish() {
  if @running is some(stroke) { album.sow(stroke) }
  abandon()
}

pub fn abandon() {
  @running = none
  @holder = none
}

// The water goes by the clock, so a tank lasts as long on a slow screen as on a fast one.
task run_water {
  run while @holder is not none

  started = await Window.next_frame()
  var poured = 0
  loop {
    now = await Window.next_frame()
    due = ((now - started) / milliseconds_per_pint).to_int_clamped(low: poured)
    if edit @running is some(stroke) { stroke.run_water(due - poured) }
    poured = due
  }
}

// A button or a key that's let go in another window is never reported.
task turn_off_on_leaving {
  loop {
    await Window.wait_for(["blur", "visibilitychange"])
    finish()
  }
}
