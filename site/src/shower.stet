// The shower head, and the stroke that it's in the middle of.
import ./album
import ./rules/family { Queue, family_size }
import ./rules/point { Point }
import ./rules/scene { Scene, scene_at }
import ./rules/specimen { specimen_after, specimen_pints }
import ./rules/stroke { Stroke }
import ./rules/turns { current_place }
import ./rules/under_way { UnderWay }
import ./rules/watering { Watering }
import ./settings
import ./trellis

// At this rate a tank lasts for about four and a half seconds.
const milliseconds_per_pint = 20.0

// Only the hand that turned the shower on can move it or turn it off.
pub type Hand = pointer(id: Int) | keyboard

var under_way: UnderWay? = none

// A stroke on a trellis waits while nobody holds the shower.
var holder: Hand? = none
pub live is_on = @holder is not none
pub live is_under_way = @under_way is not none
pub live is_on_trellis = @under_way is some(:on_trellis(_))
pub live is_waiting = @is_under_way and not @is_on

// The shower draws the specimen until someone first takes it or chooses a trellis, or strokes come
// from anywhere else.
var has_been_taken = false

pub live has_been_used =
  @has_been_taken or trellis.has_been_chosen or album.can_undo or album.can_redo

var demonstration: Stroke? = none

// Nothing but someone's own stroke is ever shown over their picture.
tested claim album.packet.strokes.is_empty()
  or @scene is none
  or @is_under_way
  or @rinsing is not none

// On a trellis, those who are waiting stand just as they do in the queue.
tested claim if @is_on_trellis and @scene is some(now) {
  now.waiting == settings.queue.filter(relative => now.waiting.has(relative))
}

// Where the shower head is, if it's over the bed.
pub var aim: Point? = none

// If a line ends while some are still waiting, the shower goes on to each of them by itself. That's
// only for show. The whole stroke is in the packet already, so cutting this short skips nobody.
data Rinsing { stroke: Stroke, place: Size }

var rinsing: Rinsing? = none

pub live scene: Scene? = current_scene()

// The packet's strokes, apart from one that's still being shown as the scene.
pub live settled: List<Frozen<Stroke>> = without_rinsing(album.packet.strokes)

fn current_scene() -> Scene? {
  moving: Stroke? = if @has_been_used { @under_way?.so_far() } else { @demonstration }
  if moving is some(stroke) { return scene_at(stroke, current_place(stroke)) }
  @rinsing.map(it => scene_at(it.stroke, it.place))
}

fn without_rinsing(strokes: [Frozen<Stroke>]) -> List<Frozen<Stroke>> {
  is_rinsing_last = strokes.last() is some(last) and @rinsing?.stroke == last.value
  if is_rinsing_last { strokes[..strokes.size - 1] } else { strokes }
}

pub fn turn_on(hand: Hand, at: Point) {
  if @is_on { return }
  if not @is_waiting { @under_way = new_stroke(at) else return }
  if edit @under_way is some(it) { it.press(at) }
  stop_rinsing()
  @has_been_taken = true
  @holder = hand
}

// There's none if a word is chosen, and what's typed makes no wire.
fn new_stroke(at: Point) -> UnderWay? {
  if trellis.is_chosen {
    :on_trellis(Watering(try trellis.wire, settings.queue, settings.spacing))
  } else {
    :freehand(Stroke.begin(settings.queue, settings.spacing, at.x, at.y))
  }
}

pub fn move(hand: Hand, to: Point) {
  if @is_on and @holder != hand { return }
  @aim = to
  if edit @under_way is some(it) { it.move_hand(to) }
  if @under_way?.is_out_of_hose() == true { finish() }
}

pub fn go_forward(hand: Hand, distance: F64) {
  if @holder == hand and edit @under_way is some(it) { it.go_forward(distance) }
}

pub fn reorder(queue: Queue) {
  if edit @under_way is some(it) { it.reorder(queue) }
}

pub fn hang_up() { @aim = none }

pub fn turn_off(hand: Hand) {
  if @holder == hand and @under_way?.is_at_end_of_wire() == true {
    finish()
  } else {
    interrupt(hand)
  }
}

// The hand has lost its hold, which ends a freehand stroke. One on a trellis waits.
pub fn interrupt(hand: Hand) {
  if @holder != hand { return }
  @holder = none
  if edit @under_way is some(it) { it.lift() }
  if not @is_on_trellis { finish() }
}

pub fn finish() {
  stroke = @under_way?.finished() else return
  abandon()
  album.sow(stroke)
  rinse_the_rest(stroke)
}

action rinse_the_rest(stroke: Stroke) {
  restart if running

  for place in current_place(stroke) + 1..family_size {
    @rinsing = Rinsing { stroke, place }
    await sleep(170ms)
  }

  @rinsing = none
}

fn stop_rinsing() {
  rinse_the_rest.stop()
  @rinsing = none
}

pub fn abandon() {
  stop_rinsing()
  @under_way = none
  @holder = none
}

// The water goes by the clock, so a tank lasts as long on a slow screen as on a fast one.
task run_water {
  run while @is_on

  started = await Window.next_frame()
  var poured = 0
  loop {
    due = await pints_by_next_frame(started)
    if edit @under_way is some(it) { it.run_water(due - poured) }
    poured = due
  }
}

fn pints_by_next_frame(started: F64) -> Int {
  now = await Window.next_frame()
  ((now - started) / milliseconds_per_pint).to_int_clamped()
}

task demonstrate {
  run while not @has_been_used

  if Window.matches_media("(prefers-reduced-motion: reduce)") { return }
  started = await Window.next_frame()
  var poured = 0
  while poured < specimen_pints {
    @demonstration = specimen_after(poured)
    poured = await pints_by_next_frame(started)
  }

  @demonstration = none
}

// A button or a key that's let go in another window is never reported.
task turn_off_on_leaving {
  loop {
    await Window.wait_for(["blur", "visibilitychange"])
    if @holder is some(hand) { interrupt(hand) }
  }
}
