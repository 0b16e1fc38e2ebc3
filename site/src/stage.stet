// What's on show: at most one stroke that's moving, and the packet's strokes that have settled.
import ./album
import ./demonstration
import ./rinsing
import ./rules/scene { Scene, scene_at }
import ./rules/stroke { Stroke }
import ./rules/turns { current_place }
import ./settings
import ./shower

pub live scene: Scene? = current_scene()

// The packet's strokes, apart from one that's still being shown as the scene.
pub live settled: List<Frozen<Stroke>> = without_rinsing(album.packet.strokes)

// Nothing but someone's own stroke is ever shown over their picture.
tested claim album.packet.strokes.is_empty()
  or @scene is none
  or shower.is_under_way
  or rinsing.current is not none

// On a trellis, those who are waiting stand just as they do in the queue.
tested claim if shower.is_on_trellis and @scene is some(now) {
  now.waiting == settings.queue.filter(relative => now.waiting.has(relative))
}

fn current_scene() -> Scene? {
  if shower.under_way is some(it) { return scene_at_tip(it.so_far()) }
  if demonstration.stroke is some(stroke) { return scene_at_tip(stroke) }
  rinsing.current.map(rinse => scene_at(rinse.stroke, rinse.place))
}

fn scene_at_tip(stroke: Stroke) -> Scene { scene_at(stroke, current_place(stroke)) }

fn without_rinsing(strokes: [Frozen<Stroke>]) -> List<Frozen<Stroke>> {
  is_rinsing_last = strokes.last() is some(last) and rinsing.current?.stroke == last.value
  if is_rinsing_last { strokes[..strokes.size - 1] } else { strokes }
}
