// The middle canvas, which has the finished strokes.
import browser
import ./art/cel { pen_of, wiped }
import ./art/plants { draw_stroke }
import ./rules/stroke { Stroke }
import ./shower

// The strokes that are on the canvas now.
var painted = List<Frozen<Stroke>>()

pub view PlantsLayer(width: Int) {
  // A new stroke is painted over the old ones. Any other change starts again from a bare bed.
  task paint {
    restart on width, shower.settled

    await next_draw()
    canvas = document.element("canvas#plants")
    strokes = shower.settled
    if canvas.width != width or not begins_with(strokes, @painted) { @painted = [] }
    pen = if @painted.is_empty() { wiped(canvas, width) } else { pen_of(canvas) }
    for stroke in strokes[@painted.size..] { draw_stroke(pen, stroke.value) }
    @painted = strokes
  }

  <canvas id="plants" aria-hidden="true"></canvas>
}

fn begins_with(strokes: [Frozen<Stroke>], start: [Frozen<Stroke>]) -> Bool {
  start.size <= strokes.size and strokes[..start.size] == start
}
