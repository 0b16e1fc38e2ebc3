// The canvas that has the finished strokes.
import browser
import ./art/cel { overlay, pen_of, wiped }
import ./art/plants { draw_stroke }
import ./rules/packet { begins_with }
import ./rules/stroke { Stroke }
import ./stage

// A full packet takes seconds to paint. So a copy of the canvas is kept every few strokes, and Undo
// repaints only from the latest copy.
const strokes_per_snapshot = 5
const max_snapshots = 4

data Snapshot { canvas: HTMLCanvasElement, strokes: List<Frozen<Stroke>> }

pub view PlantsLayer(width: Int) {
  var snapshots = List<Snapshot>()

  // The strokes that are on the canvas now.
  var painted = List<Frozen<Stroke>>()

  task paint {
    restart on width, stage.settled

    await next_draw()
    canvas = document.element("canvas#plants")
    strokes = copy stage.settled
    can_add = canvas.width == width and not @painted.is_empty() and begins_with(strokes, @painted)
    if not can_add { rewind(canvas, width, strokes) }
    for i, stroke in strokes[@painted.size..] {
      // A long repaint lets the page draw and take input as it goes.
      if i > 0 and i % strokes_per_snapshot == 0 { _ = await Window.next_frame() }
      add_stroke(canvas, stroke)
    }
  }

  // Goes back to the latest snapshot that these strokes can be painted from, or else to a bare bed.
  fn rewind(canvas: HTMLCanvasElement, width: Int, strokes: [Frozen<Stroke>]) {
    pen = wiped(canvas, width)
    @painted = []
    @snapshots.retain(it => it.canvas.width == width and begins_with(strokes, it.strokes))
    latest = @snapshots.last() else return
    overlay(pen, latest.canvas)
    @painted = latest.strokes
  }

  fn add_stroke(canvas: HTMLCanvasElement, stroke: Frozen<Stroke>) {
    draw_stroke(pen_of(canvas), stroke.value)
    @painted.push(stroke)
    if @painted.size % strokes_per_snapshot != 0 { return }

    spare = if @snapshots.size == max_snapshots {
      @snapshots.remove(0).canvas
    } else {
      document.create_element("canvas")
    }

    overlay(wiped(spare, canvas.width), canvas)
    @snapshots.push(Snapshot { canvas: spare, strokes: @painted })
  }

  <canvas id="plants" aria-hidden="true"></canvas>
}
