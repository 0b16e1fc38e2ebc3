// Keeps the packet's three canvases painted. They're stacked, so that a stroke in progress doesn't
// have to repaint what's under it: the printed paper, and then the finished plants.
import browser
import ./album
import ./art/ink { Pen }
import ./art/paper { draw_paper, in_bed, packet_size }
import ./art/plants { draw_plants }
import ./rules/growth { grow }
import ./rules/stroke { Stroke }
import ./shower

// How many of the screen's own pixels the packet spans, so that its lines are sharp.
var pixel_width = 0

// The strokes that are on the plants' canvas now.
var painted = List<Frozen<Stroke>>()

pub view Layers() {
  <canvas id="paper" aria-hidden="true" on.mount={watch_width(element)}></canvas>
  <canvas id="plants" aria-hidden="true"></canvas>
  <canvas id="spray" aria-hidden="true"></canvas>
}

// Zooming changes the size of a pixel without always resizing the element.
fn watch_width(element: HTMLElement) {
  ResizeObserver(_ => measure(element)).observe(element)
  window.on_resize(_ => measure(element))
}

fn measure(element: HTMLElement) {
  width = element.get_bounding_client_rect().width * window.device_pixel_ratio
  @pixel_width = width.round().to_int_clamped()
}

task paint_paper {
  restart on @pixel_width, album.advice

  await next_draw()
  pen = wiped(document.element("canvas#paper"), @pixel_width) else return
  draw_paper(pen, album.advice)
}

// A new stroke is painted over the old ones. Any other change starts again from a bare bed.
task paint_plants {
  restart on @pixel_width, album.packet

  await next_draw()
  canvas = document.element("canvas#plants")
  strokes = album.packet.strokes
  is_addition = @painted.size <= strokes.size and strokes[..@painted.size] == @painted
  if canvas.width != @pixel_width or not is_addition { @painted = [] }
  pen = (if @painted.is_empty() { wiped(canvas, @pixel_width) } else { canvas.get_context("2d") })
    else return
  draw_strokes(pen, strokes[@painted.size..])
  @painted = strokes
}

task paint_spray {
  restart on @pixel_width, shower.running

  await next_draw()
  pen = wiped(document.element("canvas#spray"), @pixel_width) else return
  if shower.running is some(stroke) { in_bed(pen, () => draw_plants(pen, grow(stroke))) }
}

fn draw_strokes(pen: Pen, strokes: [Frozen<Stroke>]) {
  for stroke in strokes { in_bed(pen, () => draw_plants(pen, grow(stroke.value))) }
}

// Wipes a canvas, and returns a pen that draws on it in the packet's coordinates.
fn wiped(canvas: HTMLCanvasElement, width: Int) -> Pen? {
  scale = F64(width) / packet_size.x
  canvas.width = width
  canvas.height = (packet_size.y * scale).round()
  pen = try canvas.get_context("2d")
  pen.scale(scale, scale)
  pen
}
