// The packet on the screen.
import browser
import ./art/ink { Pen }
import ./art/paper { draw_paper, packet_size }
import ./rules/advice { advice_for }
import ./rules/packet { Packet }

// How many of the screen's own pixels the packet spans, so that its lines are sharp.
var pixel_width = 0.0

fn watch_width(element: HTMLElement) {
  ResizeObserver(_ => {
    @pixel_width = (element.get_bounding_client_rect().width * window.device_pixel_ratio).round()
  }).observe(element)
}

// Wipes a canvas, and returns a pen that draws on it in the packet's coordinates.
fn fresh_pen(canvas: HTMLCanvasElement, width: F64) -> Pen? {
  scale = width / packet_size.x
  canvas.width = width
  canvas.height = (packet_size.y * scale).round()
  pen = try canvas.get_context("2d")
  pen.scale(scale, scale)
  pen
}

task paint_paper {
  restart on @pixel_width

  await next_draw()
  canvas = document.element("canvas#paper")
  draw_paper(fresh_pen(canvas, @pixel_width) else return, advice_for(Packet {}))
}

pub view PacketView() {
  <div class="packet" on.mount={watch_width(element)}>
    <canvas id="paper" aria-hidden="true"></canvas>
  </div>
}
