// The packet is a stack of canvases, so that a stroke in progress needn't repaint what's under
// it.
import browser
import ./album
import ./art/cel { wiped }
import ./art/paper { draw_paper }
import ./plants_layer { PlantsLayer }
import ./shower
import ./specimen_layer { SpecimenLayer }
import ./spray_layer { SprayLayer }
import ./trellis
import ./wire_layer { WireLayer }

// How many of the screen's own pixels the packet spans, so that its lines are sharp.
var pixel_width = 0

pub view Layers() {
  <div class="layers" on.mount={watch_width(element)}>
    if @pixel_width > 0 {
      <PaperLayer width={@pixel_width}/>
      if trellis.wire is some(wire) { <WireLayer width={@pixel_width} wire={wire}/> }
      if album.packet.strokes.is_empty() and not shower.is_on and not trellis.is_chosen {
        <SpecimenLayer width={@pixel_width}/>
      }
      <PlantsLayer width={@pixel_width}/>
      <SprayLayer width={@pixel_width}/>
    }
  </div>
}

// Zooming changes the size of a pixel without always resizing the element.
fn watch_width(element: HTMLElement) {
  ResizeObserver(_ => measure(element)).observe(element)
  window.on_resize(_ => measure(element))
}

fn measure(element: HTMLElement) {
  width = element.get_bounding_client_rect().width * window.device_pixel_ratio
  @pixel_width = width.round().to_int_clamped()
}

view PaperLayer(width: Int) {
  task paint {
    restart on width, album.advice

    await next_draw()
    draw_paper(wiped(document.element("canvas#paper"), width), album.advice)
  }

  <canvas id="paper" aria-hidden="true"></canvas>
}
