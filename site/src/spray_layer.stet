// The top canvas, which has the stroke in progress.
import browser
import ./art/cel { overlay, wiped }
import ./art/ink { Pen }
import ./art/paper { in_bed }
import ./art/plants { draw_plant, stack_plants }
import ./rules/family { Relative }
import ./rules/growth { Plant, grow }
import ./shower

pub view SprayLayer(width: Int) {
  task animate {
    restart on width, shower.running is none

    await next_draw()
    canvas = document.element("canvas#spray")
    loop {
      pen = wiped(canvas, width)
      stroke = shower.running else return
      in_bed(pen, () => stack_plants(pen, grow(stroke), plant => draw_from_cel(pen, plant)))
      _ = await Window.next_frame()
    }
  }

  <canvas id="spray" aria-hidden="true"></canvas>
}

// Only the plant that's under the water changes from frame to frame. So each is kept on a canvas of
// its own, since drawing all six would take too long.
data Cel { canvas: HTMLCanvasElement, plant: Plant }

var cels = Map<Relative, Cel>()

fn draw_from_cel(pen: Pen, plant: Plant) {
  kept = @cels.get(plant.relative)
  canvas = kept?.canvas else document.create_element("canvas")
  if kept?.plant != plant or canvas.width != pen.canvas.width {
    cel_pen = wiped(canvas, pen.canvas.width)
    in_bed(cel_pen, () => draw_plant(cel_pen, plant))
    @cels[plant.relative] = Cel { canvas, plant }
  }

  overlay(pen, canvas)
}
