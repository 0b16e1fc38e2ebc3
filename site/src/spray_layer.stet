// The top canvas, which has the shower and the stroke in progress.
import browser
import ./art/cel { wiped }
import ./art/ink { Pen }
import ./art/paper { bed_corner, bed_size, draw_in_bed }
import ./art/plants { draw_plant, draw_under_way }
import ./art/plumbing { Fixture, draw_aim, draw_fixture, draw_water }
import ./rules/family { Relative }
import ./rules/plant { Plant }
import ./rules/point { Point }
import ./rules/scene { Scene }
import ./rules/tank { full_tank }
import ./settings
import ./shower
import ./stage
import ./trellis

// Only the plant that's under the water changes from frame to frame. So each is kept on a canvas of
// its own, since drawing all six would take too long.
data Cel { canvas: HTMLCanvasElement, plant: Plant }

pub view SprayLayer(width: Int) {
  var cels = Map<Relative, Cel>()

  task paint_running {
    run while stage.scene is not none
    restart on width, shower.is_waiting, settings.queue

    var fixture: Fixture? = none
    loop {
      seconds = await Window.next_frame() / 1000.0
      scene = stage.scene else return
      moved = follow(fixture, scene, seconds)
      draw_scene(wiped(document.element("canvas#spray"), width), scene, moved)
      fixture = moved

      // A stroke may wait for hours, and meanwhile only a new queue changes the scene.
      if shower.is_waiting { return }
    }
  }

  task paint_idle {
    run while stage.scene is none
    restart on width, landing(), settings.queue

    await next_draw()
    pen = wiped(document.element("canvas#spray"), width)
    target = landing() else return
    fixture = Fixture { target, waiting: settings.queue, hot: full_tank, swing: roomy_side(target) }
    ink.placed(pen, at: bed_corner, () => {
      draw_aim(pen, target)
      draw_fixture(pen, fixture)
    })
  }

  fn draw_scene(pen: Pen, scene: Scene, fixture: Fixture) {
    draw_under_way(pen, scene, Map.of(scene.plants, plant => (plant.relative, cel_of(plant))))
    ink.placed(pen, at: bed_corner, () => {
      if not shower.is_waiting { draw_water(pen, fixture) }
      draw_fixture(pen, fixture)
    })
  }

  fn cel_of(plant: Plant) -> HTMLCanvasElement {
    canvas = @cels.get(plant.relative)?.canvas else document.create_element("canvas")
    is_drawn = @cels.get(plant.relative) is some(cel) and cel.plant == plant
    if not is_drawn or canvas.width != width {
      cel_pen = wiped(canvas, width)
      draw_in_bed(cel_pen, () => draw_plant(cel_pen, plant))
      @cels[plant.relative] = Cel { canvas, plant }
    }

    canvas
  }

  <canvas id="spray" aria-hidden="true"></canvas>
}

// Where the water would land if the shower were turned on, so long as it's over the bed.
fn landing() -> Point? {
  aim = try shower.aim
  if trellis.is_chosen { trellis.wire?.start_of(0) } else { aim }
}

// The queue trails to the left, except where that would take it off the packet.
fn roomy_side(target: Point) -> F64 {
  if target.x < bed_size.x / 5.0 { 1.0 } else { -1.0 }
}

// Eases the pipe round and the queue forward from where they were in the last frame.
fn follow(previous: Fixture?, scene: Scene, seconds: F64) -> Fixture {
  goal = Fixture {
    target: scene.target,
    waiting: scene.waiting,
    hot: scene.hot_left(),
    swing: roomy_side(scene.target),
    seconds,
  }

  last = previous else return goal
  lag = (-12.0 * (seconds - last.seconds)).exp()
  called = max(last.waiting.size - goal.waiting.size, 0)
  Fixture {
    ..goal,
    swing: goal.swing + (last.swing - goal.swing) * lag,
    shuffle: (last.shuffle + F64(called)) * lag,
  }
}
