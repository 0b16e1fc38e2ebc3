// The trellis's wire. It has a canvas of its own behind the plants, and is no part of the picture.
import browser
import ./art/cel { wiped }
import ./art/ink { Pen }
import ./art/brush { path_through }
import ./art/paper { draw_in_bed }
import ./rules/family { family_size }
import ./rules/point { Point }
import ./rules/wire { Wire }

const gray = "#988d72"

pub view WireLayer(width: Int, wire: Wire) {
  task paint {
    restart on width, wire

    await next_draw()
    pen = wiped(document.element("canvas#wire"), width)
    draw_in_bed(pen, () => draw_wire(pen, wire))
  }

  <canvas id="wire" aria-hidden="true"></canvas>
}

fn draw_wire(pen: Pen, wire: Wire) {
  ink.set_outline(pen, gray, 2.0)
  for bend in wire.bends { ink.etch(pen, path_through(bend)) }

  // The first tag goes on top, where a small wire crowds them.
  for place in reverse 0..family_size {
    at = wire.start_of(place)
    ink.shape(pen, ink.circle(at.x, at.y, 10.0), ink.paper)
    ink.print(pen, "{place + 1}", at + Point(0.0, 5.0), "bold 15px", gray, 20.0)
  }
}
