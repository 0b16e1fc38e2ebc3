// Canvases that are the size of the packet, and are drawn on in its coordinates.
import browser
import ./ink { Pen }
import ./paper { packet_size }

// Sizes a canvas to be `width` pixels across, and wipes it.
pub fn wiped(canvas: HTMLCanvasElement, width: Int) -> Pen {
  scale = F64(width) / packet_size.x
  height = (packet_size.y * scale).round().to_int_clamped()
  if (canvas.width, canvas.height) != (width, height) {
    canvas.width = width
    canvas.height = height
  }

  pen = pen_of(canvas)
  pen.reset_transform()
  pen.clear_rect(0, 0, width, height)
  pen.scale(scale, scale)
  pen
}

pub fn pen_of(canvas: HTMLCanvasElement) -> Pen {
  canvas.get_context("2d") else panic("these canvases are only used for 2D")
}

// Whether a reset of the GPU has taken what this pen painted. It takes the scale that `wiped` set
// too, so this can't tell for a canvas that has one pixel to each of the packet's units.
pub fn has_been_reset(pen: Pen) -> Bool {
  // Not every browser can be asked.
  is_lost = pen.is_context_lost() catch _ { false }
  is_lost or pen.get_transform().is_identity
}

// Lays one canvas over another of the same size, pixel for pixel.
pub fn overlay(pen: Pen, cel: HTMLCanvasElement) {
  pen.save()
  pen.reset_transform()
  pen.draw_image(cel, 0, 0)
  pen.restore()
}
