// Canvases that are the size of the packet, and are drawn on in its coordinates.
import browser
import ./ink { Pen }
import ./paper { packet_size }

// Sizes a canvas to be `width` pixels across, and wipes it.
pub fn wiped(canvas: HTMLCanvasElement, width: Int) -> Pen {
  scale = F64(width) / packet_size.x
  height = (packet_size.y * scale).round().to_int_clamped()
  if (canvas.width, canvas.height) != (width, height) {
    canvas.width = width
    canvas.height = height
  }

  pen = pen_of(canvas)
  pen.reset_transform()
  pen.clear_rect(0, 0, width, height)
  pen.scale(scale, scale)
  pen
}

pub fn pen_of(canvas: HTMLCanvasElement) -> Pen {
  canvas.get_context("2d") else panic("these canvases are only used for 2D")
}

// Lays one canvas over another of the same size, pixel for pixel.
pub fn overlay(pen: Pen, cel: HTMLCanvasElement) {
  pen.save()
  pen.reset_transform()
  pen.draw_image(cel, 0, 0)
  pen.restore()
}
