// Saves the whole packet, advice and all, as a picture.
import browser
import widgets/toasts
import ./art/cel { has_been_reset, wiped }
import ./art/paper { draw_paper }
import ./art/plants { draw_stroke }
import ./rules/advice { advice_for }
import ./rules/packet { Packet }

const file_name = "hardy-household-varieties.png"

// This prints six inches wide at 300 dots to the inch.
const pixel_width = 1800

pub data Progress { done: Size = 0, total: Size = 0 }

var painted = Progress {}
pub live progress: Progress? = if save.running { @painted } else { none }

// `packet` is the action's own copy, so nothing that's done meanwhile gets into the picture.
pub action save(packet: Packet) {
  skip if running

  if await print(packet) is some(picture) {
    Files.download(File([picture], file_name, type: "image/png"))
    toasts.show("Packet saved. Store in a cool, dry place.", kind: :success)
  } else {
    toasts.show("This browser couldn't make the picture.", kind: :error)
  }
}

fn print(packet: Packet) -> Blob? {
  @painted = Progress { total: packet.strokes.size }
  canvas = document.create_element("canvas")
  _ = canvas.get_context("2d", will_read_frequently: false)  // Reads mustn't move it off the GPU.
  pen = wiped(canvas, pixel_width)
  draw_paper(pen, advice_for(packet))
  for stroke in packet.strokes {
    await let_page_answer()
    draw_stroke(pen, stroke.value)

    // Reading a pixel waits for the GPU, which could otherwise leave all its work for the end.
    _ = pen.get_image_data(0, 0, 1, 1)
    @painted.done += 1
  }

  picture = await canvas.blob("image/png")
  if has_been_reset(pen) { await print(packet) } else { picture }
}

// A hidden tab gets no frames, and its timers take a second. So it waits for a read, which isn't
// slowed.
fn let_page_answer() {
  if Window.is_visible() { await sleep(1ms) } else { _ = await Blob(["."]).text() }
}
