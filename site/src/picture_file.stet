// Saves the whole packet, advice and all, as a picture.
import browser
import widgets/toasts
import ./art/cel { wiped }
import ./art/paper { draw_paper }
import ./art/plants { draw_stroke }
import ./rules/advice { advice_for }
import ./rules/packet { Packet }

const file_name = "hardy-household-varieties.png"

// This prints six inches wide at 300 dots to the inch.
const pixel_width = 1800

pub action save(packet: Packet) {
  skip if running

  canvas = document.create_element("canvas")
  pen = wiped(canvas, pixel_width)
  draw_paper(pen, advice_for(packet))
  for stroke in packet.strokes { draw_stroke(pen, stroke.value) }
  if await canvas.blob("image/png") is some(picture) {
    Files.download(File([picture], file_name, type: "image/png"))
    toasts.show("Packet saved. Store in a cool, dry place.", kind: :success)
  } else {
    toasts.show("This browser couldn't make the picture.", kind: :error)
  }
}
