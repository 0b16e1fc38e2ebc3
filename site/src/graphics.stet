// When the GPU is reset, the browser wipes every canvas, on the page or off it. So whatever owns
// one is keyed by `resets`, and starts over.
import browser

pub var resets = 0

pub fn count_resets() {
  document.on_contextrestored(_ => @resets += 1, capture: true)
}
