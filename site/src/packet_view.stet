// The packet on the screen, and the bed in it that takes the pointer.
import browser
import ./album
import ./art/paper { bed_corner, bed_size, packet_size }
import ./graphics
import ./layers { Layers }
import ./rules/point { Point }
import ./shower
import ./steering
import ./trellis

pub view PacketView() {
  <div class="packet">
    <Layers key={graphics.resets}/>
    <Bed/>
  </div>
  <Directions/>
}

// The advice again as plain text, for a screen reader, or a phone on which the print is too small.
view Directions() {
  <section class="label directions" aria-label="Directions for culture">
    <h2>"Directions for Culture"</h2>
    <p class="headline" role="status">{album.advice.headline}</p>
    <ul>
      for note in album.advice.notes { <li>{note.text}</li> }
    </ul>
    <p class="hint">{album.advice.tally}</p>
  </section>
}

view Bed() {
  <div
    id="bed"
    tabindex="0"
    role="application"
    aria-label="The picture on the packet"
    aria-describedby="keys"
    style.left="{100.0 * bed_corner.x / packet_size.x}%"
    style.top="{100.0 * bed_corner.y / packet_size.y}%"
    style.width="{100.0 * bed_size.x / packet_size.x}%"
    style.height="{100.0 * bed_size.y / packet_size.y}%"
    on.pointerdown={
      if event.button == 0 { shower.turn_on(:pointer(event.id), point_in_bed(event)) }
    }
    on.pointermove={shower.move(:pointer(event.id), point_in_bed(event))}
    on.pointerup={shower.turn_off(:pointer(event.id))}
    on.pointercancel={shower.interrupt(:pointer(event.id))}
    on.pointerleave={shower.hang_up()}
    on.touchstart.prevent={take_focus()}
    on.contextmenu={event.prevent_default()}
    on.keydown={steering.press(event)}
    on.keyup={steering.release(event)}
    on.blur={steering.let_go()}
  >
    <p id="keys">
      if trellis.is_chosen {
        "Space turns it on and off. Any arrow goes forward, Shift hurries, and Enter finishes."
      } else {
        "Arrow keys move the shower, and Shift hurries. Space turns it on and off."
      }
    </p>
  </div>
}

// A browser sends a tap's click to whatever is under the finger by the time it lifts, which may be
// Finish. So a touch on the bed is kept from becoming a tap, and this does the part that's wanted.
fn take_focus() {
  document.element("div#bed").focus(focus_visible: false, prevent_scroll: true)
}

fn point_in_bed(event: PointerEvent) -> Point {
  Point(event.x, event.y) * (bed_size.x / event.width)
}
