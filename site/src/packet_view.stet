// The packet on the screen, and the bed in it that takes the pointer.
import ./art/paper { bed_corner, bed_size, packet_size }
import ./layers { Layers }
import ./rules/point { Point }
import ./shower

pub view PacketView() {
  <div class="packet">
    <Layers/>
    <Bed/>
  </div>
}

view Bed() {
  <div
    id="bed"
    style.left="{100.0 * bed_corner.x / packet_size.x}%"
    style.top="{100.0 * bed_corner.y / packet_size.y}%"
    style.width="{100.0 * bed_size.x / packet_size.x}%"
    style.height="{100.0 * bed_size.y / packet_size.y}%"
    on.pointerdown={if event.button == 0 { shower.turn_on(:pointer(event.id), in_bed(event)) }}
    on.pointermove={shower.move(:pointer(event.id), in_bed(event))}
    on.pointerup={shower.turn_off(:pointer(event.id))}
    on.pointercancel={shower.turn_off(:pointer(event.id))}
    on.pointerleave={shower.hang_up()}
    on.contextmenu={event.prevent_default()}
  ></div>
}

fn in_bed(event: PointerEvent) -> Point { Point(event.x, event.y) * (bed_size.x / event.width) }
