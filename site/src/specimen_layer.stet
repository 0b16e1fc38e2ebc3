// What an empty packet shows: a wreath, and an invitation to draw. Neither is part of the picture.
import browser
import ./art/cel { wiped }
import ./art/plants { draw_stroke }
import ./demonstration
import ./rules/specimen { specimen_after, specimen_pints }
import ./stage

pub view SpecimenLayer(width: Int) {
  task paint {
    restart on width

    await next_draw()
    draw_stroke(wiped(document.element("canvas#specimen"), width), specimen_after(specimen_pints))
  }

  <canvas
    id="specimen"
    aria-hidden="true"
    class.faint={demonstration.has_given_way or stage.scene is not none}
  ></canvas>
  <p class="invitation"><strong>"Press and draw"</strong> <span>"Hold still for a bloom."</span></p>
}
