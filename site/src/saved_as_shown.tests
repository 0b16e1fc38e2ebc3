// The saved picture is painted afresh, so this compares it with the page.
import test_tabs { wait }
import ./helpers/bitmap { Bitmap, pixels_differing, read_png }
import ./helpers/downloads { saved_picture }
import ./helpers/kept { put_in_packet }
import ./helpers/screen { Screenshots, open_at_print_size, packet_shown }
import ./rules/samples { tangle }

with test_tabs
with Screenshots = process("helpers/screenshots.py")

// These leave out a little of the blank margin, where the page's labels cast a shadow.
fn title(picture: Bitmap) -> Bitmap { picture.crop(8, 0, 1784, 412) }

fn bed(picture: Bitmap) -> Bitmap { picture.crop(8, 412, 1784, 1240) }

fn advice(picture: Bitmap) -> Bitmap { picture.crop(8, 1652, 1784, 448) }

test "the saved picture is what the page shows, before and after an Undo" {
  set_time_limit(3m)
  tab = open_at_print_size()
  put_in_packet(tab, tangle(7))
  for _ in 0..2 {
    wait(20s)  // The painting ends, and any toast goes from in front of the title.
    (shown, saved) = (packet_shown(tab), read_png(saved_picture(tab)))
    expect pixels_differing(title(shown), title(saved)) == 0
    expect pixels_differing(advice(shown), advice(saved)) == 0

    // On the page the plants have a canvas of their own, so their soft edges round differently.
    expect pixels_differing(bed(shown), bed(saved), leeway: 4) == 0
    tab.click("Undo")
  }
}
