import test_tabs { wait }
import ./helpers/bitmap { Bitmap, pixels_differing, read_png }
import ./helpers/downloads { next_download, saved_picture }
import ./helpers/eyes { advice_shown, is_painted, tally_shown }
import ./helpers/hands { move_to, open_packet, press_at, sow_border }
import ./helpers/kept { put_in_packet }
import ./helpers/screen { Screenshots, open_at_print_size, packet_shown }
import ./rules/samples { border_with_pauses, line_through, tangle }

with test_tabs
with Screenshots = process("helpers/screenshots.py")

test "the packet is saved as a PNG of what's been drawn, which Undo restores byte for byte" {
  set_time_limit(2m)
  tab = open_packet()
  expect tab.is_disabled("Save as a picture")
  sow_border(tab, 300.0)
  first = saved_picture(tab)
  expect tab.downloads()[0].name == "hardy-household-varieties.png"
  expect first[1..4] == "PNG".bytes and first.be32(16) == 1800 and first.be32(20) == 2100

  // This has the same advice as the first, so only its plants can differ.
  tab.click("Dig it all up")
  sow_border(tab, 100.0)
  expect saved_picture(tab) != first
  tab.click("Undo")
  tab.click("Undo")
  expect saved_picture(tab) == first
}

// The headline, the six notes without their faces, and the tally, as `advice_shown` lists them.
fn lines_of_advice(picture: Bitmap) -> List<Bitmap> {
  notes = List.filled_by(6, i => picture.crop(180 + 820 * (i / 3), 1804 + 60 * (i % 3), 730, 60))
  [picture.crop(90, 1730, 1620, 70)] + notes + [picture.crop(90, 2004, 1620, 48)]
}

fn is_printed(line: Bitmap) -> Bool {
  middle = line.rows.size / 2
  List.filled_by(line.width, x => line.color(x, middle)).count(color => color.g < 100) > 50
}

test "the saved picture has every line of advice, and each changes exactly when its words do" {
  set_time_limit(3m)
  tab = open_packet()
  var seen = List<(List<Text>, List<Bitmap>)>()

  // No two lines change in the same pattern, so none can be printed in another's place.
  for pauses in [
    [0, 0, 0, 0, 0, 0],
    [40, 0, 0, 35, 35, 0],
    [0, 45, 0, 31, 0, 34],
    [0, 0, 0, 0, 0, 1],
    [0, 0, 31, 0, 31, 31],
  ] {
    put_in_packet(tab, [border_with_pauses(pauses)])
    (words, lines) = (advice_shown(tab), lines_of_advice(read_png(saved_picture(tab))))
    expect words.size == 8 and lines.all(is_printed)
    for (earlier_words, earlier_lines) in seen {
      for i in 0..8 {
        expect (pixels_differing(lines[i], earlier_lines[i]) == 0) == (words[i] == earlier_words[i])
      }
    }

    seen.push((words, lines))
  }
}

test "a picture that's saved while the page is still painting or rinsing has all of the packet" {
  set_time_limit(2m)
  tab = open_packet()
  put_in_packet(tab, tangle(16))
  press_at(tab, 400.0, 300.0)
  tab.pointer_up()
  expect tab.is_visible("Hot. The Teenager is in.")
  early = saved_picture(tab)
  wait(5s)
  expect tab.is_visible("Hot. The bathroom is free.")
  expect saved_picture(tab) == early
}

test "saving counts the strokes, and digging up meanwhile neither waits nor changes the file" {
  set_time_limit(5m)
  tab = open_packet()
  put_in_packet(tab, List.filled_by(60, i => line_through([
    (F64(13 * i), F64(i * 277 % 620), 100),
  ])))
  undisturbed = saved_picture(tab)
  tab.click("Save as a picture")
  expect tab.is_disabled("Printing… 0 of 60")
  wait(10ms)
  tab.press("ctrl+s")
  expect is_painted(tab, 13.0, 277.0)
  tab.click("Dig it all up")
  expect tab.is_disabled("Printing… 10 of 60") and not is_painted(tab, 13.0, 277.0)
  expect next_download(tab, 1) == undisturbed
  wait(10s)
  expect tab.downloads().size == 2 and tab.is_visible("Save as a picture")
}

type Meanwhile = sow | undo | redo | other_tab | resize | hide

test "nothing that's done while a picture is printing gets into it" {
  set_time_limit(3m)
  tab = open_packet()
  var files = Set<List<u8>>()
  for meanwhile in Meanwhile.all {
    put_in_packet(tab, tangle(4))
    tab.click("Undo")
    if files.is_empty() { files.add(saved_picture(tab)) }
    (count, before) = (tab.downloads().size, tally_shown(tab))
    tab.press("ctrl+s")
    wait(1ms)
    match meanwhile {
      :sow => sow_border(tab, 300.0)
      :undo => tab.click("Undo")
      :redo => tab.click("Redo")
      :other_tab => put_in_packet(tab, [border_with_pauses([240])])
      :resize => tab.resize(1280, 700)
      :hide => tab.hide()
    }

    expect tab.is_disabled("Printing… 1 of 3")
    expect (tally_shown(tab) == before) == (meanwhile is :resize | :hide)
    files.add(next_download(tab, count))
    expect (meanwhile, files.size) == (meanwhile, 1)
  }
}

test "asking again leaves a stroke that's under way alone, and so does the download" {
  tab = open_packet()
  sow_border(tab, 300.0)
  tab.click("Save as a picture")
  press_at(tab, 30.0, 100.0)
  tab.press("ctrl+s")
  _ = next_download(tab, 0)
  move_to(tab, 782.0, 100.0)
  tab.pointer_up()
  expect is_painted(tab, 700.0, 100.0) and tally_shown(tab).starts_with("2 sowings")
  expect tab.downloads().size == 1 and tab.is_enabled("Save as a picture")
}

// These leave out a little of the blank margin, where the page's labels cast a shadow.
fn title(picture: Bitmap) -> Bitmap { picture.crop(8, 0, 1784, 412) }

fn bed(picture: Bitmap) -> Bitmap { picture.crop(8, 412, 1784, 1240) }

fn advice(picture: Bitmap) -> Bitmap { picture.crop(8, 1652, 1784, 448) }

// The saved picture is painted afresh, so this compares it with the page.
test "the saved picture is what the page shows, before and after an Undo" {
  set_time_limit(3m)
  tab = open_at_print_size()
  put_in_packet(tab, tangle(7))
  for _ in 0..2 {
    wait(20s)  // The painting ends, and any toast goes from in front of the title.
    (shown, saved) = (packet_shown(tab), read_png(saved_picture(tab)))
    expect pixels_differing(title(shown), title(saved)) == 0
    expect pixels_differing(advice(shown), advice(saved)) == 0

    // On the page the plants have a canvas of their own, so their soft edges round differently.
    expect pixels_differing(bed(shown), bed(saved), leeway: 4) == 0
    tab.click("Undo")
  }
}
