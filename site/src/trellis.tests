// Putting up a trellis, and what becomes of it afterwards.
import test_tabs { BrowserTab, css, wait }
import ./helpers/bitmap { pixels_differing }
import ./helpers/downloads { saved_picture }
import ./helpers/eyes { is_painted, tally_shown }
import ./helpers/hands { go_forward, open_packet, press_at, sow_border, sow_posy }
import ./helpers/screen { Screenshots, open_at_print_size, packet_shown, shown_with_no_wire }

with test_tabs
with Screenshots = process("helpers/screenshots.py")

fn shape_shown(tab: BrowserTab) -> List<Text> {
  tab.texts(css("[aria-label=Trellis] [aria-pressed=true]"))
}

fn has_wire_at(tab: BrowserTab, x: F64, y: F64) -> Bool { is_painted(tab, x, y, layer: "#wire") }

test "the sliders size and place the wire, which is marked where each turn begins" {
  tab = open_packet()
  expect shape_shown(tab) == ["None"] and tab.count(css("#wire")) == 0
  tab.click("Frame")
  tab.type("Size", "100")
  expect has_wire_at(tab, 100.0, 36.0) and has_wire_at(tab, 784.0, 300.0)
  expect not has_wire_at(tab, 100.0, 43.0) and not has_wire_at(tab, 400.0, 300.0)
  for (x, y) in [
    (43.0, 43.0), (468.0, 43.0), (777.0, 152.0), (777.0, 577.0), (352.0, 577.0), (43.0, 468.0),
  ] {
    expect has_wire_at(tab, x, y)
  }

  tab.click("Ring")
  for (slider, percent) in [("Size", "0"), ("Across", "100"), ("Down", "0")] {
    tab.type(slider, percent)
  }

  expect has_wire_at(tab, 784.0, 96.0) and not has_wire_at(tab, 784.0, 300.0)
}

test "the wire is behind the plants, outlasts every command but not a visit, and isn't saved" {
  set_time_limit(2m)
  tab = open_packet()
  sow_border(tab, 300.0)
  without_wire = saved_picture(tab)
  tab.click("Frame")
  tab.type("Size", "100")
  expect tab.count(css("#wire ~ #plants")) == 1 and saved_picture(tab) == without_wire
  for button in ["Undo", "Redo", "Dig it all up", "Undo"] {
    tab.click(button)
    expect shape_shown(tab) == ["Frame"] and has_wire_at(tab, 100.0, 36.0)
  }

  tab.reload()
  expect shape_shown(tab) == ["None"] and tab.count(css("#wire")) == 0
}

fn sliders_shown(tab: BrowserTab) -> List<Text> {
  ["Size", "Across", "Down"].map(slider => tab.value(slider))
}

test "the shapes share the sliders, which outlast None as the word does, but not a visit" {
  tab = open_packet()
  tab.click("Word")
  for (field, text) in [("Your word", "hi"), ("Size", "10"), ("Across", "100"), ("Down", "0")] {
    tab.type(field, text)
  }

  for shape in ["Ring", "Frame"] {
    tab.click(shape)
    expect sliders_shown(tab) == ["10", "100", "0"]
  }

  for shape in ["None", "Word"] { tab.click(shape) }
  expect sliders_shown(tab) == ["10", "100", "0"] and tab.value("Your word") == "hi"
  tab.reload()
  tab.click("Word")
  expect sliders_shown(tab) == ["75", "50", "50"] and tab.value("Your word") == ""
  expect tab.is_visible("Type a word.")
}

fn water_ring(tab: BrowserTab, presses: Int) {
  tab.click("Ring")
  for _ in 0..presses {
    press_at(tab, 400.0, 300.0)
    go_forward(tab, 300.0)
    wait(500ms)
    tab.pointer_up()
  }
}

test "a trellis is one sowing and one Undo, and changing the wire afterwards doesn't alter it" {
  set_time_limit(3m)
  tab = open_at_print_size()
  sow_posy(tab)
  posy = shown_with_no_wire(tab)
  water_ring(tab, 2)
  tab.click("Undo")
  expect tally_shown(tab) == "1 sowing · 24 pints of hot water · 0 cases of frost"
  expect pixels_differing(shown_with_no_wire(tab), posy) == 0

  water_ring(tab, 3)
  tab.click("Finish")
  expect tally_shown(tab) == "2 sowings · 123 pints of hot water · 0 cases of frost"
  both = shown_with_no_wire(tab)
  tab.click("Undo")
  expect pixels_differing(shown_with_no_wire(tab), posy) == 0
  tab.click("Redo")
  tab.click("Frame")
  tab.type("Size", "10")
  tab.reload()
  wait(2s)
  expect pixels_differing(packet_shown(tab), both) == 0
}
