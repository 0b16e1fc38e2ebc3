import test_tabs { BrowserTab, wait }
import ./hands { open_packet, sow_border }

with test_tabs

fn saved_picture(tab: BrowserTab) -> List<u8> {
  count = tab.downloads().size
  tab.click("Save as a picture")

  // The browser encodes the picture in real time, which one long wait would skip past.
  while tab.downloads().size == count { wait(10ms) }
  tab.downloads()[count].body
}

test "the packet is saved as a PNG of what's been drawn, which Undo restores byte for byte" {
  set_time_limit(2m)
  tab = open_packet()
  expect tab.is_disabled("Save as a picture")
  sow_border(tab, 300.0)
  first = saved_picture(tab)
  expect tab.downloads()[0].name == "hardy-household-varieties.png"
  expect first[1..4] == "PNG".bytes and first.be32(16) == 1800 and first.be32(20) == 2100

  // This has the same advice as the first, so only its plants can differ.
  tab.click("Dig it all up")
  sow_border(tab, 100.0)
  expect saved_picture(tab) != first
  tab.click("Undo")
  tab.click("Undo")
  expect saved_picture(tab) == first
}
