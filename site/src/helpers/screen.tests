// Every pixel of the packet, as it is on the screen. Tests that use this need `--scripts`.
import test_tabs { BrowserTab, css, wait }
import ./bitmap { Bitmap, read_png }
import ./hands { open_packet, take_shower_away }

pub port Screenshots {
  free_name() -> Text
  collect() -> List<u8>
}

// The packet is then as large as its saved picture, with two pixels to each of its own units.
pub fn open_at_print_size() -> BrowserTab {
  tab = open_packet()
  tab.resize(1600, 1074, pixel_ratio: 2.0)
  tab
}

// A pixel is then one of the packet's own units.
pub fn open_at_full_size() -> BrowserTab {
  tab = open_packet()
  tab.resize(1600, 1074)
  tab
}

pub fn packet_shown(tab: BrowserTab) -> Bitmap {
  tab.screenshot(Screenshots.free_name())
  whole = read_png(Screenshots.collect())
  ratio = F64(whole.width) / tab.bounding_box(css("html")).width
  box = tab.bounding_box(css(".packet"))
  [x, y, width, height] = [box.x, box.y, box.width, box.height].map(
    it => (it * ratio).round().to_int_clamped()
  ) else panic("there are four")
  whole.crop(x, y, width, height)
}

// The packet with the wire taken down, and the shower out of the way.
pub fn shown_with_no_wire(tab: BrowserTab) -> Bitmap {
  tab.click("None")
  take_shower_away(tab)
  wait(2s)
  packet_shown(tab)
}
