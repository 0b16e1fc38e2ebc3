// Ways for the page tests to read and replace the packet that the browser keeps.
import json
import test_tabs { BrowserTab }
import ../rules/packet { Packet }
import ../rules/samples { packet_of }
import ../rules/stroke { Stroke }

pub fn packet_kept(tab: BrowserTab) -> Packet {
  json.decode<Packet>(tab.stored(:unsent, "packet") else return Packet {})
}

// The page takes up these strokes as if another tab had drawn them.
pub fn put_in_packet(tab: BrowserTab, strokes: [Stroke], is_heard: Bool = true) {
  tab.store(:unsent, "packet", json.encode(packet_of(strokes)), is_heard: is_heard)
}
