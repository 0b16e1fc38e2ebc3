// Old texts in the browser's storage, which make way when the packet has no room.
import page { StorageArea }

pub type Leftover { area: StorageArea, key: Text, text: Text }

// It's emptied and not removed, so a browser that refuses every write still has it.
pub fn take_out(area: StorageArea, key: Str) -> Leftover? {
  text = try Storage.get(area, key)
  if Storage.set(area, key, "") { Leftover { area, key, text } } else { none }
}

pub fn Leftover.put_back(self) { @put_under(@key) }

// It's gone for good if its room has been taken.
pub fn Leftover.put_under(self, key: Str) {
  if not Storage.set(@area, key, @text) { _ = Storage.set(@area, key, none) }
}
