// Ways for the page tests to get the saved picture, as a PNG.
import test_tabs { BrowserTab, wait }

pub fn saved_picture(tab: BrowserTab) -> List<u8> {
  count = tab.downloads().size
  tab.click("Save as a picture")
  next_download(tab, count)
}

pub fn next_download(tab: BrowserTab, count: Int) -> List<u8> {
  // The browser encodes the picture in real time, which one long wait would skip past.
  while tab.downloads().size == count { wait(10ms) }
  tab.downloads()[count].body
}
