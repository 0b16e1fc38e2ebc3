// Ways for the page tests to read what's shown. Places are in the bed's own coordinates.
import test_tabs { BrowserTab, TestColor, css }

pub const nothing_sown = "Contents: six relatives. Towels included."
pub const unreadable_notice = "Your last packet could not be read. This is a fresh one."

// How many of the window's pixels there are to one of the bed's units.
pub fn zoom(tab: BrowserTab) -> F64 { tab.bounding_box(css("#bed")).width / 820.0 }

pub fn color_in_bed(tab: BrowserTab, x: F64, y: F64, layer: Str = "#plants") -> TestColor {
  scale = zoom(tab)
  tab.color_at(css(layer), (40.0 + x) * scale, (206.0 + y) * scale)
}

pub fn is_painted(tab: BrowserTab, x: F64, y: F64, layer: Str = "#plants") -> Bool {
  color_in_bed(tab, x, y, layer: layer).a > 0
}

pub fn is_blue(color: TestColor) -> Bool { color.b > color.g + 15 and color.g > color.r }

pub fn is_green(color: TestColor) -> Bool { color.g > color.r and color.g > color.b }

// Samples of the finished plants, across the middle of the bed.
pub fn picture_shown(tab: BrowserTab) -> List<TestColor> {
  List.filled_by(12, i => color_in_bed(tab, 50.0 + 61.0 * F64(i), 280.0 + 20.0 * F64(i % 4)))
}

pub fn queue_shown(tab: BrowserTab) -> Text { tab.texts(css(".bather strong")).join(", ") }

pub fn bather_shown(tab: BrowserTab) -> Text { tab.texts(css(".bathing strong")).join(", ") }

// The numbers of pints in the queue, from the top.
pub fn shares_shown(tab: BrowserTab) -> Text { tab.texts(css(".share b")).join(" ") }

pub fn shares_in_words(tab: BrowserTab) -> List<Text> { tab.texts(css(".share")) }

pub fn tank_shown(tab: BrowserTab) -> List<Text> { tab.texts(css(".reading p > *")) }

// The headline, the six notes and the tally.
pub fn advice_shown(tab: BrowserTab) -> List<Text> { tab.texts(css(".directions :is(p, li)")) }

pub fn tally_shown(tab: BrowserTab) -> Text { tab.texts(css(".directions .hint")).join("") }
