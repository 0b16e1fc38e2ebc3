import test_tabs { BrowserTab, TestColor, css, open_tab }

with test_tabs

fn queue_shown(tab: BrowserTab) -> Text { tab.texts(css(".bather strong")).join(", ") }

test "the packet is printed on cream paper" {
  tab = open_tab("/")
  expect tab.color_at(css("#paper"), 3.0, 3.0) == TestColor { r: 243, g: 230, b: 196, a: 255 }
}

test "the queue is reordered by its button, or by dragging" {
  tab = open_tab("/")
  tab.click("Send the first to the back")
  expect queue_shown(tab) == "The Teenager, Mother, Father, Baby, Uncle, Grandmother"
  tab.drag(css("strong", text: "Uncle"), css("strong", text: "The Teenager"))
  expect queue_shown(tab) == "Uncle, The Teenager, Mother, Father, Baby, Grandmother"
}
