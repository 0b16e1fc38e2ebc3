import test_tabs { TestColor, css, open_tab }

test "the packet is printed on cream paper" with test_tabs {
  tab = open_tab("/")
  expect tab.color_at(css("#paper"), 3.0, 3.0) == TestColor { r: 243, g: 230, b: 196, a: 255 }
}
