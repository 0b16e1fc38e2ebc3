import test_tabs { TestColor, css, open_tab }
import ./helpers/eyes { is_painted }
import ./helpers/hands { open_packet, sow_border }

with test_tabs

test "the packet is printed on cream paper" {
  tab = open_tab("/")
  expect tab.color_at(css("#paper"), 3.0, 3.0) == TestColor { r: 243, g: 230, b: 196, a: 255 }
}

test "the page fits any window, and the picture survives a change of size" {
  tab = open_packet()
  sow_border(tab, 300.0)
  for (width, height) in [(340, 700), (800, 1100), (1040, 700), (1920, 1080)] {
    tab.resize(width, height)
    expect not tab.overflows_horizontally(css("html"))
    expect is_painted(tab, 700.0, 300.0) and not is_painted(tab, 700.0, 400.0)
  }
}

test "nothing that someone does at random breaks the page" {
  set_time_limit(3m)
  tab = open_packet()
  sow_border(tab, 300.0)
  tab.run_random_steps(40)
  expect tab.count(css(".bather")) == 6
}
