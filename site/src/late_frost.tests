// What the page shows when the tank runs out in the last turn.
import json
import math { tau }
import test_tabs { BrowserTab, css, wait }
import ./hands {
  advice_shown, color_in_bed, is_blue, move_to, open_packet, picture_shown, press_at, tally_shown,
}
import ./rules/point { Point }
import ./rules/samples { line_through, packet_of }
import ./rules/stroke { Spacing }

with test_tabs

// The last bather empties the tank at (690, 300), and the line then goes on through these places.
fn sow_and_go_on(tab: BrowserTab, places: [(F64, F64)]) {
  press_at(tab, 30.0, 300.0)
  move_to(tab, 690.0, 300.0)
  wait(5s)
  for (x, y) in places { move_to(tab, x, y) }
  tab.pointer_up()
}

const long_way_round = [(790.0, 300.0), (790.0, 560.0), (30.0, 560.0)]

test "a late frost is reported, stays in the tally, and is brought back by Undo or a reload" {
  set_time_limit(2m)
  tab = open_packet()
  sow_and_go_on(tab, long_way_round)
  expect tab.texts(css(".share b")) == ["4", "4", "4", "4", "4", "220"]
  (picture, advice) = (picture_shown(tab), advice_shown(tab))
  expect advice[0] == "Late frost. Bring Uncle in sooner."
  expect advice[6] == "Uncle should not be boiled."
  expect tally_shown(tab) == "1 sowing · 240 pints of hot water · 1 case of frost"

  press_at(tab, 30.0, 100.0)
  move_to(tab, 790.0, 100.0)
  tab.pointer_up()
  expect advice_shown(tab)[0] == "A fair crop. Nobody is satisfied."
  expect tally_shown(tab) == "2 sowings · 264 pints of hot water · 1 case of frost"
  tab.click("Undo")
  expect (picture_shown(tab), advice_shown(tab)) == (picture, advice)
  tab.reload()
  expect (picture_shown(tab), advice_shown(tab)) == (picture, advice)
}

test "a late frost names whoever was last in the queue" {
  tab = open_packet()
  for _ in 0..2 { tab.click("Send the first to the back") }
  sow_and_go_on(tab, long_way_round)
  expect advice_shown(tab)[0] == "Late frost. Bring the Teenager in sooner."
}

test "a late frost shows even if the line ends within the bloom" {
  tab = open_packet()
  sow_and_go_on(tab, [])
  expect advice_shown(tab)[0] == "No frost, but keep an eye on Uncle."
  expect not is_blue(color_in_bed(tab, 730.0, 300.0))
  tab.click("Undo")
  sow_and_go_on(tab, [(740.0, 300.0)])
  expect advice_shown(tab)[0] == "Late frost. Bring Uncle in sooner."
  expect is_blue(color_in_bed(tab, 730.0, 300.0))
}

test "a kept packet reports frost exactly when there's ice to see, whatever blooms crowd the line" {
  set_time_limit(3m)
  spacing = each(Spacing.all)
  tab = open_packet()
  tab.resize(1280, 800, pixel_ratio: 2.0)  // A twig is thin.
  turn = 6.0 * F64(spacing.steps_per_turn)

  // Either Uncle's bloom is huge, or Baby's is nearly as large and lies on top of it.
  for babys_pause in [0, 100] {
    for cold_steps in [0, 1, 6] {
      x = 30.0 + 3.0 * turn
      tip = Point(x + 6.0 * F64(cold_steps), 300.0)
      stops = [
        (30.0 + 2.0 * turn, 300.0, 0),
        (30.0, 300.0, 0),
        (x - 6.0, 300.0, babys_pause),
        (x, 300.0, 240),
        (tip.x, tip.y, 0),
      ]
      tab.store(:unsent, "packet", json.encode(packet_of([line_through(stops, spacing: spacing)])))
      round_tip =
        List.filled_by(72, i => tip + Point.polar(tau * F64(i) / 72.0, 21.0 * spacing.plant_scale))
      shows_ice = round_tip.any(at => is_blue(color_in_bed(tab, at.x, at.y)))
      expect shows_ice == (cold_steps > 0)
      expect tally_shown(tab)
        .ends_with(if shows_ice { "1 case of frost" } else { "0 cases of frost" })
    }
  }
}
