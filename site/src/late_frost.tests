// What the page shows when the tank runs out in the last turn.
import math { tau }
import test_tabs { BrowserTab, wait }
import ./helpers/eyes { advice_shown, color_in_bed, is_blue, picture_shown, shares_shown, tally_shown }
import ./helpers/hands { go_forward, move_to, open_packet, open_with_word, press_at }
import ./helpers/kept { put_in_packet }
import ./rules/figures { Placing, put_up }
import ./rules/point { Point }
import ./rules/samples { line_through }
import ./rules/stroke { Spacing }
import ./rules/word { spelled }

with test_tabs

// The last bather empties the tank at (690, 300), and the line then goes on through these places.
fn sow_and_go_on(tab: BrowserTab, places: [(F64, F64)]) {
  press_at(tab, 30.0, 300.0)
  move_to(tab, 690.0, 300.0)
  wait(5s)
  for (x, y) in places { move_to(tab, x, y) }
  tab.pointer_up()
}

const long_way_round = [(790.0, 300.0), (790.0, 560.0), (30.0, 560.0)]

test "a late frost is reported, stays in the tally, and is brought back by Undo or a reload" {
  set_time_limit(2m)
  tab = open_packet()
  sow_and_go_on(tab, long_way_round)
  expect shares_shown(tab) == "4 4 4 4 4 220"
  (picture, advice) = (picture_shown(tab), advice_shown(tab))
  expect advice[0] == "Late frost. Bring Uncle in sooner."
  expect advice[6] == "Uncle should not be boiled."
  expect tally_shown(tab) == "1 sowing · 240 pints of hot water · 1 case of frost"

  press_at(tab, 30.0, 100.0)
  move_to(tab, 790.0, 100.0)
  tab.pointer_up()
  expect advice_shown(tab)[0] == "A fair crop. Nobody is satisfied."
  expect tally_shown(tab) == "2 sowings · 264 pints of hot water · 1 case of frost"
  tab.click("Undo")
  expect (picture_shown(tab), advice_shown(tab)) == (picture, advice)
  tab.reload()
  expect (picture_shown(tab), advice_shown(tab)) == (picture, advice)
}

test "a late frost names whoever was last in the queue" {
  tab = open_packet()
  for _ in 0..2 { tab.click("Send the first to the back") }
  sow_and_go_on(tab, long_way_round)
  expect advice_shown(tab)[0] == "Late frost. Bring the Teenager in sooner."
}

test "a late frost shows even if the line ends within the bloom" {
  tab = open_packet()
  sow_and_go_on(tab, [])
  expect advice_shown(tab)[0] == "No frost, but keep an eye on Uncle."
  expect not is_blue(color_in_bed(tab, 730.0, 300.0))
  tab.click("Undo")
  sow_and_go_on(tab, [(740.0, 300.0)])
  expect advice_shown(tab)[0] == "Late frost. Bring Uncle in sooner."
  expect is_blue(color_in_bed(tab, 730.0, 300.0))
}

test "a kept packet reports frost exactly when there's ice to see, whatever blooms crowd the line" {
  set_time_limit(3m)
  spacing = each(Spacing.all)
  tab = open_packet()
  tab.resize(1280, 800, pixel_ratio: 2.0)  // A twig is thin.
  turn = 6.0 * F64(spacing.steps_per_turn)

  // Either Uncle's bloom is huge, or Baby's is nearly as large and lies on top of it.
  for babys_pause in [0, 100] {
    for cold_steps in [0, 1, 6] {
      x = 30.0 + 3.0 * turn
      tip = Point(x + 6.0 * F64(cold_steps), 300.0)
      stops = [
        (30.0 + 2.0 * turn, 300.0, 0),
        (30.0, 300.0, 0),
        (x - 6.0, 300.0, babys_pause),
        (x, 300.0, 240),
        (tip.x, tip.y, 0),
      ]
      put_in_packet(tab, [line_through(stops, spacing: spacing)])
      round_tip =
        List.filled_by(72, i => tip + Point.polar(tau * F64(i) / 72.0, 21.0 * spacing.plant_scale))
      shows_ice = round_tip.any(at => is_blue(color_in_bed(tab, at.x, at.y)))
      expect shows_ice == (cold_steps > 0)
      expect tally_shown(tab)
        .ends_with(if shows_ice { "1 case of frost" } else { "0 cases of frost" })
    }
  }
}

// How many of 169 spots round this place are blue.
fn blue_spots_near(tab: BrowserTab, at: Point) -> Int {
  List
    .filled_by(169, i => at + Point(F64(i % 13 - 6), F64(i / 13 - 6)) * 9.0)
    .count(spot => is_blue(color_in_bed(tab, spot.x, spot.y)))
}

test "emptying the tank just short of a word's end shows frost beside the last face" {
  set_time_limit(3m)
  (word, size, steps_short) = each(
    ("BIRTHDAY", 75, 0),
    ("BIRTHDAY", 75, 1),
    ("BIRTHDAY", 75, 2),
    ("HELLO", 25, 1),
    ("HELLO", 25, 2),
    ("HELLO", 25, 3),
  )
  wire = put_up(spelled(word), Placing { size })

  // Wreath's faces are the largest, and a word's twigs are trimmed.
  tab = open_with_word(word, spacing: "Wreath", size: size)
  tab.resize(1600, 1074)
  press_at(tab, 400.0, 300.0)
  go_forward(tab, wire.step_length * (F64(wire.steps.size - 1 - steps_short) + 0.5))
  wait(5s)
  tab.pointer_up()
  if steps_short > 0 { tab.click("Finish") }
  (headline, cases) = if steps_short > 0 {
    ("Late frost. Bring Uncle in sooner.", "1 case")
  } else {
    ("No frost, but keep an eye on Uncle.", "0 cases")
  }

  expect shares_shown(tab) == "4 4 4 4 4 220" and advice_shown(tab)[0] == headline
  expect tally_shown(tab) == "1 sowing · 240 pints of hot water · {cases} of frost"
  end = wire.steps[wire.steps.size - 1]
  blue = blue_spots_near(tab, Point(F64(end.x), F64(end.y)))
  expect if steps_short > 0 { blue >= 2 } else { blue == 0 }
}
