// What the page shows when the tank runs out in the last turn.
import math { tau }
import random
import test_tabs { BrowserTab, TestColor, wait }
import ./helpers/bitmap { Bitmap, read_png }
import ./helpers/downloads { saved_picture }
import ./helpers/eyes {
  advice_shown, color_in_bed, is_blue, picture_shown, shares_shown, tally_shown,
}
import ./helpers/hands { go_forward, move_to, open_packet, open_with_word, press_at }
import ./helpers/kept { put_in_packet }
import ./helpers/screen { Screenshots, open_at_full_size, packet_shown }
import ./rules/figures { Placing, frame, put_up, ring }
import ./rules/point { Point }
import ./rules/samples { line_through, queue_from, running_dry, watered }
import ./rules/stroke { Spacing, Stroke }
import ./rules/word { Word, spelled }

with test_tabs
with Screenshots = process("helpers/screenshots.py")

// The last bather empties the tank at (690, 300), and the line then goes on through these places.
fn sow_and_go_on(tab: BrowserTab, places: [(F64, F64)]) {
  press_at(tab, 30.0, 300.0)
  move_to(tab, 690.0, 300.0)
  wait(5s)
  for (x, y) in places { move_to(tab, x, y) }
  tab.pointer_up()
}

const long_way_round = [(790.0, 300.0), (790.0, 560.0), (30.0, 560.0)]

test "a late frost is reported, stays in the tally, and is brought back by Undo or a reload" {
  set_time_limit(2m)
  tab = open_packet()
  sow_and_go_on(tab, long_way_round)
  expect shares_shown(tab) == "4 4 4 4 4 220"
  (picture, advice) = (picture_shown(tab), advice_shown(tab))
  expect advice[0] == "Late frost. Bring Uncle in sooner."
  expect advice[6] == "Uncle should not be boiled."
  expect tally_shown(tab) == "1 sowing · 240 pints of hot water · 1 case of frost"

  press_at(tab, 30.0, 100.0)
  move_to(tab, 790.0, 100.0)
  tab.pointer_up()
  expect advice_shown(tab)[0] == "A fair crop. Nobody is satisfied."
  expect tally_shown(tab) == "2 sowings · 264 pints of hot water · 1 case of frost"
  tab.click("Undo")
  expect (picture_shown(tab), advice_shown(tab)) == (picture, advice)
  tab.reload()
  expect (picture_shown(tab), advice_shown(tab)) == (picture, advice)
}

test "a late frost names whoever was last in the queue" {
  tab = open_packet()
  for _ in 0..2 { tab.click("Send the first to the back") }
  sow_and_go_on(tab, long_way_round)
  expect advice_shown(tab)[0] == "Late frost. Bring the Teenager in sooner."
}

test "a late frost shows even if the line ends within the bloom" {
  tab = open_packet()
  sow_and_go_on(tab, [])
  expect advice_shown(tab)[0] == "No frost, but keep an eye on Uncle."
  expect not is_blue(color_in_bed(tab, 730.0, 300.0))
  tab.click("Undo")
  sow_and_go_on(tab, [(740.0, 300.0)])
  expect advice_shown(tab)[0] == "Late frost. Bring Uncle in sooner."
  expect is_blue(color_in_bed(tab, 730.0, 300.0))
}

test "a kept packet reports frost exactly when there's ice to see, whatever blooms crowd the line" {
  set_time_limit(3m)
  spacing = each(Spacing.all)
  tab = open_packet()
  tab.resize(1280, 800, pixel_ratio: 2.0)  // A twig is thin.
  turn = 6.0 * F64(spacing.steps_per_turn)

  // Either Uncle's bloom is huge, or Baby's is nearly as large and lies on top of it.
  for babys_pause in [0, 100] {
    for cold_steps in [0, 1, 6] {
      x = 30.0 + 3.0 * turn
      tip = Point(x + 6.0 * F64(cold_steps), 300.0)
      stops = [
        (30.0 + 2.0 * turn, 300.0, 0),
        (30.0, 300.0, 0),
        (x - 6.0, 300.0, babys_pause),
        (x, 300.0, 240),
        (tip.x, tip.y, 0),
      ]
      put_in_packet(tab, [line_through(stops, spacing: spacing)])
      round_tip =
        List.filled_by(72, i => tip + Point.polar(tau * F64(i) / 72.0, 21.0 * spacing.plant_scale))
      shows_ice = round_tip.any(at => is_blue(color_in_bed(tab, at.x, at.y)))
      expect shows_ice == (cold_steps > 0)
      expect tally_shown(tab)
        .ends_with(if shows_ice { "1 case of frost" } else { "0 cases of frost" })
    }
  }
}

// How many of 169 spots round this place are blue.
fn blue_spots_near(tab: BrowserTab, at: Point) -> Int {
  List
    .filled_by(169, i => at + Point(F64(i % 13 - 6), F64(i / 13 - 6)) * 9.0)
    .count(spot => is_blue(color_in_bed(tab, spot.x, spot.y)))
}

test "emptying the tank just short of a word's end shows frost beside the last face" {
  set_time_limit(3m)
  (word, size, steps_short) = each(
    ("BIRTHDAY", 75, 0),
    ("BIRTHDAY", 75, 1),
    ("BIRTHDAY", 75, 2),
    ("HELLO", 25, 1),
    ("HELLO", 25, 2),
    ("HELLO", 25, 3),
  )
  wire = put_up(spelled(word), Placing { size })

  // Wreath's faces are the largest, and a word's twigs are trimmed.
  tab = open_with_word(word, spacing: "Wreath", size: size)
  tab.resize(1600, 1074)
  press_at(tab, 400.0, 300.0)
  go_forward(tab, wire.step_length * (F64(wire.steps.size - 1 - steps_short) + 0.5))
  wait(5s)
  tab.pointer_up()
  if steps_short > 0 { tab.click("Finish") }
  (headline, cases) = if steps_short > 0 {
    ("Late frost. Bring Uncle in sooner.", "1 case")
  } else {
    ("No frost, but keep an eye on Uncle.", "0 cases")
  }

  expect shares_shown(tab) == "4 4 4 4 4 220" and advice_shown(tab)[0] == headline
  expect tally_shown(tab) == "1 sowing · 240 pints of hot water · {cases} of frost"
  end = wire.steps[wire.steps.size - 1]
  blue = blue_spots_near(tab, Point(F64(end.x), F64(end.y)))
  expect if steps_short > 0 { blue >= 2 } else { blue == 0 }
}

test "a short late frost shows in front of the bloom beside it" {
  wire = put_up(frame(), Placing { size: 100 })
  var stroke = watered(wire, [])
  stroke.steps[stroke.steps.size - 7].water = 240
  tab = open_packet()
  put_in_packet(tab, [stroke])
  expect is_blue(color_in_bed(tab, 55.0, 43.0))  // It's a twig, just clear of the crystal.
}

// Frost is reported exactly when it can be plainly seen, so the rest of these count its pixels.
// This is a patch 12 units square. A head is about 40 across.
const plainly_seen = 144

// Tepid leaves are blue too, but they never have just the color of bark or of ice.
fn is_bark_or_ice(color: TestColor) -> Bool {
  (color.r, color.g, color.b) is (95, 140, 207) | (207, 255, 255)
}

fn area_of(packet: Bitmap, is_frost: fn(TestColor) -> Bool) -> Int {
  zoom = packet.width / 900
  var count = 0
  for y in 206 * zoom..826 * zoom {
    for x in 40 * zoom..860 * zoom {
      if is_frost(packet.color(x, y)) { count += 1 }
    }
  }

  count / (zoom * zoom)
}

fn expect_as_reported(tab: BrowserTab, what: Str, stroke: Stroke, is_frost: fn(TestColor) -> Bool) {
  put_in_packet(tab, [stroke])
  area = area_of(packet_shown(tab), is_frost)
  is_reported = not tally_shown(tab).ends_with("0 cases of frost")
  is_right = if is_reported { area >= plainly_seen } else { area <= 10 }
  complaint = if is_right { "" } else { "{what} shows {area}" }
  expect complaint == ""
}

const words: List<Word> = ["BIRTHDAY", "HELLO", "I", "HI", "MUM", "888", "LILLIPUT", "JOB", "5 0 7"]

test "any word shows its late frost, however short, at any size and spacing" {
  set_time_limit(3m)
  spacing = each(Spacing.all)
  var dice = random.new(Int(spacing))
  tab = open_at_full_size()
  for word in words {
    for cold_steps in [1, dice.below(13)] {
      size = [0, 25, 75, 100][dice.below(4)]
      placing = Placing { size, across: 50 * dice.below(3), down: 50 * dice.below(3) }
      var stroke = watered(put_up(spelled(word), placing), [], spacing: spacing)
      stroke.queue = queue_from(dice.below(6))
      stroke.steps[0].water = [0, 0, 150, 215][dice.below(4)]
      what = "{word} at {size} with {cold_steps} cold steps"
      expect_as_reported(tab, what, running_dry(stroke, cold_steps), is_bark_or_ice)
    }
  }
}

test "so do the smallest ring and frame, and a line that ends behind its own faces" {
  set_time_limit(3m)
  spacing = each(Spacing.all)
  tab = open_at_full_size()
  scribble =
    line_through(List.filled_by(60, i => (400.0 + 30.0 * F64(i % 2), 300.0, 0)), spacing: spacing)
  for (name, stroke) in [
    ("A ring", watered(put_up(ring(), Placing { size: 0 }), [], spacing: spacing)),
    ("A frame", watered(put_up(frame(), Placing { size: 0 }), [], spacing: spacing)),
    ("A scribble", scribble),
  ] {
    for cold_steps in [0, 1, 4, 40] {
      // None of these is tepid, and a thin twig has few pixels of its own exact color.
      what = "{name} with {cold_steps} cold steps"
      expect_as_reported(tab, what, running_dry(stroke, cold_steps), is_blue)
    }
  }
}

test "the saved picture shows one cold step too" {
  set_time_limit(2m)
  stroke = watered(put_up(spelled("BIRTHDAY"), Placing {}), [], spacing: :wreath)
  tab = open_packet()
  put_in_packet(tab, [running_dry(stroke, 1)])
  expect area_of(read_png(saved_picture(tab)), is_bark_or_ice) >= plainly_seen
}
