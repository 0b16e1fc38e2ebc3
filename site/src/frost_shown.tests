// Frost is reported for a stroke exactly when it can be plainly seen. These count its pixels.
import random
import test_tabs { BrowserTab, TestColor }
import ./helpers/bitmap { Bitmap, read_png }
import ./helpers/downloads { saved_picture }
import ./helpers/eyes { is_blue, tally_shown }
import ./helpers/hands { open_packet }
import ./helpers/kept { put_in_packet }
import ./helpers/screen { Screenshots, open_at_full_size, packet_shown }
import ./rules/figures { Placing, frame, put_up, ring }
import ./rules/samples { line_through, queue_from, running_dry, watered }
import ./rules/stroke { Spacing, Stroke }
import ./rules/word { Word, spelled }

with test_tabs
with Screenshots = process("helpers/screenshots.py")

// That's a patch 12 units square. A head is about 40 across.
const plainly_seen = 144

// Tepid leaves are blue too, but they never have just the color of bark or of ice.
fn is_bark_or_ice(color: TestColor) -> Bool {
  (color.r, color.g, color.b) is (95, 140, 207) | (207, 255, 255)
}

fn area_of(packet: Bitmap, is_frost: fn(TestColor) -> Bool) -> Int {
  zoom = packet.width / 900
  var count = 0
  for y in 206 * zoom..826 * zoom {
    for x in 40 * zoom..860 * zoom {
      if is_frost(packet.color(x, y)) { count += 1 }
    }
  }

  count / (zoom * zoom)
}

fn expect_as_reported(tab: BrowserTab, what: Str, stroke: Stroke, is_frost: fn(TestColor) -> Bool) {
  put_in_packet(tab, [stroke])
  area = area_of(packet_shown(tab), is_frost)
  is_reported = not tally_shown(tab).ends_with("0 cases of frost")
  is_right = if is_reported { area >= plainly_seen } else { area <= 10 }
  complaint = if is_right { "" } else { "{what} shows {area}" }
  expect complaint == ""
}

const words: List<Word> = ["BIRTHDAY", "HELLO", "I", "HI", "MUM", "888", "LILLIPUT", "JOB", "5 0 7"]

test "any word shows its late frost, however short, at any size and spacing" {
  set_time_limit(3m)
  spacing = each(Spacing.all)
  var dice = random.new(Int(spacing))
  tab = open_at_full_size()
  for word in words {
    for cold_steps in [1, dice.below(13)] {
      size = [0, 25, 75, 100][dice.below(4)]
      placing = Placing { size, across: 50 * dice.below(3), down: 50 * dice.below(3) }
      var stroke = watered(put_up(spelled(word), placing), [], spacing: spacing)
      stroke.queue = queue_from(dice.below(6))
      stroke.steps[0].water = [0, 0, 150, 215][dice.below(4)]
      what = "{word} at {size} with {cold_steps} cold steps"
      expect_as_reported(tab, what, running_dry(stroke, cold_steps), is_bark_or_ice)
    }
  }
}

test "so do the smallest ring and frame, and a line that ends behind its own faces" {
  set_time_limit(3m)
  spacing = each(Spacing.all)
  tab = open_at_full_size()
  scribble =
    line_through(List.filled_by(60, i => (400.0 + 30.0 * F64(i % 2), 300.0, 0)), spacing: spacing)
  for (name, stroke) in [
    ("A ring", watered(put_up(ring(), Placing { size: 0 }), [], spacing: spacing)),
    ("A frame", watered(put_up(frame(), Placing { size: 0 }), [], spacing: spacing)),
    ("A scribble", scribble),
  ] {
    for cold_steps in [0, 1, 4, 40] {
      // None of these is tepid, and a thin twig has few pixels of its own exact color.
      what = "{name} with {cold_steps} cold steps"
      expect_as_reported(tab, what, running_dry(stroke, cold_steps), is_blue)
    }
  }
}

test "the saved picture shows one cold step too" {
  set_time_limit(2m)
  stroke = watered(put_up(spelled("BIRTHDAY"), Placing {}), [], spacing: :wreath)
  tab = open_packet()
  put_in_packet(tab, [running_dry(stroke, 1)])
  expect area_of(read_png(saved_picture(tab)), is_bark_or_ice) >= plainly_seen
}
