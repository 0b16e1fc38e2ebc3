// Each relative stays recognisable at any temperature. These compare every pixel of a face.
import math { tau }
import test_tabs { BrowserTab, TestColor, wait }
import ./helpers/bitmap { Bitmap }
import ./helpers/eyes { color_in_bed }
import ./helpers/hands { move_to, press_at }
import ./helpers/kept { put_in_packet }
import ./helpers/screen { Screenshots, open_at_full_size, packet_shown }
import ./rules/family { Relative }
import ./rules/growth { grow }
import ./rules/plant { Plant }
import ./rules/point { Point }
import ./rules/samples { line_through, queue_from }
import ./rules/stroke { Spacing, Stroke }

with test_tabs
with Screenshots = process("helpers/screenshots.py")

// A patch is a center and a radius. It stays inside the outline, whose edge lets the leaves
// through.
const head = (Point(0.0, 0.5), 17.0)

// A patch of their hair, turban, beard or dummy.
table trademark(relative: Relative) -> (Point, F64) {
  :grandmother => (Point(0.0, -25.0), 6.0)
  :teenager    => (Point(-17.0, -9.0), 3.0)
  :mother      => (Point(0.0, -24.0), 8.0)
  :father      => (Point(0.0, 21.0), 4.0)
  :baby        => (Point(0.0, 17.0), 3.0)
  :uncle       => (Point(17.0, -6.0), 2.0)
}

fn pixels_in(picture: Bitmap, plant: Plant, patches: [(Point, F64)]) -> List<TestColor> {
  (x, y) = (plant.face.x.to_int_clamped(), plant.face.y.to_int_clamped())
  expect Point(F64(x), F64(y)) == plant.face  // Or else its pixels wouldn't line up with another's.
  var pixels = List<TestColor>()
  for down in -40..=40 {
    for across in -40..=40 {
      at = Point(F64(across) + 0.5, F64(down) + 0.5) / plant.scale
      if patches.any(((center, radius)) => (at - center).length() <= radius) {
        pixels.push(picture.color(40 + x + across, 206 + y + down))
      }
    }
  }

  pixels
}

// Goes round three sides of a box. Each turn has its pause in the middle, and one more pint at the
// end, so a face is in the same place whatever the pauses. Elsewhere its lines would round
// differently.
fn sowing(spacing: Spacing, sent_to_back: Int, pauses: [Int]) -> Stroke {
  turn = spacing.steps_per_turn
  (right, bottom) = (60.0 + 18.0 * F64(turn), 200.0 + 6.0 * F64(turn))
  corners = [(60.0, 200.0, 0), (right, 200.0, 0), (right, bottom, 0), (60.0, bottom, 0)]
  var stroke = line_through(corners, spacing: spacing, queue: queue_from(sent_to_back))
  stroke.steps = stroke.steps[..6 * turn]
  for place, pints in pauses {
    stroke.steps[place * turn + turn / 2].water = pints
    stroke.steps[place * turn + turn - 1].water = 1
  }

  stroke
}

const hurried = [0; 6]
const jungle_to_frost = [150, 50, 14, 6, 0, 0]
const late_frost = [0, 0, 0, 0, 100, 240]

test "these sowings have every temperature" {
  spacing = each(Spacing.all)
  expect grow(sowing(spacing, 0, jungle_to_frost)).map(it => (it.condition, it.chill > 0.5)) == [
    (:steaming, false), (:flourishing, false), (:modest, false), (:modest, true), (:frozen, true),
    (:frozen, true),
  ]
  last = grow(sowing(spacing, 0, late_frost))[5]
  expect last.condition == :steaming and last.stem.any(node => node.is_frozen())
}

fn faces_shown(tab: BrowserTab, stroke: Stroke) -> Map<Relative, List<TestColor>> {
  put_in_packet(tab, [stroke])
  picture = packet_shown(tab)
  Map.of(
    grow(stroke),
    plant => (plant.relative, pixels_in(picture, plant, [head, trademark(plant.relative)])),
  )
}

fn count_unlike(a: [TestColor], b: [TestColor]) -> Int {
  List.filled_by(a.size, i => i).count(i => a[i] != b[i])
}

test "everyone has the same face at every temperature, and at every place in the queue" {
  set_time_limit(3m)
  spacing = each(Spacing.all)
  tab = open_at_full_size()
  for sent_to_back in 0..6 {
    usual = faces_shown(tab, sowing(spacing, sent_to_back, hurried))
    for pauses in [jungle_to_frost, late_frost] {
      for relative, face in faces_shown(tab, sowing(spacing, sent_to_back, pauses)) {
        expect (relative, count_unlike(face, usual[relative])) == (relative, 0)
      }
    }
  }
}

test "no two have the same face, and all are unimpressed" {
  set_time_limit(2m)
  tab = open_at_full_size()
  stroke = sowing(:wreath, 0, jungle_to_frost)
  put_in_packet(tab, [stroke])
  picture = packet_shown(tab)
  heads = grow(stroke).map(plant => pixels_in(picture, plant, [head]))
  for i, pixels in heads {
    expect heads[..i].all(other => count_unlike(pixels, other) > pixels.size / 2)
  }

  // The Teenager's fringe hides the other eye.
  level_eyelid = [5.0, 8.0, 11.0].map(x => (Point(x, -1.3), 0.5))
  for plant in grow(stroke) {
    lid = pixels_in(picture, plant, level_eyelid)
    expect lid.size >= 3 and lid.all(color => color.r < 80)
  }
}

// Each turn stays on one spot, so that its face does too.
fn faces_at(spots: [(Relative, Point)]) -> Stroke {
  steps = spots.flat_map(((_, at)) => {
    List.filled(Spacing.wreath.steps_per_turn, line_through([(at.x, at.y, 0)]).last_step())
  })

  stroke = Stroke { queue: spots.map(((relative, _)) => relative), spacing: :wreath, steps }
  expect grow(stroke).map(plant => (plant.relative, plant.face)) == spots
  stroke
}

// The middles of three heads, when each of the other three is this far from one of them.
fn heads_with_neighbors(tab: BrowserTab, sent_to_back: Int, offset: Point) -> List<TestColor> {
  queue = queue_from(sent_to_back)
  spots = List.filled_by(
    6,
    i => (queue[i], Point(150.0 + 250.0 * F64(i % 3), 300.0) + offset * F64(i / 3)),
  )
  stroke = faces_at(spots)
  put_in_packet(tab, [stroke])
  picture = packet_shown(tab)
  grow(stroke)[..3].flat_map(plant => pixels_in(picture, plant, [head]))
}

const far_off = Point(0.0, 250.0)

test "Mother's turban doesn't hide the mouth of whoever is just above her" {
  set_time_limit(2m)
  tab = open_at_full_size()
  alone = heads_with_neighbors(tab, 3, far_off)
  expect count_unlike(heads_with_neighbors(tab, 3, Point(0.0, 56.0)), alone) == 0
}

test "a bather's towel doesn't hide the face of whoever went before" {
  tab = open_at_full_size()
  press_at(tab, 400.0, 500.0)
  move_to(tab, 400.0, 380.0)
  wait(5s)
  move_to(tab, 400.0, 290.0)
  wait(1s)
  grandmothers_hair = TestColor { r: 0xec, g: 0xeb, b: 0xe6, a: 255 }
  expect color_in_bed(tab, 392.0, 366.5, layer: "#spray") == grandmothers_hair
}

test "nobody hides any of the middle of a neighbor's head, from any side" {
  set_time_limit(3m)
  sent_to_back = each(0, 3)
  tab = open_at_full_size()
  alone = heads_with_neighbors(tab, sent_to_back, far_off)
  for direction in 0..16 {
    nearest = Point.polar(tau * F64(direction) / 16.0, 56.0)
    crowded = heads_with_neighbors(tab, sent_to_back, Point(nearest.x.round(), nearest.y.round()))
    expect (direction, count_unlike(crowded, alone)) == (direction, 0)
  }
}
