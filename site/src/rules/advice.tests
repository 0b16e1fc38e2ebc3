import ./family { usual_queue }
import ./growth { grow }
import ./samples { Doodle, border_with_pauses, close_calls, line_through, packet_of, steady_zigzag }
import ./stroke { Spacing, Stroke }

fn headline_after(pauses: [Int]) -> Text {
  advice_for(packet_of([border_with_pauses(pauses)])).headline
}

test "the headline says what became of the tank" {
  expect advice_for(Packet {}).headline == "Sow in a queue. Water once."
  expect headline_after([0]) == "A fair crop. Nobody is satisfied."
  expect headline_after([0, 0, 31]) == "No frost, but keep an eye on Mother."
  expect headline_after([10, 200, 50]) == "Do not sow Father behind the Teenager."
  expect headline_after([236]) == "For best results, grow Grandmother alone."
  expect headline_after([36; 6]) == "All six have thrived. This should not be relied upon."
}

test "each note follows its relative, wherever they stood in the queue" {
  stroke = border_with_pauses([30, 31, 66, 200], queue: usual_queue.reversed())
  expect advice_for(packet_of([stroke])).notes.map(it => it.text) == [
    "Grandmother has known worse winters.",
    "The Teenager did not ask to be sown.",
    "Mother blooms behind a locked door.",
    "Father is only testing the boiler.",
    "Baby is large for the time of year.",
    "Uncle forms a small, firm head.",
  ]
}

test "it takes three sowings running to make a habit" {
  (cold, mild) = (border_with_pauses([240]), border_with_pauses([0]))
  expect advice_for(packet_of([cold, cold])).notes[5].text == "Uncle tolerates cold."
  expect advice_for(packet_of([cold, mild, cold, cold])).notes[5].text == "Uncle tolerates cold."
  habit = advice_for(packet_of([mild, cold, cold, cold]))
  expect habit.notes[5].text == "Uncle may be left out all winter."
  expect habit.tally == "4 sowings · 744 pints of hot water · 15 cases of frost"
}

test "every note is about its own relative" {
  (relative, condition) = (each(Relative.all), each(Condition.all))
  notes = [unsown_note(relative), first_note(relative, condition), habit_note(relative, condition)]
  expect notes.all(text => text.starts_with(relative.title))
}

test "twigs after all six had hot water are one late frost, whoever used the most" {
  stroke = each(
    steady_zigzag(),
    line_through([(30.0, 300.0, 216), (790.0, 300.0, 0)]),
    line_through([(30.0, 300.0, 216), (666.0, 300.0, 0)]),
  )
  advice = advice_for(packet_of([stroke]))
  expect advice.headline == "Late frost. Bring Uncle in sooner."
  expect advice.tally == "1 sowing · 240 pints of hot water · 1 case of frost"
}

test "a late frost is the news even when all six have thrived" {
  var stroke = border_with_pauses([36; 6])
  stroke.move_to(790.0, 300.0)
  expect advice_for(packet_of([stroke])).headline == "Late frost. Bring Uncle in sooner."
}

test "there's no frost if the line stops where the tank ran out" {
  for (stroke, culprit) in [
    (line_through([(30.0, 300.0, 0), (690.0, 300.0, 250)]), "Uncle"),
    (line_through([(30.0, 300.0, 216), (660.0, 300.0, 50)]), "Grandmother"),
    (line_through([(30.0, 300.0, 219)]), "Grandmother"),
  ] {
    advice = advice_for(packet_of([stroke]))
    expect advice.headline == "No frost, but keep an eye on {culprit}."
    expect advice.tally == "1 sowing · 240 pints of hot water · 0 cases of frost"
  }
}

test "when some had no hot water, only they are counted" {
  stroke =
    line_through([(30.0, 300.0, 230), (240.0, 300.0, 50), (790.0, 300.0, 0)], spacing: :wreath)
  advice = advice_for(packet_of([stroke]))
  expect advice.headline == "Do not sow Mother behind Grandmother."
  expect advice.tally == "1 sowing · 240 pints of hot water · 4 cases of frost"
}

fn expect_frost_reported_as_grown(stroke: Stroke) {
  (plants, advice) = (grow(stroke), advice_for(packet_of([stroke])))
  has_twigs = plants.any(plant => plant.stem.any(node => node.is_frozen()))
  without_bloom = plants.count(plant => plant.condition == :frozen)
  cases = if has_twigs { max(without_bloom, 1) } else { 0 }
  expect advice.tally.contains("· {cases} case")

  late_frost = "Late frost. Bring {stroke.queue[5].in_sentence()} in sooner."
  expect (advice.headline == late_frost) == (has_twigs and without_bloom == 0)
  is_blaming = ["Do not sow", "For best results"].any(words => advice.headline.starts_with(words))
  expect is_blaming == (without_bloom > 0)
}

test "frost is reported exactly when some has come up" (doodle: Doodle) {
  expect_frost_reported_as_grown(doodle.stroke())
}

test "frost is reported to the last pint and the last step" {
  for stroke in close_calls(each(Spacing.all)) { expect_frost_reported_as_grown(stroke) }
}

// There's one for each headline.
type Crop = fair | watched | thriving | late_frost | some_frozen | five_frozen

table stroke_of(crop: Crop) -> Stroke {
  :fair        => border_with_pauses([0])
  :watched     => border_with_pauses([0, 0, 31])
  :thriving    => border_with_pauses([36; 6])
  :late_frost  => line_through([(30.0, 300.0, 216), (790.0, 300.0, 0)])
  :some_frozen => border_with_pauses([10, 200, 50])
  :five_frozen => border_with_pauses([236])
}

test "earlier strokes only change the headline from no frost to no further frost" {
  crops = [each(Crop.all), each(Crop.all), each(Crop.all)]
  advice = advice_for(packet_of(crops.map(stroke_of)))
  had_frost = crops[..2].any(crop => crop is :late_frost | :some_frozen | :five_frozen)
  alone = advice_for(packet_of([stroke_of(crops[2])])).headline
  further = "No further frost, but keep an eye on Mother."
  expect advice.headline == if crops[2] == :watched and had_frost { further } else { alone }
  if advice.headline.starts_with("No frost") { expect advice.tally.ends_with("· 0 cases of frost") }
}
