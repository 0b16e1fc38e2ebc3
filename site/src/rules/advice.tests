import ./family { usual_queue }
import ./samples { border_with_pauses, packet_of }

fn headline_after(pauses: [Int]) -> Text {
  advice_for(packet_of([border_with_pauses(pauses)])).headline
}

test "the headline says what became of the tank" {
  expect advice_for(Packet {}).headline == "Sow in a queue. Water once."
  expect headline_after([0]) == "A fair crop. Nobody is satisfied."
  expect headline_after([0, 0, 31]) == "No frost, but keep an eye on Mother."
  expect headline_after([10, 200, 50]) == "Do not sow Father behind the Teenager."
  expect headline_after([236]) == "For best results, grow Grandmother alone."
  expect headline_after([36; 6]) == "All six have thrived. This should not be relied upon."
}

test "each note follows its relative, wherever they stood in the queue" {
  stroke = border_with_pauses([30, 31, 66, 200], queue: usual_queue.reversed())
  expect advice_for(packet_of([stroke])).notes.map(it => it.text) == [
    "Grandmother has known worse winters.",
    "The Teenager did not ask to be sown.",
    "Mother blooms behind a locked door.",
    "Father is only testing the boiler.",
    "Baby is large for the time of year.",
    "Uncle forms a small, firm head.",
  ]
}

test "it takes three sowings running to make a habit" {
  (cold, mild) = (border_with_pauses([240]), border_with_pauses([0]))
  expect advice_for(packet_of([cold, cold])).notes[5].text == "Uncle tolerates cold."
  expect advice_for(packet_of([cold, mild, cold, cold])).notes[5].text == "Uncle tolerates cold."
  habit = advice_for(packet_of([mild, cold, cold, cold]))
  expect habit.notes[5].text == "Uncle may be left out all winter."
  expect habit.tally == "4 sowings · 744 pints of hot water · 15 cases of frost"
}

test "every note is about its own relative" {
  (relative, condition) = (each(Relative.all), each(Condition.all))
  notes = [unsown_note(relative), first_note(relative, condition), habit_note(relative, condition)]
  expect notes.all(text => text.starts_with(relative.title))
}
