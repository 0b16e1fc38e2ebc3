import ./figures { Placing, put_up }
import ./samples { Picks, alphabet, running_dry, watered, word_from, word_of }
import ./stroke { Spacing }
import ./word { spelled }

test "one cold step on any word has a crystal, which is out of the gaps between letters" (
  picks: Picks,
  placing: Placing,
  spacing: Spacing,
) {
  word = word_from(picks)
  wire = put_up(spelled(word), placing)
  stroke = watered(wire, [], spacing: spacing)
  expect crystal_for(grow(running_dry(stroke, 0))) is none
  found = crystal_for(grow(running_dry(stroke, 1))) else panic("there's a late frost")
  if word.size > 1 {
    last_letter = wire.bends[wire.bends.size - spelled(word[word.size - 1..]).bends.size..]
    expect last_letter.any(bend => bend.any(point => point.x - 1.0 <= found.at.x))
  }
}

test "a crystal gets out from a lone letter that's crowded into a corner" {
  set_time_limit(2m)
  (across, down) = (each(0, 97, 100), each(0, 100))
  for letter in alphabet.chars {
    wire = put_up(spelled(word_of("{letter}")), Placing { size: 0, across, down })
    plants = grow(running_dry(watered(wire, [], spacing: :wreath), 1))
    found = crystal_for(plants) else panic("there's a late frost")

    // At worst it has to pass three faces, which are 55 apart.
    expect (found.at - found.root).length() <= 165.0
  }
}
