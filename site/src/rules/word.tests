import ./figures { Placing, put_up }
import ./growth { grow }
import ./samples { Picks, alphabet, watered, word_from, word_of }
import ./stroke { Spacing }

test read_word {
  " Birthday " => :word("BIRTHDAY")
  "no  1"      => :word("NO  1")
  "i"          => :word("I")
  "BIRTHDAYS"  => :unfit
  "A       B"  => :unfit
  "Zoë"        => :unfit
  "straße"     => :unfit
  "hi!"        => :unfit
  "\tHI"       => :unfit
  "   "        => :blank
  ""           => :blank
}

test "every letter and digit has a shape of its own" {
  shapes =
    alphabet.bytes.map(letter => put_up(spelled(word_of("{Char(letter)}")), Placing {}).steps)
  expect Set.of(shapes).size == 36
}

test "the stems of any word are all of its wire, and there's room for six faces" (
  picks: Picks,
  placing: Placing,
  spacing: Spacing,
  pauses: [u8; 6],
) {
  wire = put_up(spelled(word_from(picks)), placing)
  plants = grow(watered(wire, pauses.map(pints => Int(pints / 3)), spacing: spacing))
  expect plants.flat_map(plant => plant.stem.map(node => (node.at, node.wire_to)))
    == wire.steps.map(
      step => (Point(F64(step.x), F64(step.y)), step.wire_to.map(to => Point(F64(to.x), F64(to.y))))
    )
}

test "a word runs left to right, a letter at a time, and no step joins two letters" {
  wire = put_up(spelled("HELLO"), Placing { size: 100 })

  // Each letter is 98 wide, and the next begins 162 further on.
  letter_at = wire.steps.flat_map(step => [step.x, step.wire_to?.x else 0]).map(x => (x - 35) / 162)
  expect letter_at == letter_at.sorted() and Set.of(letter_at).size == 5
  expect letter_at.chunks(2).all(ends => ends[0] == ends[1])
  expect wire.steps.all(step => (step.x - 35) % 162 <= 103)
}

test "the smallest I has six stems, and six faces on them" {
  plants = grow(watered(put_up(spelled("I"), Placing { size: 0 }), [], spacing: each(Spacing.all)))
  expect plants.map(plant => plant.stem.size >= 10) == [true; 6]
  expect plants.all(plant => (plant.face - plant.neck).length() < 20.0 * plant.scale)
}
