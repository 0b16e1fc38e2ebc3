import ./crystal { crystal_for }
import ./figures { Placing, expect_even_steps, put_up }
import ./growth { grow }
import ./samples { running_dry, watered }
import ./stroke { Spacing }

const alphabet = "ABCDEFGHIJKLMNOPQRSTUVWXYZ0123456789"

test read_word {
  " Birthday " => :word("BIRTHDAY")
  "no  1"      => :word("NO  1")
  "i"          => :word("I")
  "BIRTHDAYS"  => :unfit
  "A       B"  => :unfit
  "Zoë"        => :unfit
  "straße"     => :unfit
  "hi!"        => :unfit
  "\tHI"       => :unfit
  "   "        => :blank
  ""           => :blank
}

fn word_of(text: Str) -> Word {
  :word(word) = read_word(text) else panic("it's a word")
  word
}

test "every letter and digit has a shape of its own" {
  shapes =
    alphabet.bytes.map(letter => put_up(spelled(word_of("{Char(letter)}")), Placing {}).steps)
  expect Set.of(shapes).size == 36
}

// A letter that's repeated makes the longest wires, and the smallest size the shortest bends.
test "every letter fits the bed and the hose, however often it's repeated" {
  set_time_limit(2m)
  letter = each(alphabet.bytes)
  for count in 1..=8 {
    figure = spelled(word_of("{Char(letter)}".repeat(count)))
    for percent in [0, 100] {
      expect_even_steps(figure, Placing { size: percent, across: percent, down: percent })
    }
  }
}

type Picks = List<u8> where 1 <= it.size <= 8

fn word_from(picks: Picks) -> Word {
  letters =
    picks.map(pick => if pick >= 216 { " " } else { "{Char(alphabet[pick % 36])}" }).join("")
  word_of(if letters.is_blank() { "I" } else { letters })
}

test "any word is inside the bed and evenly shared, wherever the sliders are" (
  picks: Picks,
  placing: Placing,
) {
  expect_even_steps(spelled(word_from(picks)), placing)
}

test "the stems of any word are all of its wire, and there's room for six faces" (
  picks: Picks,
  placing: Placing,
  spacing: Spacing,
  pauses: [u8; 6],
) {
  wire = put_up(spelled(word_from(picks)), placing)
  plants = grow(watered(wire, pauses.map(pints => Int(pints / 3)), spacing: spacing))
  expect plants.flat_map(plant => plant.stem.map(node => (node.at, node.wire_to)))
    == wire.steps.map(
      step => (Point(F64(step.x), F64(step.y)), step.wire_to.map(to => Point(F64(to.x), F64(to.y))))
    )
}

test "a word runs left to right, a letter at a time, and no step joins two letters" {
  wire = put_up(spelled("HELLO"), Placing { size: 100 })

  // Each letter is 98 wide, and the next begins 162 further on.
  letter_at = wire.steps.flat_map(step => [step.x, step.wire_to?.x else 0]).map(x => (x - 35) / 162)
  expect letter_at == letter_at.sorted() and Set.of(letter_at).size == 5
  expect letter_at.chunks(2).all(ends => ends[0] == ends[1])
  expect wire.steps.all(step => (step.x - 35) % 162 <= 103)
}

test "a short bend may be one long step, and the turns are still even" {
  expect_even_steps(spelled("3WO"), Placing { size: 5, across: 0, down: 0 })
}

test "the widest word that's short of wire still fits once it's enlarged" {
  expect_even_steps(spelled(each("I      I", "L      L")), Placing { size: 0, across: 100 })
}

test "the smallest I has six stems, and six faces on them" {
  plants = grow(watered(put_up(spelled("I"), Placing { size: 0 }), [], spacing: each(Spacing.all)))
  expect plants.map(plant => plant.stem.size >= 10) == [true; 6]
  expect plants.all(plant => (plant.face - plant.neck).length() < 20.0 * plant.scale)
}

test "one cold step on any word has a crystal, which is out of the gaps between letters" (
  picks: Picks,
  placing: Placing,
  spacing: Spacing,
) {
  word = word_from(picks)
  wire = put_up(spelled(word), placing)
  stroke = watered(wire, [], spacing: spacing)
  expect crystal_for(grow(running_dry(stroke, 0))) is none
  found = crystal_for(grow(running_dry(stroke, 1))) else panic("there's a late frost")
  if word.size > 1 {
    last_letter = wire.bends[wire.bends.size - spelled(word[word.size - 1..]).bends.size..]
    expect last_letter.any(bend => bend.any(point => point.x - 1.0 <= found.at.x))
  }
}

test "a crystal gets out from a lone letter that's crowded into a corner" {
  set_time_limit(2m)
  (across, down) = (each(0, 97, 100), each(0, 100))
  for letter in alphabet.chars {
    wire = put_up(spelled(word_of("{letter}")), Placing { size: 0, across, down })
    plants = grow(running_dry(watered(wire, [], spacing: :wreath), 1))
    found = crystal_for(plants) else panic("there's a late frost")

    // At worst it has to pass three faces, which are 55 apart.
    expect (found.at - found.root).length() <= 165.0
  }
}
