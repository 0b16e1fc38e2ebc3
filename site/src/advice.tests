// The advice as the page shows it. rules/advice.tests has more of the words.
import test_tabs { BrowserTab }
import ./helpers/eyes { advice_shown, color_in_bed, tally_shown }
import ./helpers/hands { hold_still, open_packet, sow_border, sow_posy }

with test_tabs

// Whether there's ink far along the line of advice that's printed beside Uncle's face.
fn is_uncles_note_long(tab: BrowserTab) -> Bool {
  List
    .filled_by(14, i => color_in_bed(tab, 685.0 + 3.0 * F64(i), 773.0, layer: "#paper"))
    .any(color => color.r < 170)
}

test "the note that's printed beside a face is that relative's" {
  tab = open_packet()
  expect is_uncles_note_long(tab)  // "Uncle appears without being sown."
  sow_border(tab, 300.0, pause: 5s)
  expect not is_uncles_note_long(tab)  // "Uncle tolerates cold."
}

test "a note gets firmer once it's a habit, and softens again when that's undone" {
  set_time_limit(2m)
  tab = open_packet()
  for _ in 0..5 { hold_still(tab, 5s) }
  expect tally_shown(tab) == "5 sowings · 1,200 pints of hot water · 25 cases of frost"
  expect advice_shown(tab)[1] == "Grandmother now holds up the wall."
  for _ in 0..2 { tab.click("Undo") }
  expect advice_shown(tab)[1] == "Grandmother now holds up the wall."
  tab.click("Undo")
  expect advice_shown(tab)[1] == "Grandmother should not be hurried."
  expect tally_shown(tab) == "2 sowings · 480 pints of hot water · 10 cases of frost"
}

test "the headline doesn't deny an earlier stroke's frost" {
  (taps, tally) = each((0, "2 sowings · 314"), (1, "3 sowings · 338"))
  tab = open_packet()
  hold_still(tab, 5s)
  tab.click("Send the first to the back")
  for _ in 0..taps { sow_posy(tab) }
  hold_still(tab, 1s, x: 150.0)
  expect tally_shown(tab) == "{tally} pints of hot water · 5 cases of frost"
  expect advice_shown(tab)[0] == "No further frost, but keep an eye on the Teenager."
}

test "frost that has been dug up doesn't count" {
  tab = open_packet()
  hold_still(tab, 5s)
  tab.click("Dig it all up")
  hold_still(tab, 1s)
  expect tally_shown(tab) == "1 sowing · 74 pints of hot water · 0 cases of frost"
  expect advice_shown(tab)[0] == "No frost, but keep an eye on Grandmother."
}
