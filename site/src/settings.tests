import test_tabs { BrowserTab, css, role, wait }
import ./helpers/eyes { advice_shown, bather_shown, picture_shown, queue_shown, tank_shown }
import ./helpers/hands { drag_to, move_to, open_packet, press_at, sow_posy }

with test_tabs

const usual = "Grandmother, The Teenager, Mother, Father, Baby, Uncle"
const one_sent_back = "The Teenager, Mother, Father, Baby, Uncle, Grandmother"

fn settings_shown(tab: BrowserTab) -> (Text, Text) {
  (queue_shown(tab), tab.texts(css("[aria-label=Spacing] [aria-pressed=true]")).join(", "))
}

fn has_notice(tab: BrowserTab) -> Bool { tab.count(role(:alert)) + tab.count(css(".toasts *")) > 0 }

fn open_with_choices() -> BrowserTab {
  tab = open_packet()
  tab.click("Send the first to the back")
  tab.click("Wreath")
  tab
}

test "the queue and the spacing are kept, with nothing drawn" {
  tab = open_with_choices()
  tab.reload()
  expect settings_shown(tab) == (one_sent_back, "Wreath") and tab.is_disabled("Undo")
  drag_to(tab, "Uncle", 1)
  tab.reload()
  expect queue_shown(tab) == "Uncle, The Teenager, Mother, Father, Baby, Grandmother"
}

test "a setting that's damaged goes back to the usual, with no notice and the same picture" {
  set_time_limit(2m)
  tab = open_with_choices()
  sow_posy(tab)
  wait(1s)
  before = (picture_shown(tab), advice_shown(tab))
  kept = tab.stored(:local, "queue") else panic("it was saved")
  for damaged in [
    kept.replace("uncle", "mother"),
    kept.replace(`"uncle",`, ""),
    kept.replace(`"uncle"`, `"uncle","uncle"`),
    kept.replace("uncle", "aunt"),
    "nonsense",
  ] {
    tab.store(:local, "queue", damaged, is_heard: false)
    tab.reload()
    expect settings_shown(tab) == (usual, "Wreath") and not has_notice(tab)
    expect (picture_shown(tab), advice_shown(tab)) == before
  }

  tab.store(:local, "spacing", `"hedge"`, is_heard: false)
  tab.reload()
  expect settings_shown(tab) == (usual, "Border") and not has_notice(tab)
}

test "an open tab keeps its own, and a visit begins with the last of each from any tab" {
  (first, second) = (open_packet(), open_packet())
  first.click("Wreath")
  second.click("Send the first to the back")
  sow_posy(first)
  expect settings_shown(first) == (usual, "Wreath")
  expect settings_shown(second) == (one_sent_back, "Border")
  expect settings_shown(open_packet()) == (one_sent_back, "Wreath")
  second.click("Border")
  expect settings_shown(open_packet()) == (one_sent_back, "Border")
}

test "a choice is kept by a tab that hasn't heard of another's" {
  tab = open_with_choices()
  tab.store(:local, "spacing", `"lettering"`, is_heard: false)
  tab.click("Wreath")
  tab.reload()
  expect settings_shown(tab) == (one_sent_back, "Wreath")
}

test "Undo, Redo and digging up leave them alone" {
  tab = open_packet()
  sow_posy(tab)
  tab.click("Send the first to the back")
  tab.click("Wreath")
  for button in ["Undo", "Redo", "Dig it all up", "Undo"] {
    tab.click(button)
    expect settings_shown(tab) == (one_sent_back, "Wreath")
  }

  tab.reload()
  expect settings_shown(tab) == (one_sent_back, "Wreath")
}

test "they can still be chosen when the browser can't keep them" {
  tab = open_packet()
  tab.set_storage_full(true)
  tab.click("Send the first to the back")
  tab.click("Wreath")
  expect settings_shown(tab) == (one_sent_back, "Wreath") and not has_notice(tab)
  sow_posy(tab)
  expect has_notice(tab)
}

test "a spacing that's chosen in the middle of a freehand stroke applies from the next" {
  tab = open_packet()
  press_at(tab, 100.0, 300.0)
  tab.press_in("Wreath", "enter")
  move_to(tab, 380.0, 300.0)
  expect tank_shown(tab) == ["228 pints", "Hot. Mother is in."]
  tab.pointer_up()
  press_at(tab, 100.0, 300.0)
  move_to(tab, 380.0, 300.0)
  expect tank_shown(tab) == ["232 pints", "Hot. The Teenager is in."]
}

test "the spacing sets the length of a turn" {
  tab = open_packet()
  for (spacing, bather) in [
    ("Lettering", "Father"), ("Border", "Mother"), ("Wreath", "The Teenager"),
  ] {
    tab.click(spacing)
    press_at(tab, 100.0, 300.0)
    move_to(tab, 380.0, 300.0)
    expect bather_shown(tab) == bather
    tab.pointer_up()
  }
}
