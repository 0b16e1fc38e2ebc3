#!/usr/bin/env python3
# Packets that fill the browser's storage, at their real size.
from browser import expect_soon, open_page, packet_key

nothing_sown = "Contents: six relatives. Towels included."
couldnt_save = "be saved on this device."
unreadable = "Your last packet could not be read."


def put_up_largest_word(browser):
    browser.click("Word")
    browser.type('[aria-label="Your word"]', "888")
    browser.type("[type=range]", "100")


def sow_word(browser):
    browser.tap()
    browser.click("Finish")


def dig_up_more_than_was_kept(browser):
    put_up_largest_word(browser)
    sown = 0
    while not browser.shows(couldnt_save):
        sow_word(browser)
        sown += 1
        if sown > 1000:
            raise SystemExit("Storage never filled.")
    kept = sown - 1
    for _ in range(2):
        sow_word(browser)

    browser.click("Dig it all up")
    browser.click("Undo")
    expect_soon("An Undo in the same visit", browser.sowings, f"{kept + 3} sowings")
    browser.click("Dig it all up")
    browser.reload()
    expect_soon("After digging up", browser.tally, nothing_sown)
    browser.click("Undo")
    expect_soon("An Undo in the next visit", browser.sowings, f"{kept} sowings", seconds=10)
    browser.reload()
    expect_soon("After another reload", browser.sowings, f"{kept} sowings")


def draw_after_damage(browser, sowings):
    put_up_largest_word(browser)
    sow_word(browser)
    length = browser.run(f"""{{
      const packet = JSON.parse(localStorage['{packet_key}'])
      packet.strokes = Array({sowings}).fill(packet.strokes[0])
      localStorage['{packet_key}'] = JSON.stringify(packet).slice(0, -20)
      localStorage['{packet_key}'].length
    }}""")
    browser.reload()
    expect_soon("The notice", lambda: browser.shows(unreadable), True)
    expect_soon("The fresh packet", browser.tally, nothing_sown)

    browser.tap()
    expect_soon("After a tap", browser.sowings, "1 sowing")
    expect_soon("A warning", lambda: browser.shows(couldnt_save), False, seconds=0)
    browser.reload()
    expect_soon("The next visit", browser.tally, "1 sowing · 24 pints of hot water · 0 cases of frost")
    expect_soon("Its notice", lambda: browser.shows(unreadable), False, seconds=0)
    set_aside = f"localStorage['{packet_key}.unread']?.length"
    expect_soon("Set aside", lambda: browser.run(set_aside), length)


with open_page() as browser:
    dig_up_more_than_was_kept(browser)

for sowings in [80, 143]:
    with open_page() as browser:
        draw_after_damage(browser, sowings)
