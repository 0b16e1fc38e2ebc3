#!/usr/bin/env python3
# With no room for both, the present picture is kept, and not the one that was dug up.
from browser import expect_soon, open_page

fill_storage = """
  for (let kept = "", size = 1 << 24; size > 0; size >>= 1) {
    try {
      localStorage.filler = kept + "x".repeat(size)
      kept = localStorage.filler
    } catch {}
  }
"""


def expect_next_visit(what, undos, sowings):
    first_tab = browser.session
    browser.visit()
    browser.undo(undos)
    expect_soon(what, browser.sowings, sowings)
    browser.call("Page.close")
    browser.session = first_tab
    browser.call("Page.bringToFront")


with open_page() as browser:
    for y in [100, 300, 500]:
        browser.sow_border(y)
    browser.click("Dig it all up")
    browser.run(fill_storage)
    browser.sow_border(100)
    expect_soon("With no room", browser.sowings, "1 sowing")
    expect_soon("Complaints", lambda: browser.run("document.querySelector('[role=alert]')"), None)
    expect_next_visit("The present picture", 0, "1 sowing")

    browser.run("localStorage.removeItem('filler')")
    browser.sow_border(300)
    expect_next_visit("What was dug up, once there's room", 3, "3 sowings")
