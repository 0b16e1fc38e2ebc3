#!/usr/bin/env python3
# The packet, and the one that was dug up before it, outlast a browser that's killed.
import time

from browser import expect_soon, new_profile, open_page

with new_profile() as profile:
    with open_page(profile) as browser:
        for y in [200, 400]:
            browser.sow_border(y)
        browser.click("Dig it all up")
        for y in [100, 300, 500]:
            browser.sow_border(y)
        expect_soon("Before the crash", browser.sowings, "3 sowings")
        tally = browser.tally()
        time.sleep(3)

    with open_page(profile) as browser:
        expect_soon("After the crash", browser.tally, tally)
        browser.undo(4)
        expect_soon("What was dug up", browser.sowings, "2 sowings")
