#!/usr/bin/env python3
# The packet, and the one that was dug up before it, outlast a browser that's killed.
import tempfile
import time

from browser import Browser, expect_soon, serve_site

address = serve_site()
with tempfile.TemporaryDirectory(ignore_cleanup_errors=True) as profile:
    with Browser(profile) as browser:
        browser.visit(address)
        for y in [200, 400]:
            browser.sow_border(y)
        browser.click("Dig it all up")
        for y in [100, 300, 500]:
            browser.sow_border(y)
        expect_soon("Before the crash", browser.sowings, "3 sowings")
        tally = browser.tally()
        time.sleep(3)

    with Browser(profile) as browser:
        browser.visit(address)
        expect_soon("After the crash", browser.tally, tally)
        browser.undo(4)
        expect_soon("What was dug up", browser.sowings, "2 sowings")
