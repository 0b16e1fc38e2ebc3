#!/usr/bin/env python3
# The page goes on answering while a large picture is saved. A page test's clock stands still while
# the page works, so it can't tell.
import json

from browser import expect_soon, open_page, packet_key

queue = ["grandmother", "teenager", "mother", "father", "baby", "uncle"]


def steaming_border(y):
    steps = [{"x": 30 + 6 * i, "y": y, "water": 75 if i in (10, 31, 52) else 0} for i in range(125)]
    return {"queue": queue, "spacing": "border", "steps": steps}


packet = json.dumps({"strokes": [steaming_border(10 * i) for i in range(60)]})
first_script = f"localStorage['{packet_key}'] = '{packet}'" + """
  addEventListener("keydown", event => window.lastKey = event, true)

  window.timeFrames = () => {
    const start = performance.now()
    let last = start, longest = 0
    const frame = () => {
      longest = Math.max(longest, performance.now() - last)
      last = performance.now()
      requestAnimationFrame(frame)
    }
    frame()
    window.longestStall = () => longest / (last - start)
  }
"""

with open_page(first_script=first_script) as browser:
    expect_soon("The packet", browser.sowings, "60 sowings")
    browser.run("document.querySelector('button.primary').focus()")
    browser.click("Save as a picture")
    browser.click("Dig it all up")

    browser.call("Input.dispatchKeyEvent", type="keyDown", key="s", code="KeyS", modifiers=2)
    expect_soon("Ctrl+S is kept from the browser", lambda: browser.run("lastKey.defaultPrevented"), True)

    # This is a share of the whole wait, so that it holds on a slow machine too.
    browser.run("timeFrames()")
    browser.take_download()
    if (share := browser.run("longestStall()")) > 0.25:
        raise SystemExit(f"The page stood still for {share:.0%} of the wait.")
