#!/usr/bin/env python3
# The picture comes back after the browser has wiped its canvases.
import time
import zlib
from tempfile import TemporaryDirectory

from browser import Browser, expect_soon, serve_site

# Does what Chromium does when the GPU is reset, since the tests' machine may not have one.
graphics = """
  const pens = new Set(), { getContext } = HTMLCanvasElement.prototype
  HTMLCanvasElement.prototype.getContext = function (...args) {
    const pen = getContext.apply(this, args)
    pens.add(pen)
    return pen
  }

  window.resetGraphics = () => {
    const lost = [...pens]
    for (const pen of lost) pen.reset()
    for (const name of ["contextlost", "contextrestored"]) {
      for (const pen of lost) pen.canvas.dispatchEvent(new Event(name))
    }
  }
"""


def checksums(browser, selector):
    pictures = browser.run(f"[...document.querySelectorAll('{selector}')].map(it => it.toDataURL())")
    assert pictures
    return [zlib.crc32(picture.encode()) for picture in pictures]


def once_settled(read):
    for _ in range(30):
        earlier = read()
        time.sleep(1)
        if read() == earlier:
            return earlier
    raise SystemExit("The picture keeps changing.")


with TemporaryDirectory(ignore_cleanup_errors=True) as profile, Browser(profile) as browser:
    browser.visit(serve_site(), first_script=graphics)
    browser.sow_border(300)
    before = once_settled(lambda: checksums(browser, "#plants"))
    browser.run("resetGraphics()")
    expect_soon("The plants", lambda: checksums(browser, "#plants"), before)
