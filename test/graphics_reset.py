#!/usr/bin/env python3
# The picture comes back after the browser has wiped its canvases.
import time
import zlib

from browser import expect_soon, open_page

# Does what Chromium does when the GPU is reset, since the tests' machine may not have one.
graphics = """
  const pens = new Set(), { getContext } = HTMLCanvasElement.prototype
  HTMLCanvasElement.prototype.getContext = function (...args) {
    const pen = getContext.apply(this, args)
    pens.add(pen)
    return pen
  }

  window.resetGraphics = () => {
    const lost = [...pens]
    for (const pen of lost) pen.reset()
    for (const name of ["contextlost", "contextrestored"]) {
      for (const pen of lost) pen.canvas.dispatchEvent(new Event(name))
    }
  }
"""

save_and_reset_midway = """
  const button = document.querySelector("button.primary")
  new MutationObserver((_, observer) => {
    if (!button.textContent.includes("2 of 5")) return
    observer.disconnect()
    resetGraphics()
  }).observe(button, { subtree: true, childList: true, characterData: true })
  button.click()
"""


def every_canvas():
    pictures = browser.run("[...document.querySelectorAll('canvas')].map(it => it.toDataURL())")
    return [zlib.crc32(picture.encode()) for picture in pictures]


# The water is never still, so this keeps to the left of the packet.
def behind_the_shower():
    pixels = browser.run("""
      document.querySelector('#spray').getContext('2d').getImageData(0, 0, 250, 800).data.join()
    """)
    return zlib.crc32(pixels.encode())


def once_settled(read):
    for _ in range(30):
        earlier = read()
        time.sleep(1)
        if read() == earlier:
            return earlier
    raise SystemExit("The picture keeps changing.")


def expect_to_outlast_reset(what, read):
    before = once_settled(read)
    browser.run("resetGraphics()")
    expect_soon(what, read, before)


with open_page(first_script=graphics) as browser:
    expect_to_outlast_reset("An empty packet", every_canvas)

    for y in range(100, 600, 100):
        browser.sow_border(y)
    at_snapshot = once_settled(every_canvas)
    browser.sow_border(500)
    expect_to_outlast_reset("A sown packet", every_canvas)
    browser.click("Undo")
    expect_soon("An Undo after a reset", every_canvas, at_snapshot)

    browser.click("Save as a picture")
    undisturbed = zlib.crc32(browser.take_download())
    browser.run(save_and_reset_midway)
    saved = zlib.crc32(browser.take_download())
    expect_soon("A picture that was being saved", lambda: saved, undisturbed, seconds=0)

    browser.mouse("mousePressed", 30, 250)
    browser.mouse("mouseMoved", 782, 250)
    expect_to_outlast_reset("A stroke under way", behind_the_shower)
