#!/usr/bin/env python3
"""The kitchen and its stains outlast a reset of the graphics driver, which wipes every canvas.

A page test can't cause one, so this plays the built site in a Chromium of its own, and crashes
that browser's GPU process.
"""
from chromium import play, skip

# `look` copies the canvas to read it, since reading it directly would move it off the GPU.
HELPERS = """
  window.resets = 0
  document.querySelector("canvas").addEventListener("contextrestored", () => resets++)
  window.look = async () => {
    for (let i = 0; i < 5; i++) await new Promise(requestAnimationFrame)
    const canvas = document.querySelector("canvas")
    const pen = new OffscreenCanvas(canvas.width, canvas.height).getContext("2d")
    pen.drawImage(canvas, 0, 0)
    return pen.getImageData(0, 0, canvas.width, canvas.height).data
  }
  window.changed = (one, other, slack) =>
    one.filter((value, i) => Math.abs(value - other[i]) > slack).length / one.length
"""


def check(browser):
    browser.start_flight()
    browser.run(HELPERS)

    # Spray the wall behind the bottle, pause, and let the camera come to rest.
    assert browser.becomes_true("reading('Pressure') > 3", browser.waggle)
    browser.key("keyDown", "ArrowUp")
    assert browser.becomes_true("reading('Lemonade') < 360")
    browser.key("keyDown", "Escape")
    assert browser.becomes_true("changed(await look(), await look(), 0) == 0")
    browser.run("window.before = await look()")

    browser.call("Browser.crashGpuProcess")
    if not browser.becomes_true("resets > 0"):
        skip("This Chromium doesn't keep its canvases on the GPU.")
    difference = "changed(before, await look(), 16)"
    assert browser.becomes_true(f"{difference} < 0.0002"), \
        f"{browser.run(difference):.2%} of the picture was lost in the reset"


play(check)
