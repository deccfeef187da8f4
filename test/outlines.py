#!/usr/bin/env python3
"""With every inch of the kitchen stained, all that's solid keeps its outer outline.

No flight makes that much mess, so this plays the built site in a Chromium of its own, and paints
over the whole of the picture that the stains go on.
"""
from chromium import play

# On a canvas of 2500 by 1450, the whole kitchen shows with one pixel for each unit.
HELPERS = """
  const [width, height] = [2400, 1350]
  const draw_image = CanvasRenderingContext2D.prototype.drawImage
  CanvasRenderingContext2D.prototype.drawImage = function (image, ...rest) {
    window.mural = image
    return draw_image.call(this, image, ...rest)
  }

  // The red, green and blue of each place in the kitchen, added up.
  function brightness(image, ...part) {
    const pen = new OffscreenCanvas(width, height).getContext("2d")
    pen.drawImage(image, ...part, 0, 0, width, height)
    const { data } = pen.getImageData(0, 0, width, height)
    return new Uint16Array(width * height).map((_, i) => data[4 * i] + data[4 * i + 1] + data[4 * i + 2])
  }

  async function look() {
    for (let i = 0; i < 3; i++) await new Promise(requestAnimationFrame)
    return brightness(document.querySelector("canvas"), 50, 50, width, height)
  }

  // Marks the places that can be walked to from the middle of the air, without crossing anything dark.
  function air_of(picture) {
    const air = new Uint8Array(picture.length), waiting = [700 * width + 1500]
    while (waiting.length) {
      const i = waiting.pop(), x = i % width
      if (air[i] || !(picture[i] >= 330)) continue
      air[i] = 1
      waiting.push(i - width, i + width, x > 0 ? i - 1 : i, x < width - 1 ? i + 1 : i)
    }
    return air
  }

  function is_near(i, reach, is_wanted) {
    const x = i % width
    for (let down = -reach; down <= reach; down++)
      for (let across = Math.max(-reach, -x); across <= Math.min(reach, width - 1 - x); across++)
        if (is_wanted(i + down * width + across)) return true
    return false
  }

  const ink = 200
  const places = is_wanted => [...Array(width * height).keys()].filter(is_wanted)
  const describe = some => some.length == 0 ? "" :
    `${some.length} places, such as (${some[0] % width}, ${Math.floor(some[0] / width)})`
"""

# The outlines are found on the mural, which has only the kitchen, so they don't depend on what's
# drawn over it. A coaster or the bottle may lie in front of one.
SURVEY = """
  const clean = await look(), drawn = brightness(mural), air = air_of(drawn)
  const outline = places(i => drawn[i] < ink && clean[i] < ink && is_near(i, 2, j => air[j]))
  const pen = mural.getContext("2d")
  pen.fillStyle = "#ffd21f"
  pen.fillRect(0, 0, width, height)
  const stained = await look()
"""

# The counter's doors, the oven's, the fridge's handle, the radio's dial and the teapot's belly.
FACES = [(660, 1060), (1152, 1150), (2132, 760), (2302, 256), (1842, 695)]


def check(browser):
    browser.start_flight()
    browser.press("Escape")
    for _ in range(2):
        bar = browser.run("document.querySelector('.bar').getBoundingClientRect().height")
        browser.call("Emulation.setDeviceMetricsOverride", browser.tab, width=2500,
                     height=1450 + round(bar), deviceScaleFactor=1, mobile=False)
    browser.run(HELPERS + SURVEY)

    # The edges that face the air come to about 14,500 units.
    assert browser.run("outline.length") > 14_000, "the outlines weren't found"
    hidden = browser.run("describe(outline.filter(i => !is_near(i, 1, j => stained[j] < ink)))")
    assert not hidden, f"stains hide an outline in {hidden}"
    for x, y in FACES:
        assert browser.run(f"stained[{y} * width + {x}]") == 0xff + 0xd2 + 0x1f, \
            f"there's no stain on the face at ({x}, {y})"


play(check)
