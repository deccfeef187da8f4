#!/usr/bin/env python3
"""With the sound off the game is silent, and with it on the jet can be heard.

A page test has no ears, so this plays the built site in a Chromium of its own, and measures all
that's sent to the speakers.
"""
from chromium import play

# `peak` is the loudest sample so far, and `heard` counts the seconds that have been measured.
METER = """
  window.peak = 0
  window.heard = 0
  const connect = AudioNode.prototype.connect
  const meters = new Map()
  function meter_of(context) {
    if (meters.has(context)) return meters.get(context)
    const meter = context.createScriptProcessor(4096, 1, 1)
    meter.onaudioprocess = ({ inputBuffer }) => {
      peak = Math.max(peak, ...inputBuffer.getChannelData(0).map(Math.abs))
      heard += inputBuffer.duration
    }
    connect.call(meter, context.destination)
    meters.set(context, meter)
    return meter
  }
  AudioNode.prototype.connect = function (to, ...rest) {
    return connect.call(this, to == this.context.destination ? meter_of(this.context) : to, ...rest)
  }
"""

# A hiss that's turned down dies away, but never quite reaches nothing.
FAINT = 0.0001


def listen(browser, seconds):
    until = browser.run("heard") + seconds
    assert browser.becomes_true(f"heard > {until}"), "the browser isn't playing any sound"
    return browser.run("peak")


def falls_silent(browser):
    listen(browser, 1)
    browser.run("peak = 0")
    return listen(browser, 0.5) < FAINT


def check(browser):
    browser.run(METER)
    browser.start_flight()
    browser.press("m")

    # A new bottle would play a tune, and then it would fizz, and dribble without lifting off.
    assert browser.becomes_true("reading('Pressure') > 0.3", browser.waggle)
    browser.press("r")
    assert browser.becomes_true("reading('Spills') == 1 && reading('Pressure') == 0.3")
    assert browser.becomes_true("reading('Pressure') > 0.3", browser.waggle)
    browser.key("keyDown", "ArrowUp")
    assert browser.becomes_true("reading('Lemonade') < 395")
    assert listen(browser, 0.5) == 0, "something sounded with the sound off"

    browser.press("m")
    assert browser.becomes_true("peak > 0.01"), "the jet didn't sound with the sound on"
    browser.press("m")
    assert falls_silent(browser), "the jet went on sounding after the sound was turned off"

    browser.press("m")
    assert browser.becomes_true("peak > 0.01"), "the jet didn't sound again"
    browser.press("Escape")
    browser.press("m")
    browser.press("m")
    assert falls_silent(browser), "something sounded in a pause"


play(check)
