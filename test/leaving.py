#!/usr/bin/env python3
"""A flight that's left comes back paused where it was, with nothing held.

A page test has no cache for Back and Forward, so this plays the built site in a Chromium of its own.
"""
from chromium import READING, play, skip

# `left_at` is the dashboard as it was when the page was first told that the player had gone.
HELPERS = """
  window.dashboard = () => document.querySelector(".dashboard").textContent
  window.frames_for = async ms => {
    await new Promise(done => setTimeout(done, ms))
    for (let i = 0; i < 3; i++) await new Promise(requestAnimationFrame)
  }
  for (const name of ["blur", "pagehide", "visibilitychange"])
    addEventListener(name, () => window.left_at ??= dashboard())
"""


def go(browser, steps):
    history = browser.call("Page.getNavigationHistory", browser.tab)
    entry = history["entries"][history["currentIndex"] + steps]
    browser.call("Page.navigateToHistoryEntry", browser.tab, entryId=entry["id"])
    arrive(browser, entry["url"])


def arrive(browser, address):
    assert browser.becomes_true(f"location.href == '{address}' && document.readyState == 'complete'")


def come_from_another_page(browser):
    game = browser.run("location.href")
    for address in [game + "lemon.svg", game]:
        browser.call("Page.navigate", browser.tab, url=address)
        arrive(browser, address)
    assert browser.becomes_true("document.querySelector('.go') != null")
    browser.run(READING + HELPERS)


def check(browser):
    come_from_another_page(browser)
    browser.start_flight()
    assert browser.becomes_true("reading('Pressure') >= 2", browser.waggle)
    browser.key("keyDown", "Space")
    assert browser.becomes_true("reading('Lemonade') < 400")
    browser.run("left_at = null")
    go(browser, -1)
    browser.key("keyUp", "Space")
    go(browser, 1)
    if not browser.run("'dashboard' in window"):
        skip("This Chromium doesn't keep a page for Back and Forward.")

    browser.run("await frames_for(3000)")
    assert browser.run("document.querySelector('dialog') != null"), "the flight isn't paused"
    assert browser.run("dashboard()") == browser.run("left_at"), "the flight went on"

    drink = browser.run("reading('Lemonade')")
    browser.run("document.querySelector('dialog .go').click(); await frames_for(300)")
    assert browser.run("reading('Lemonade')") == drink, "the cap is still lifted"


play(check)
