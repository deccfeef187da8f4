#!/usr/bin/env python3
"""The key in S's usual place drops the mint, unless it types R and so takes a new bottle.

A page test has only a US keyboard, so this plays the built site in a Chromium of its own.
"""
from chromium import play

MINT = "document.querySelector('.dashboard .mint dd').textContent"


def spills_and_mint_after(browser, letter):
    """Presses that key in a new flight, on a keyboard where it types `letter`."""
    browser.start_flight()
    assert browser.becomes_true("reading('Pressure') > 0.3", browser.waggle)
    for kind in ["keyDown", "keyUp"]:
        browser.call("Input.dispatchKeyEvent", browser.tab, type=kind, code="KeyS", key=letter,
                     windowsVirtualKeyCode=ord(letter.upper()))

    browser.press("Escape")
    assert browser.becomes_true("document.querySelector('dialog') != null")
    outcome = (browser.run("reading('Spills')"), browser.run(MINT))
    browser.run("document.querySelectorAll('dialog .choices button')[2].click()")
    assert browser.becomes_true("document.querySelector('[aria-label=Menu]') != null")
    return outcome


def check(browser):
    for layout, letter, expected in [("Colemak", "r", (1, "Ready")), ("Dvorak", "o", (0, "Used"))]:
        outcome = spills_and_mint_after(browser, letter)
        assert outcome == expected, f"on {layout}, the spills and the mint are {outcome}"


play(check)
