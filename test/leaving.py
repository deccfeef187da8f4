#!/usr/bin/env python3
"""A flight that's left comes back paused where it was, with nothing held.

A page test has no cache for Back and Forward, so this plays the built site in a Chromium of its own.
"""
from chromium import READING, play, skip

# `left_at` is the dashboard as it was when the page was first told that the player had gone.
HELPERS = """
  window.dashboard = () => document.querySelector(".dashboard").textContent
  window.frames_for = async ms => {
    await new Promise(done => setTimeout(done, ms))
    for (let i = 0; i < 3; i++) await new Promise(requestAnimationFrame)
  }
  for (const name of ["blur", "pagehide", "visibilitychange"])
    addEventListener(name, () => window.left_at ??= dashboard())
"""


def go(browser, steps):
    history = browser.call("Page.getNavigationHistory", browser.tab)
    entry = history["entries"][history["currentIndex"] + steps]
    browser.call("Page.navigateToHistoryEntry", browser.tab, entryId=entry["id"])
    arrive(browser, entry["url"])


def arrive(browser, address):
    assert browser.comes_to(f"location.href == '{address}' && document.readyState == 'complete'")


def visit(browser, address):
    browser.call("Page.navigate", browser.tab, url=address)
    arrive(browser, address)


def back_and_forward(browser):
    go(browser, -1)
    go(browser, 1)


def away_and_back(browser):
    visit(browser, browser.run("location.href") + "lemon.svg")
    go(browser, -1)


def another_tab(browser):
    other = browser.call("Target.createTarget", url="about:blank")["targetId"]
    assert browser.becomes_true("document.hidden")
    browser.call("Target.closeTarget", targetId=other)
    browser.call("Page.bringToFront", browser.tab)


# Browsers differ in which of these three they send, so each has to be enough alone.
def only_blur(browser):
    browser.run("dispatchEvent(new Event('blur'))")


def only_pagehide(browser):
    browser.run("dispatchEvent(new PageTransitionEvent('pagehide', { persisted: true }))")


def only_visibilitychange(browser):
    for state in ["hidden", "visible"]:
        browser.run(f"""
          for (const [name, value] of [["visibilityState", "{state}"], ["hidden", "{state}" == "hidden"]])
            Object.defineProperty(document, name, {{ value, configurable: true }})
          document.dispatchEvent(new Event("visibilitychange", {{ bubbles: true }}))
        """)


def touch(browser, kind, points):
    browser.call("Input.dispatchTouchEvent", browser.tab, type=kind, touchPoints=points)


# These three start the clock, and return a way to let go.
def nothing(browser):
    browser.waggle()
    return lambda: None


def space(browser):
    browser.key("keyDown", "Space")
    assert browser.becomes_true("reading('Lemonade') < 400")
    return lambda: browser.key("keyUp", "Space")


def finger(browser):
    x, y = (browser.run(f"document.querySelector('.cap').getBoundingClientRect().{side} + 30")
            for side in "xy")
    touch(browser, "touchStart", [{"x": x, "y": y}])
    assert browser.becomes_true("reading('Lemonade') < 400")
    return lambda: touch(browser, "touchCancel", [])


# The page never hears the player let go, since they do that while they're away.
def leave_and_return(browser, leave, hold, watch_ms):
    case = f"after {leave.__name__}, with {hold.__name__} held"
    let_go = hold(browser)
    browser.run("left_at = null")
    leave(browser)
    if not browser.run("'dashboard' in window"):
        skip("This Chromium doesn't keep a page for Back and Forward.")

    browser.run(f"await frames_for({watch_ms})")
    assert browser.run("document.querySelector('dialog') != null"), f"there's no pause {case}"
    assert browser.run("dashboard()") == browser.run("left_at"), f"the flight went on {case}"

    drink = browser.run("reading('Lemonade')")
    browser.run("document.querySelector('dialog .go').click(); await frames_for(100)")
    assert browser.run("document.querySelector('dialog, .held') == null"), f"it's stuck {case}"
    assert browser.run("reading('Lemonade')") >= drink, f"the cap is still lifted {case}"
    let_go()


def start_again(browser):
    browser.press("Escape")
    assert browser.becomes_true("document.querySelector('dialog') != null")
    browser.run("document.querySelectorAll('dialog .choices button')[1].click()")
    assert browser.becomes_true("document.querySelector('dialog') == null")


def check(browser):
    game = browser.run("location.href")
    browser.call("Emulation.setTouchEmulationEnabled", browser.tab, enabled=True)
    visit(browser, game + "lemon.svg")
    visit(browser, game)
    assert browser.becomes_true("document.querySelector('.go') != null")
    browser.run(READING + HELPERS)

    browser.start_flight()
    assert browser.becomes_true("reading('Pressure') >= 2", browser.waggle)
    leave_and_return(browser, back_and_forward, space, 3000)

    for leave in [back_and_forward, away_and_back, another_tab, only_blur, only_pagehide,
                  only_visibilitychange]:
        for hold in [nothing, space, finger]:
            start_again(browser)
            leave_and_return(browser, leave, hold, 150)

    browser.call("Page.reload", browser.tab)
    assert browser.comes_to("document.querySelector('[aria-label=Menu]') != null")


play(check)
