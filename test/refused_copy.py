#!/usr/bin/env python3
"""If the browser refuses to copy a link, the page says so, and the link is still in its box.

A page test's clipboard never refuses, so this plays the built site in a Chromium of its own.
"""
import json

from chromium import play

CODE = "lemonade.430.1000-cream_soda.740.800-breeze"
RECORDS = json.dumps({"routes": {CODE: {"ticks": 3200, "lemons": 3}}})
NOTICE = "document.querySelector('.share [role=status]').textContent"


def check(browser):
    page = browser.run("location.href")
    browser.call("Browser.setPermission", permission={"name": "clipboard-write"}, setting="denied")
    browser.run(f"localStorage['lemonade-lander'] = '{RECORDS}'")
    browser.run("location.hash = 'cream_soda.740.800-lemonade.430.1000-breeze'")
    browser.call("Page.reload", browser.tab)
    assert browser.comes_to("document.querySelector('.share button') != null")

    browser.run("document.querySelector('.share button').click()")
    assert browser.becomes_true(f"{NOTICE} != ''")
    notice = browser.run(NOTICE)
    assert notice == "This browser wouldn't copy it. Copy it from the box.", notice
    assert browser.run("document.querySelector('#link').value") == f"{page}#{CODE}"


play(check)
