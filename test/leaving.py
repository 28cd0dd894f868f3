#!/usr/bin/env python3
"""Leaving the page lets go of Vasuki, though the browser keeps the page alive."""
import sys

sys.dont_write_bytecode = True
from browser.chromium import Tab, browser, report

# At 1280 by 800, with the cow sought.
NEAR, FAR, TRACK = 267.5, 121.2, 450.5
LEAD_HIM = "Lead Vasuki twice around the mountain."


def leave_with_key_held(tab, seconds):
    tab.key(True)
    tab.play(seconds)
    tab.go(-1, "/elsewhere")
    tab.key(False)
    tab.go(1, "/")
    assert tab.run("wasKeptAlive"), "the page was loaded afresh, so nothing was tried"


def check_churning(chromium):
    with Tab(chromium, 1280, 800, meetings=6) as tab:
        leave_with_key_held(tab, 1)
        tab.play(2)
        if not tab.is_marker_at(NEAR, TRACK):
            yield "he isn't hauled back"
        for x in [(NEAR + FAR) / 2, FAR]:
            tab.mouse("mouseMoved", x, TRACK)
            tab.play(1)
            if not tab.is_marker_at(x, TRACK):
                yield f"the mouse doesn't draw him to {x}"


def check_winding(chromium):
    with Tab(chromium, 1280, 800) as tab:
        leave_with_key_held(tab, 0.4)
        tab.play(12)
        if tab.headline() != LEAD_HIM:
            yield "he winds himself"
        tab.visit("/")
        if tab.headline() != LEAD_HIM:
            yield "a reload finds him wound"


with browser() as chromium:
    report([*check_churning(chromium), *check_winding(chromium)])
