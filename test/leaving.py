#!/usr/bin/env python3
"""Leaving the page in any way lets go of Vasuki, whatever had him, and the pointer then takes over."""
import itertools
import sys

sys.dont_write_bytecode = True
from browser.chromium import Tab, browser, report

# At 1280 by 800, with the cow sought.
NEAR, MIDDLE, FAR, TRACK = 267.5, 194.4, 121.2, 450.5
LEAD_HIM = "Lead Vasuki twice around the mountain."


# Each of these takes hold of him, and gives the step that would let go.

def by_key(tab):
    tab.key(True)
    return lambda: tab.key(False)


def by_mouse(tab):
    tab.mouse("mouseMoved", FAR, TRACK)
    return lambda: None


def by_dragging(tab):
    tab.mouse("mousePressed", FAR, TRACK, button="left", buttons=1)
    return lambda: tab.mouse("mouseReleased", FAR, TRACK, button="left")


def by_finger(tab):
    tab.touch("touchStart", FAR, TRACK)
    return lambda: tab.touch("touchEnd")


# Each of these leaves and comes back, and the page never hears the release.

def back_and_forward(tab, release):
    tab.go(-1, "/elsewhere")
    release()
    tab.go(1, "/")
    assert tab.run("wasKeptAlive"), "the page was loaded afresh, so nothing was tried"


def onward_and_back(tab, release):
    tab.visit("/elsewhere")
    release()
    tab.go(-1, "/")
    assert tab.run("wasKeptAlive"), "the page was loaded afresh, so nothing was tried"


# Browsers differ in which of these they send, so each has to be enough.

def only_blur(tab, _):
    tab.run("dispatchEvent(new Event('blur'))")


def only_pagehide(tab, _):
    tab.run("dispatchEvent(new PageTransitionEvent('pagehide', { persisted: true }))")


def only_visibilitychange(tab, _):
    tab.run("document.dispatchEvent(new Event('visibilitychange', { bubbles: true }))")


HISTORY = [back_and_forward, onward_and_back]
WAYS = [*HISTORY, only_blur, only_pagehide, only_visibilitychange]


def check_churning(chromium, hold, leave):
    with Tab(chromium, 1280, 800, meetings=6, is_touched=hold is by_finger) as tab:
        release = hold(tab)
        tab.play(1)

        # In a second, the key takes him three quarters of the way.
        drawn_to = (MIDDLE + FAR) / 2 if hold is by_key else FAR
        assert tab.is_marker_at(drawn_to, TRACK), f"he wasn't drawn {hold.__name__}"
        leave(tab, release)
        tab.play(2)
        if not tab.is_marker_at(NEAR, TRACK):
            yield "he isn't hauled back"
        for x in [MIDDLE, FAR]:
            tab.mouse("mouseMoved", x, TRACK)
            tab.play(1)
            if not tab.is_marker_at(x, TRACK):
                yield f"the mouse doesn't draw him to {x}"
        if hold is by_finger and leave in HISTORY:
            tab.touch("touchStart", MIDDLE, TRACK)
            tab.play(1)
            if not tab.is_marker_at(MIDDLE, TRACK):
                yield "a new touch doesn't draw him"


def check_winding(chromium, hold, leave):
    with Tab(chromium, 1280, 800) as tab:
        release = hold(tab)
        tab.play(0.4)
        leave(tab, release)
        tab.play(12)
        if tab.headline() != LEAD_HIM:
            yield "he winds himself"
        tab.visit("/")
        if tab.headline() != LEAD_HIM:
            yield "a reload finds him wound"


with browser() as chromium:
    report([
        f"{hold.__name__}, {leave.__name__}: {failure}"
        for check, hold, leave in [
            *itertools.product([check_churning], [by_key, by_mouse, by_dragging, by_finger], WAYS),
            *itertools.product([check_winding], [by_key], WAYS),
        ]
        for failure in check(chromium, hold, leave)
    ])
