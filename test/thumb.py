#!/usr/bin/env python3
"""A thumb on the near flag's pennant reaches Vasuki, and not "Try another first"."""
import sys

sys.dont_write_bytecode = True
from browser.chromium import Tab, browser, report

THUMB_RADIUS = 22

# For each window: where the near flag stands, and how many pixels a pixel of a draw takes.
PHONES = {
    (375, 553): (293.3, 283.4, 0.831),
    (360, 568): (281.4, 287.3, 0.797),
    (414, 620): (324.3, 326.4, 0.922),
    (320, 568): (249.6, 277.6, 0.704),
    (390, 800): (305.2, 410.5, 0.866),
    (568, 320): (194.2, 172.4, 0.504),
}

BUTTON = "document.querySelector('.another')?.getBoundingClientRect().toJSON()"


def tap(tab, x, y):
    tab.run("""void (window.clicked = new Promise(resolve => {
      addEventListener("click", () => resolve(true), true);
      setTimeout(() => resolve(false), 10_000);
    }))""")
    tab.touch("touchStart", x, y, radius=THUMB_RADIUS)
    tab.touch("touchEnd")

    # The click comes a little after the touch.
    assert tab.run("clicked"), f"a tap at {x}, {y} made no click"
    tab.play(0.4)


def check_drag(tab, x, y, size):
    tab.touch("touchStart", x + 8 * size, y - 35 * size, radius=THUMB_RADIUS)
    for draw in [30, 60, 100]:
        tab.touch("touchMove", x - draw * size, y - 35 * size, radius=THUMB_RADIUS)
        tab.play(0.2)
    tab.play(0.4)
    if not tab.is_marker_at(x - 100 * size, y):
        yield "a drag from the pennant doesn't draw him"
    tab.touch("touchEnd")


def check_taps(tab, x, y, size):
    tap(tab, x + 8 * size, y - 35 * size)
    if not tab.headline().startswith("Something vast"):
        yield "a tap on the pennant puts the elephant off"
        return

    button = tab.run(BUTTON)
    tap(tab, button["x"] + button["width"] / 2, button["y"] + button["height"] / 2)
    if not tab.headline().startswith("Something is rooted"):
        yield "a tap on the button doesn't bring the tree"


def check(chromium, width, height):
    x, y, size = PHONES[width, height]

    # Each has its own tab, since a tap just after a drag makes no click.
    for check_gesture in [check_drag, check_taps]:
        with Tab(chromium, width, height, meetings=12, is_touched=True) as tab:
            for is_down in [True, False] * 8:
                tab.key(is_down)
                tab.play(0.6)
            tab.play(2)
            assert tab.is_marker_at(x, y) and tab.run(BUTTON), f"no flag or button at {width} by {height}"
            yield from check_gesture(tab, x, y, size)


with browser() as chromium:
    report([
        f"{width} by {height}: {failure}"
        for width, height in PHONES
        for failure in check(chromium, width, height)
    ])
