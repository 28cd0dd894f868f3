#!/usr/bin/env python3
"""The beads show how often the holes have met, in a high contrast theme too."""
import itertools
import json
import sys

sys.dont_write_bytecode = True
from browser.chromium import Tab, browser, report

# The colors down the middle of each bead, inside its ring, and those of the ring and of the page.
READ_BEADS = """async picture => {
  const bytes = Uint8Array.from(atob(picture), letter => letter.charCodeAt(0));
  const image = await createImageBitmap(new Blob([bytes]));
  const context = new OffscreenCanvas(image.width, image.height).getContext("2d");
  context.drawImage(image, 0, 0);
  const color = (x, y) => [...context.getImageData(x, y, 1, 1).data.slice(0, 3)];
  return [...document.querySelectorAll(".tally span")].map(bead => {
    const box = bead.getBoundingClientRect(), x = box.x + box.width / 2, top = Math.round(box.y);
    const inside = Array.from({ length: box.height - 2 }, (_, i) => color(x, top + 1 + i));
    return { inside, ring: color(x, top), page: color(x, top - 2) };
  });
}"""


def differ(a, b):
    return sum(abs(one - other) for one, other in zip(a, b)) > 200


def thirds_shown(tab):
    picture = tab.call("Page.captureScreenshot")["data"]
    beads = tab.run(f"({READ_BEADS})({json.dumps(picture)})")
    assert all(differ(bead["ring"], bead["page"]) for bead in beads), "a ring can't be seen"
    return [
        round(3 * sum(differ(color, bead["page"]) for color in bead["inside"]) / len(bead["inside"]))
        for bead in beads
    ]


def check(chromium, meetings):
    expected = ([3] * (meetings // 3) + [meetings % 3] + [0] * 7)[:7]

    # The beads are smaller on a sideways phone.
    for width, height, is_touched in [(1280, 800, False), (568, 320, True)]:
        with Tab(chromium, width, height, meetings=meetings, is_touched=is_touched) as tab:
            for forced, scheme in itertools.product(["none", "active"], ["dark", "light"]):
                tab.call("Emulation.setEmulatedMedia", features=[
                    {"name": "forced-colors", "value": forced},
                    {"name": "prefers-color-scheme", "value": scheme},
                ])
                if (shown := thirds_shown(tab)) != expected:
                    yield f"{width} wide, {scheme}, forced colors {forced}: {meetings} shown as {shown}"


with browser() as chromium:
    # Between them, these have each bead both empty and full, and every share of one.
    report([failure for meetings in [0, 2, 10, 20, 21] for failure in check(chromium, meetings)])
