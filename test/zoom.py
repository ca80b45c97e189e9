#!/usr/bin/env python3
"""Two fingers zoom the page wherever they land, even if the first has begun to drag."""
from support.chromium import open_tab


def touch(tab, kind, *points):
    fingers = [{"id": number, "x": x, "y": y} for number, (x, y) in enumerate(points)]
    tab.call("Input.dispatchTouchEvent", type=kind, touchPoints=fingers)
    tab.settle()


def middle(tab, selector):
    box = tab.box(selector)
    return box["x"] + box["width"] / 2, box["y"] + box["height"] / 2


def labels(tab):
    return tab.run("[...document.querySelectorAll('[role=gridcell]')].map(cell => cell.ariaLabel)")


with open_tab() as tab:
    for size in [(390, 780), (844, 340)]:
        for first, second, drag in [
            (".bubble", ".logs", 0),
            ("#cell-4-4", "#cell-5-4", 0),
            ("#cell-4-4", "#cell-5-4", 60),
            ("#cell-4-4", ".bubble", 0),
            (".bubble", "#cell-4-4", 0),
        ]:
            tab.open_fresh("ballroom", *size, is_phone=True)
            before = labels(tab)
            (x1, y1), (x2, y2) = middle(tab, first), middle(tab, second)
            touch(tab, "touchStart", (x1 - drag, y1))
            for left in reversed(range(0, drag, 10)):
                touch(tab, "touchMove", (x1 - left, y1))
            assert (labels(tab) != before) == first.startswith("#cell"), "one finger marks the room"
            touch(tab, "touchStart", (x1, y1), (x2, y2))
            for step in range(10, 160, 10):
                spread = step if x1 < x2 else -step
                touch(tab, "touchMove", (x1 - spread, y1), (x2 + spread, y2))
            touch(tab, "touchEnd")
            case = f"{first} and {second} at {size}, after a drag of {drag}"
            assert tab.run("visualViewport.scale") > 1.1, f"no zoom from {case}"
            assert labels(tab) == before, f"marks from {case}"
