#!/usr/bin/env python3
"""Each press of Hint announces the hint once. A page test can't tell new words from the same old ones."""
from support.chromium import open_tab

# A screen reader says what's put into a live region, so this notes each one that gets something.
LISTEN = """
  window.heard = []
  new MutationObserver(changes => {
    const regions = changes
      .filter(change => change.type == 'characterData' || change.addedNodes.length > 0)
      .map(({target}) => (target.closest ? target : target.parentElement)?.closest('[role=status], [aria-live]'))
    for (const region of new Set(regions)) if (region?.textContent) heard.push(region.textContent)
  }).observe(document.body, {subtree: true, childList: true, characterData: true})
"""


def heard(tab):
    tab.settle()
    return sorted(tab.run("heard.splice(0)"))


def check_first_hint(tab):
    tab.open_fresh("hallway")
    tab.run(LISTEN)
    for press in range(3):
        tab.click("Hint")
        words = heard(tab)
        assert words == [
            "Ringed to mark as floor: row 4, column 3; row 4, column 2. Ringed to mark as furniture: row 4, column 1.",
            "Run 1 of log A is 2: that much floor, and then a bump.",
        ], f"press {press + 1} announced {words}"
        assert tab.run("document.querySelectorAll('.ring').length") == 3
        assert tab.run("document.querySelector('[aria-label=Undo]').disabled")


def hold_h(tab):
    for is_repeat in [False, True, True]:
        tab.call("Input.dispatchKeyEvent", type="keyDown", key="h", autoRepeat=is_repeat)
        tab.settle()
    tab.call("Input.dispatchKeyEvent", type="keyUp", key="h")


def check_any_hint(tab, room, asking, meanwhile):
    """Whatever the hint, and whatever was done with it up, a press says it and its rings, and no more."""
    tab.open_fresh(room)
    tab.click(*asking, "Hint")
    hint = tab.run("document.querySelector('.bubble p').textContent")
    tab.click(*meanwhile)
    rings = tab.run("document.querySelector('.rings').textContent")
    tab.run(LISTEN)
    for press in [lambda: tab.click("Hint"), lambda: hold_h(tab)]:
        press()
        words = heard(tab)
        assert words == sorted([hint, rings]), f"in {room}, after {asking} and {meanwhile}, it announced {words}"


with open_tab() as tab:
    check_first_hint(tab)
    for room, asking, meanwhile in [
        ("hallway", [], ["#cell-2-3"]),  # A step that's partly marked.
        ("hallway", ["#cell-0-3"], []),  # A mistake.
        ("hallway", ["#cell-0-3", "Try", "Try"], []),  # A locked mistake.
        ("hallway", ["#cell-0-0", "Try"], ["#cell-0-0"]),  # A step behind a word about a lock.
        ("ballroom", [], [".strip.log-2"]),  # A step about another log than the chosen one.
        ("ballroom", ["Hint", "Mark it for me"] * 14, []),  # A step about the furniture.
    ]:
        check_any_hint(tab, room, asking, meanwhile)
