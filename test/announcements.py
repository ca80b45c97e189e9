#!/usr/bin/env python3
"""Each press of Hint announces the hint once. A page test can't tell new words from the same old ones."""
from support.chromium import open_tab

# A screen reader says what's put into a live region, so this notes each one that gets something.
LISTEN = """
  window.heard = []
  new MutationObserver(changes => {
    const regions = changes
      .filter(change => change.type == 'characterData' || change.addedNodes.length > 0)
      .map(({target}) => (target.closest ? target : target.parentElement)?.closest('[role=status], [aria-live]'))
    for (const region of new Set(regions)) if (region?.textContent) heard.push(region.textContent)
  }).observe(document.body, {subtree: true, childList: true, characterData: true})
"""


def heard(tab):
    tab.settle()
    return sorted(tab.run("heard.splice(0)"))


with open_tab() as tab:
    tab.open_fresh("hallway")
    tab.run(LISTEN)
    for press in range(3):
        tab.click("Hint")
        words = heard(tab)
        assert words == [
            "Ringed to mark as floor: row 4, column 3; row 4, column 2. Ringed to mark as furniture: row 4, column 1.",
            "Run 1 of log A is 2: that much floor, and then a bump.",
        ], f"press {press + 1} announced {words}"
        assert tab.run("document.querySelectorAll('.ring').length") == 3
        assert tab.run("document.querySelector('[aria-label=Undo]').disabled")
