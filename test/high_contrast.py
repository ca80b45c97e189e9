#!/usr/bin/env python3
"""What the page shows by color or shading can still be seen in high contrast, light and dark."""
import itertools
import json

from support.chromium import open_tab

# Counts the pixels that differ between two pictures by a contrast of 3 to 1, which is WCAG's least.
COUNT_CHANGES = """async (...pictures) => {
  const linear = value => ((value / 255 + 0.055) / 1.055) ** 2.4
  const [before, after] = await Promise.all(pictures.map(async picture => {
    const image = await createImageBitmap(new Blob([Uint8Array.from(atob(picture), it => it.charCodeAt(0))]))
    const pen = new OffscreenCanvas(image.width, image.height).getContext('2d')
    pen.drawImage(image, 0, 0)
    const {data} = pen.getImageData(0, 0, image.width, image.height)
    return Array.from({length: data.length / 4}, (_, i) =>
      0.05 + 0.2126 * linear(data[4 * i]) + 0.7152 * linear(data[4 * i + 1]) + 0.0722 * linear(data[4 * i + 2]))
  }))
  return before.filter((light, i) => Math.max(light / after[i], after[i] / light) >= 3).length
}"""
LEAST_PIXELS = 12
HIDE = "it.style.visibility = 'hidden'", "it.style.visibility = ''"

faults = []


def set_contrast(tab, scheme):
    tab.set_media({"forced-colors": "active", "prefers-color-scheme": scheme})
    tab.settle()


def picture(tab, box):
    tab.run("document.getAnimations().forEach(animation => animation.finish())")
    clip = {"x": box["x"] - 4, "y": box["y"] - 4, "width": box["width"] + 8, "height": box["height"] + 8, "scale": 1}
    return tab.call("Page.captureScreenshot", clip=clip)["data"]


def differ(tab, *pictures):
    return tab.run(f"({COUNT_CHANGES})(...{json.dumps(pictures)})") >= LEAST_PIXELS


def shows(tab, selector, change, back):
    """Whether a change to the element, which the scripts call `it`, can be seen."""
    box = tab.box(selector)
    pictures = []
    for script in [change, back]:
        tab.run(f"(it => {{ {script} }})(document.querySelector({selector!r}))")
        pictures.append(picture(tab, box))
    return differ(tab, *pictures)


def shows_without_digit(tab, selector):
    """Whether anything is left to see of a number once its digit is a blank."""
    text = f"document.querySelector({selector!r}).firstChild.data"
    digit = tab.run(text)
    tab.run(f"{text} = '\\u00a0'")
    is_seen = shows(tab, selector, *HIDE)
    tab.run(f"{text} = {digit!r}")
    return is_seen


def check_lengths(tab, scheme):
    for button, wanted in [("Cross out 3", [3]), ("Restore 3", [])]:
        tab.click(button)
        struck = [length for length in range(3, 8) if shows_without_digit(tab, f".length:nth-child({length - 2}) b")]
        if struck != wanted:
            faults.append(f"{scheme}: after {button}, {struck} are struck through")


def check_state(tab, scheme, selector, attribute, *values):
    """Each of an attribute's values looks different from each of the others. None leaves it out."""
    def set_to(value):
        return f"it.removeAttribute({attribute!r})" if value is None else f"it.setAttribute({attribute!r}, {value!r})"

    was = tab.run(f"document.querySelector({selector!r}).getAttribute({attribute!r})")
    for one, other in itertools.combinations(values, 2):
        if not shows(tab, selector, set_to(one), set_to(other)):
            faults.append(f"{scheme}: {selector} looks the same with {attribute} {one} and {other}")
    tab.run(f"(it => {set_to(was)})(document.querySelector({selector!r}))")


def check_controls(tab, scheme):
    """Every icon of a control that can be pressed is visible, and so is every control's focus."""
    tab.call("Input.dispatchKeyEvent", type="keyDown", key="Shift")
    controls = "button:enabled:not([role=gridcell], [aria-disabled=true]), #cell-0-0, #cell-0-8, #cell-1-1"
    names = tab.run(f"""[...document.querySelectorAll({controls!r})].filter(it => it.checkVisibility())
        .map((it, number) => (it.dataset.number = number, it.ariaLabel ?? it.textContent))""")
    for number, name in enumerate(names):
        control = f"[data-number='{number}']"
        if tab.run(f"!!document.querySelector({control!r} + ' > svg')") and not shows(tab, f"{control} > svg", *HIDE):
            faults.append(f"{scheme}: the icon of {name} can't be seen")
        if not shows(tab, control, "it.focus()", "it.blur()"):
            faults.append(f"{scheme}: the focus on {name} can't be seen")


def check_ballroom(tab, scheme):
    tab.open_fresh("ballroom")
    tab.click(*["Hint", "Mark it for me"] * 14, "Hint", ".strip.log-0")
    room = tab.box(".cells")
    usual = picture(tab, room)
    set_contrast(tab, scheme)
    if differ(tab, usual, picture(tab, room)):
        faults.append(f"{scheme}: the room's picture has changed")

    check_lengths(tab, scheme)
    check_controls(tab, scheme)
    for chosen in [".segmented button", ".strip.log-1"]:
        check_state(tab, scheme, chosen, "aria-pressed", "true", "false")
    for entry in [".strip.log-0 .entry", ".strip.log-1 .entry"]:
        check_state(tab, scheme, entry, "data-outcome", None, "bumped", "waiting", "bumped_early")
        check_state(tab, scheme, entry, "data-outcome", None, "missed_bump")


def check_changes(tab, scheme):
    """Chromium can leave stale colors in an element that has just begun or ceased to keep its own."""
    tab.open_fresh("ballroom")
    set_contrast(tab, scheme)
    for target in [".strip.log-3", "Furniture", "#cell-4-4", ".strip.log-0", "Undo"]:
        tab.click(target)
        box = tab.box("main")
        changed = picture(tab, box)
        tab.set_media({})
        tab.settle()
        set_contrast(tab, scheme)
        if differ(tab, changed, picture(tab, box)):
            faults.append(f"{scheme}: some colors are stale after {target}")


def check_solved_room(tab, scheme):
    tab.open_fresh("boot-room", 390, 780, is_phone=True)
    set_contrast(tab, scheme)
    while tab.run("!document.querySelector('.solved')"):
        tab.click("Hint", "Mark it for me")

    tab.click(".strip.log-1")
    if not shows_without_digit(tab, ".revealed"):
        faults.append(f"{scheme}: a number that was under the tail looks like any other")
    check_state(tab, scheme, ".raise", "aria-pressed", "true", "false")
    tab.click("Inventory")
    if not shows(tab, ".tick", *HIDE):
        faults.append(f"{scheme}: a found piece's tick can't be seen")

    tab.click("Rooms")
    check_state(tab, scheme, ".tile", "aria-current", "page", None)
    if not shows(tab, ".clean", *HIDE):
        faults.append(f"{scheme}: a clean room's paw can't be seen")


with open_tab() as tab:
    for scheme in ["light", "dark"]:
        check_ballroom(tab, scheme)
        check_changes(tab, scheme)
        check_solved_room(tab, scheme)

assert not faults, "\n".join(["", *faults])
