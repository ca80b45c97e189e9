#!/usr/bin/env python3
"""What the page shows by color or shading can still be seen in high contrast, light and dark."""
import json

from support.chromium import open_tab

# Counts the pixels that differ between two pictures by a contrast of 3 to 1, which is WCAG's least.
COUNT_CHANGES = """async (...pictures) => {
  const linear = value => ((value / 255 + 0.055) / 1.055) ** 2.4
  const [before, after] = await Promise.all(pictures.map(async picture => {
    const image = await createImageBitmap(new Blob([Uint8Array.from(atob(picture), it => it.charCodeAt(0))]))
    const pen = new OffscreenCanvas(image.width, image.height).getContext('2d')
    pen.drawImage(image, 0, 0)
    const {data} = pen.getImageData(0, 0, image.width, image.height)
    return Array.from({length: data.length / 4}, (_, i) =>
      0.05 + 0.2126 * linear(data[4 * i]) + 0.7152 * linear(data[4 * i + 1]) + 0.0722 * linear(data[4 * i + 2]))
  }))
  return before.filter((light, i) => Math.max(light / after[i], after[i] / light) >= 3).length
}"""
LEAST_PIXELS = 12
HIDE = "it.style.visibility = 'hidden'", "it.style.visibility = ''"

faults = []


def open_in_contrast(tab, scheme, room, **device):
    tab.open_fresh(room, **device)
    features = {"forced-colors": "active", "prefers-color-scheme": scheme, "prefers-reduced-motion": "reduce"}
    tab.call("Emulation.setEmulatedMedia", features=[{"name": k, "value": v} for k, v in features.items()])


def picture(tab, box):
    tab.run("document.getAnimations().forEach(animation => animation.finish())")
    clip = {"x": box["x"] - 4, "y": box["y"] - 4, "width": box["width"] + 8, "height": box["height"] + 8, "scale": 1}
    return tab.call("Page.captureScreenshot", clip=clip)["data"]


def shows(tab, selector, change, back):
    """Whether a change to the element, which the scripts call `it`, can be seen."""
    box = tab.box(selector)
    pictures = []
    for script in [change, back]:
        tab.run(f"(it => {{ {script} }})(document.querySelector({selector!r}))")
        pictures.append(picture(tab, box))
    return tab.run(f"({COUNT_CHANGES})(...{json.dumps(pictures)})") >= LEAST_PIXELS


def is_struck(tab, selector):
    """Whether anything is left to see of a number once its digit is a blank."""
    text = f"document.querySelector({selector!r}).firstChild.data"
    digit = tab.run(text)
    tab.run(f"{text} = '\\u00a0'")
    is_seen = shows(tab, selector, *HIDE)
    tab.run(f"{text} = {digit!r}")
    return is_seen


def check_lengths(tab, scheme):
    for button, wanted in [("Cross out 3", [3]), ("Restore 3", [])]:
        tab.click(button)
        struck = [length for length in range(3, 8) if is_struck(tab, f".length:nth-child({length - 2}) b")]
        if struck != wanted:
            faults.append(f"{scheme}: after {button}, {struck} are struck through")


with open_tab() as tab:
    for scheme in ["light", "dark"]:
        open_in_contrast(tab, scheme, "ballroom")
        tab.click(*["Hint", "Mark it for me"] * 14, ".strip.log-0")
        check_lengths(tab, scheme)

assert not faults, "\n".join(["", *faults])
