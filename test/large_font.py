#!/usr/bin/env python3
"""Every button shows whole and in its own place, whatever the size of the browser's font."""
import random
from chromium import open_tab
from saves import SHORT_DELIVERY

# Lists what's wrong with the buttons. Those in a dialog may need it to be scrolled down.
FAULTS = """() => {
    const dialog = document.querySelector('dialog')
    const faults = []
    const holds = (outer, inner) => outer.left - 1 <= inner.left && inner.right <= outer.right + 1
        && outer.top - 1 <= inner.top && inner.bottom <= outer.bottom + 1
    const box = element => element.getBoundingClientRect()
    const contents = element => {
        const range = document.createRange()
        range.selectNodeContents(element)
        return range.getBoundingClientRect()
    }

    for (const frame of document.querySelectorAll('html, .panel, dialog')) {
        if (frame.scrollWidth > frame.clientWidth) faults.push(`${frame.localName} scrolls sideways`)
        frame.scrollTo(0, 0)
    }

    for (const button of (dialog ?? document).querySelectorAll('button')) {
        if (dialog) button.scrollIntoView({block: 'nearest'})
        const name = button.ariaLabel ?? button.textContent
        const {x, y, width, height} = box(button)
        const place = box(button.closest('.stage, .panel, .game > header, dialog'))
        const spots = [[0.1, 0.5], [0.9, 0.5], [0.5, 0.1], [0.5, 0.9]]
        const hits = spots.map(([across, down]) => document.elementFromPoint(x + across * width, y + down * height))
        if (!holds(new DOMRect(0, 0, innerWidth, innerHeight), box(button))) faults.push(`${name} is off the screen`)
        else if (!holds(place, box(button))) faults.push(`${name} is out of its place`)
        else if (!hits.every(hit => button.contains(hit))) faults.push(`${name} is covered`)
        if (!holds(box(button), contents(button))) faults.push(`${name} doesn't hold its label`)
    }

    const [line, tools] = [document.querySelector('.remark > span'), document.querySelector('.tools')]
    if (box(line).bottom > box(tools).top + 1) faults.push('the line under the parcel runs into the buttons')
    const helped = document.querySelector('.helped')
    if (helped && box(helped).top > box(helped.parentElement).top + box(helped).height / 2) faults.push('Helped wraps')
    const canvas = box(document.querySelector('canvas'))
    const is_tiny = Math.max(innerWidth, innerHeight) < 550
    if (!is_tiny && Math.min(canvas.width, canvas.height) < 60) faults.push('there is no room for the parcel')
    return faults
}"""


def faults_at(tab, sizes):
    found = []
    for font, width, height in sizes:
        tab.send("Page.setFontSizes", fontSizes={"standard": font})
        tab.resize(width, height)
        has_touch = rng.random() < 0.5  # The look gives a finger larger buttons.
        tab.send("Emulation.setTouchEmulationEnabled", enabled=has_touch)
        assert tab.call("() => getComputedStyle(document.documentElement).fontSize") == f"{font}px"
        if faults := tab.call(FAULTS):
            found.append(f"With a font of {font} at {width} by {height}{', by touch' * has_touch}: {', '.join(faults)}.")
    return found


LAPTOPS_AND_PHONES = [
    (1280, 720), (1366, 768), (1536, 864), (1920, 1080), (1366, 650), (1024, 600), (768, 1024),
    (390, 800), (360, 640), (360, 560), (844, 390), (640, 360), (568, 320),
]
rng = random.Random(1)


def sizes():
    """Small windows are drawn most often, since that's where the layouts change."""
    drawn = []
    for _ in range(40):
        widest, tallest = rng.choice([600, 1000, 1920]), rng.choice([700, 1200])
        drawn.append((rng.randint(16, 24), rng.randint(360, widest), rng.randint(360, tallest)))
    return [(font, *window) for font in [16, 20, 24] for window in LAPTOPS_AND_PHONES] + drawn


def screens(tab):
    """Brings up the fullest screen of each kind in turn."""
    tab.load(SHORT_DELIVERY)
    tab.press("Unwrap")
    yield "An unaided receipt"
    tab.press("Wrap it up")
    tab.press("Start over")
    assert len(tab.texts(".tool")) == 8
    yield "Eight buttons"
    tab.press("How to play")
    yield "How to play"

    tab.load('{"current":119,"entries":[[118,{"mark":"first_class","unaided":"delivered"}]]}')
    for _ in range(8):
        tab.press("Hint")
    yield "A helped receipt"
    for label in ["Wrap it up", "Start over", "Nudge", "Soot"]:
        tab.press(label)
    assert len(tab.texts(".tool")) == len(tab.texts(".snail")) == 8
    yield "Eight snails"
    tab.press("Postbag")
    yield "The postbag"


with open_tab() as tab:
    tab.send("Emulation.setEmulatedMedia", features=[{"name": "prefers-reduced-motion", "value": "reduce"}])
    found = [f"{screen}: {fault}" for screen in screens(tab) for fault in faults_at(tab, sizes())]
    assert not found, "\n".join([f"{len(found)} layouts have faults."] + found)
