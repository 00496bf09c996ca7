#!/usr/bin/env python3
"""Every button shows whole and in its own place, whatever the size of the browser's font."""
from chromium import open_tab

SHORT_DELIVERY = '{"entries":[[1,{"trails":[[2,2,3,3,3,3],[0,1,1,0,1,1,2,3],[2,2]],"is_helped":false}]]}'

# Lists what's wrong with the buttons. Those in a dialog may need it to be scrolled down.
FAULTS = """() => {
    const dialog = document.querySelector('dialog')
    const faults = []
    const holds = (outer, inner) => outer.left - 1 <= inner.left && inner.right <= outer.right + 1
        && outer.top - 1 <= inner.top && inner.bottom <= outer.bottom + 1
    const box = element => element.getBoundingClientRect()
    const contents = element => {
        const range = document.createRange()
        range.selectNodeContents(element)
        return range.getBoundingClientRect()
    }

    for (const frame of document.querySelectorAll('html, .panel, dialog')) {
        if (frame.scrollWidth > frame.clientWidth) faults.push(`${frame.localName} scrolls sideways`)
        frame.scrollTo(0, 0)
    }

    for (const button of (dialog ?? document).querySelectorAll('button')) {
        if (dialog) button.scrollIntoView({block: 'nearest'})
        const name = button.ariaLabel ?? button.textContent
        const {x, y, width, height} = box(button)
        const place = box(button.closest('.stage, .panel, .game > header, dialog'))
        const spots = [[0.1, 0.5], [0.9, 0.5], [0.5, 0.1], [0.5, 0.9]]
        const hits = spots.map(([across, down]) => document.elementFromPoint(x + across * width, y + down * height))
        if (!holds(new DOMRect(0, 0, innerWidth, innerHeight), box(button))) faults.push(`${name} is off the screen`)
        else if (!holds(place, box(button))) faults.push(`${name} is out of its place`)
        else if (!hits.every(hit => button.contains(hit))) faults.push(`${name} is covered`)
        if (!holds(box(button), contents(button))) faults.push(`${name} doesn't hold its label`)
    }

    const [line, tools] = [document.querySelector('.remark > span'), document.querySelector('.tools')]
    if (box(line).bottom > box(tools).top + 1) faults.push('the line under the parcel runs into the buttons')
    const canvas = box(document.querySelector('canvas'))
    if (Math.min(canvas.width, canvas.height) < 60) faults.push('there is no room for the parcel')
    return faults
}"""


def faults_at(tab, sizes):
    found = []
    for font, width, height in sizes:
        tab.send("Page.setFontSizes", fontSizes={"standard": font})
        tab.resize(width, height)
        assert tab.call("() => getComputedStyle(document.documentElement).fontSize") == f"{font}px"
        if faults := tab.call(FAULTS):
            found.append(f"With a font of {font} at {width} by {height}: {', '.join(faults)}.")
    return found


with open_tab() as tab:
    tab.send("Emulation.setEmulatedMedia", features=[{"name": "prefers-reduced-motion", "value": "reduce"}])
    tab.load(SHORT_DELIVERY)
    tab.press("Start over")
    assert len(tab.texts(".tool")) == 8
    windows = [(1280, 720), (1366, 768), (1536, 864), (390, 800)]
    found = faults_at(tab, [(font, *window) for font in [24, 20] for window in windows])
    assert not found, "\n" + "\n".join(found)
