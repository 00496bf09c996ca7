#!/usr/bin/env python3
"""With forced colors, light or dark, each button can be read, and those that are on stand out."""
from chromium import open_tab
from saves import BASIL_CUT_OFF, SHORT_DELIVERY

# Measures each button in a picture of the window: the brightness of its face, and the contrast of each
# of its words and icons. Edges are left out, so that what's beside a part can't lend it any.
MEASURE = """async png => {
    const bytes = Uint8Array.from(atob(png), letter => letter.charCodeAt(0))
    const picture = await createImageBitmap(new Blob([bytes]))
    const pen = new OffscreenCanvas(picture.width, picture.height).getContext('2d', {willReadFrequently: true})
    pen.drawImage(picture, 0, 0)
    const linear = level => level < 11 ? level / 3294 : ((level / 255 + 0.055) / 1.055) ** 2.4
    const brightnesses = ({x, y, width, height}) => {
        const {data} = pen.getImageData(x + 0.2 * width, y + 0.2 * height, 0.6 * width + 1, 0.6 * height)
        return Float64Array.from({length: data.length / 4}, (_, i) => {
            const [red, green, blue] = [...data.slice(4 * i, 4 * i + 3)].map(linear)
            return 0.05 + 0.2126 * red + 0.7152 * green + 0.0722 * blue
        }).sort()
    }
    const contrast = box => { const all = brightnesses(box); return all.at(-1) / all[0] }

    return [...(document.querySelector('dialog') ?? document).querySelectorAll('button')].map(button => {
        const parts = [...button.querySelectorAll('svg')].map(icon => ['an icon', contrast(icon.getBoundingClientRect())])
        const texts = document.createTreeWalker(button, NodeFilter.SHOW_TEXT), range = document.createRange()
        while (texts.nextNode()) {
            range.selectNode(texts.currentNode)
            if (!/[a-z!]/.test(range.toString())) continue
            for (const box of range.getClientRects()) parts.push([`"${range}"`, contrast(box)])
        }

        const box = button.getBoundingClientRect(), face = brightnesses(box)
        return {
            name: button.ariaLabel ?? button.textContent,
            is_on: button.ariaPressed == 'true' || button.ariaCurrent == 'true',
            spot: {x: box.x + 10, y: box.y + 10},
            face: face[face.length >> 1],
            parts,
        }
    })
}"""


def measure(tab, pointer):
    tab.send("Input.dispatchMouseEvent", type="mouseMoved", **pointer)
    return tab.call(MEASURE, tab.send("Page.captureScreenshot")["data"])


def faults_on_screen(tab):
    """The pointer rests on nothing, and then on each button that's on."""
    buttons = measure(tab, {"x": 0, "y": 0})
    usual = next(button["face"] for button in buttons if not button["is_on"])
    hovered = [measure(tab, button["spot"])[i] for i, button in enumerate(buttons) if button["is_on"]]
    for button in buttons + hovered:
        for part, contrast in button["parts"]:
            if contrast < (3 if part == "an icon" else 4.5):  # These are WCAG's.
                yield f"{button['name']}: {part} has a contrast of {contrast:.1f}"
        stands_out = max(button["face"] / usual, usual / button["face"]) >= 3
        if stands_out != button["is_on"]:
            yield f"{button['name']}: it looks {'on' if stands_out else 'off'}, but isn't"


def screens(tab):
    tab.load()
    yield "Sound on"
    tab.press("Sound")
    yield "Sound off"
    tab.press("Sound")
    yield "Sound on again"
    tab.press("How to play")
    yield "How to play"
    tab.load(BASIL_CUT_OFF)
    tab.press("Basil")
    assert tab.texts(".cut-off b") == ["Basil"]
    yield "A snail that's cut off"
    tab.press("Postbag")
    yield "The postbag"
    tab.load(SHORT_DELIVERY)
    tab.press("Bertie")
    yield "Snails that are home"
    tab.press("Unwrap")
    yield "The receipt"
    tab.press("Postbag")
    yield "A postmark"


found = []
with open_tab() as tab:
    tab.resize(1280, 800)
    for theme in ["light", "dark"]:
        media = {"forced-colors": "active", "prefers-color-scheme": theme, "prefers-reduced-motion": "reduce"}
        tab.send("Emulation.setEmulatedMedia", features=[{"name": name, "value": media[name]} for name in media])
        for screen in screens(tab):
            found += [f"{screen}, {theme}. {fault}" for fault in sorted(set(faults_on_screen(tab)))]
assert not found, "\n".join([f"There are {len(found)} faults."] + found)
