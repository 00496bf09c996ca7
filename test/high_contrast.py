#!/usr/bin/env python3
"""With forced colors, light or dark, each button can be read, and those that are on stand out."""
from chromium import open_tab

# Measures a button in a picture of the window. Gives the color behind it, and the contrast of each of
# its words and icons.
MEASURE = """async (index, png) => {
    const bytes = Uint8Array.from(atob(png), letter => letter.charCodeAt(0))
    const picture = await createImageBitmap(new Blob([bytes]))
    const pen = new OffscreenCanvas(picture.width, picture.height).getContext('2d')
    pen.drawImage(picture, 0, 0)
    const linear = level => level < 11 ? level / 3294 : ((level / 255 + 0.055) / 1.055) ** 2.4
    const brightnesses = ({x, y, width, height}) => {
        const {data} = pen.getImageData(x + 1, y + 2, width - 2, height - 4), all = []
        for (let i = 0; i < data.length; i += 4) {
            all.push(0.05 + 0.2126 * linear(data[i]) + 0.7152 * linear(data[i + 1]) + 0.0722 * linear(data[i + 2]))
        }
        return all.sort((one, other) => one - other)
    }
    const contrast = box => { const all = brightnesses(box); return all.at(-1) / all[0] }

    const button = (document.querySelector('dialog') ?? document).querySelectorAll('button')[index]
    const parts = [...button.querySelectorAll('svg')].map(icon => ['its icon', contrast(icon.getBoundingClientRect())])
    const texts = document.createTreeWalker(button, NodeFilter.SHOW_TEXT), range = document.createRange()
    while (texts.nextNode()) {
        range.selectNode(texts.currentNode)
        if (!/[a-z!]/.test(range.toString())) continue
        for (const box of range.getClientRects()) parts.push([`"${range}"`, contrast(box)])
    }
    const face = brightnesses(button.getBoundingClientRect())
    return {ground: face[face.length >> 1], parts}
}"""

BUTTONS = """() => [...(document.querySelector('dialog') ?? document).querySelectorAll('button')].map(button => {
    const {x, y} = button.getBoundingClientRect()
    const is_on = button.ariaPressed == 'true' || button.ariaCurrent == 'true'
    return {name: button.ariaLabel ?? button.textContent, x, y, is_on, is_disabled: button.disabled}
})"""


def faults_on_screen(tab):
    picture = tab.send("Page.captureScreenshot")["data"]
    buttons = [{**button, **tab.call(MEASURE, i, picture)} for i, button in enumerate(tab.call(BUTTONS))]
    usual = next(button["ground"] for button in buttons if not button["is_on"])
    for button in buttons:
        for part, contrast in button["parts"]:
            # The last two are WCAG's. It sets none for a disabled button.
            least = 1.5 if button["is_disabled"] else 3 if part == "its icon" else 4.5
            if contrast < least:
                yield f"{button['name']}: {part} has a contrast of {contrast:.1f}"
        stands_out = max(button["ground"] / usual, usual / button["ground"]) >= 3
        if stands_out != button["is_on"]:
            yield f"{button['name']}: it looks {'on' if stands_out else 'off'}, but isn't"


def screens(tab):
    tab.load()
    yield "Sound on"
    tab.press("Sound")
    yield "Sound off"


found = []
with open_tab() as tab:
    tab.resize(1280, 800)
    for theme in ["light", "dark"]:
        media = {"forced-colors": "active", "prefers-color-scheme": theme, "prefers-reduced-motion": "reduce"}
        tab.send("Emulation.setEmulatedMedia", features=[{"name": name, "value": media[name]} for name in media])
        found += [f"{screen}, {theme}. {fault}" for screen in screens(tab) for fault in faults_on_screen(tab)]
assert not found, "\n".join([f"There are {len(found)} faults."] + found)
