#!/usr/bin/env python3
"""Undo takes back each of the last 2,000 moves in turn, whatever they were, on the last parcel."""
import random
from chromium import open_tab

MOVES = 2000
KEYS = ["ArrowUp", "ArrowDown", "ArrowLeft", "ArrowRight"] * 10 + ["n"] * 4 + ["g", "g", "h", "b"]

HELPERS = """() => {
    const tool = label => [...document.querySelectorAll('.tool')].find(it => it.textContent == label)
    const trails = () => JSON.parse(localStorage.progress).entries[0][1].trails
    const steps = () => trails().flatMap((trail, snail) => trail.map(heading => `${snail}:${heading}`))
    const position = () => steps() + document.querySelector('.tally').textContent
    const act = async deed => {
        if (deed == 'Start over' || deed == 'Undo') tool(deed).click()
        else document.querySelector('main').dispatchEvent(new KeyboardEvent('keydown', {key: deed, bubbles: true}))
        await null
        tool('Wrap it up')?.click()
        await null
        return position()
    }
    window.play = async deeds => {
        const positions = []
        for (const deed of deeds) positions.push(await act(deed))
        return positions
    }
}"""

with open_tab() as tab:
    rng = random.Random(1)
    tab.load('{"current":120}')
    tab.call(HELPERS)

    # The first class gives Put back something to do.
    positions = tab.call("deeds => play(deeds)", ["h"] * 8)[-1:]
    while len(positions) <= MOVES:
        for position in tab.call("deeds => play(deeds)", ["Start over"] + rng.choices(KEYS, k=200)):
            if position != positions[-1]:
                positions.append(position)

    for count, position in enumerate(tab.call("deeds => play(deeds)", ["Undo"] * MOVES), 1):
        assert position == positions[-1 - count], f"Undo number {count} didn't take back its move."
