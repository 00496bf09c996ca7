#!/usr/bin/env python3
"""A double tap takes no hint, however long its parcel takes to make. In a page test, that takes no time."""
import time
from chromium import open_tab


def tap_over_hint(tab, moment):
    """The tap carries its own time, so a busy machine can't make it late."""
    time.sleep(max(moment - time.time(), 0))
    tab.call("() => { window.lifted = new Promise(done => addEventListener('touchend', done)) }")
    for kind, points in [("touchStart", [{"x": 305, "y": 585}]), ("touchEnd", [])]:
        tab.send("Input.dispatchTouchEvent", type=kind, touchPoints=points, timestamp=moment)
    tab.call("async () => { await lifted; await new Promise(requestAnimationFrame) }")


with open_tab() as tab:
    tab.send("Emulation.setTouchEmulationEnabled", enabled=True)
    tab.resize(390, 750)
    tab.load()
    tab.press("Postbag")
    tab.call("() => { window.opened = new Promise(done => addEventListener('click', () => done(Date.now()))) }")
    tab.send("Emulation.setCPUThrottlingRate", rate=3)
    tap_over_hint(tab, time.time())
    opened = tab.call("() => opened") / 1000
    tab.send("Emulation.setCPUThrottlingRate", rate=1)
    for delay, tally in [(0.25, ["0 of 6", "108"]), (1.25, ["1 of 6", "97"])]:
        tap_over_hint(tab, opened + delay)
        shown = tab.texts(".tally dd")
        assert shown == tally, f"A tap {delay} s after parcel 8 opened left {shown}, and not {tally}."
