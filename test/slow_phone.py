#!/usr/bin/env python3
"""A double tap takes no hint, however slow or busy the page is. In a page test, work takes no time."""
import time
from chromium import open_tab

TAP = [("touchStart", [{"x": 305, "y": 585}]), ("touchEnd", [])]


def tap_over_hint(tab):
    for kind, points in TAP:
        tab.send("Input.dispatchTouchEvent", type=kind, touchPoints=points)
    tab.call("() => new Promise(requestAnimationFrame)")


def double_tap(tab):
    """Returns how many milliseconds passed from the parcel's opening to the second tap."""
    tab.load()
    tab.press("Postbag")
    tab.call("""() => {
        const next = name => new Promise(done => addEventListener(name, () => done(performance.now())))
        window.opened = next('click')
        window.gap = opened.then(async start => await next('touchstart') - start)
    }""")
    tab.send("Emulation.setCPUThrottlingRate", rate=3)
    tap_over_hint(tab)
    tab.call("() => opened")
    tab.send("Emulation.setCPUThrottlingRate", rate=1)
    tap_over_hint(tab)
    return tab.call("() => gap")


def double_tap_while_busy(tab):
    """The page hears both fingers come down before it hears the first one's click."""
    tab.load()
    tab.press("Postbag")
    tab.call("() => new Promise(done => setTimeout(done, 300))")
    tab.post("Runtime.evaluate", expression="for (const end = Date.now() + 1000; Date.now() < end; ) {}")
    for kind, points in TAP * 2:
        time.sleep(0.06)
        tab.post("Input.dispatchTouchEvent", type=kind, touchPoints=points)
    tab.call("() => new Promise(requestAnimationFrame)")


def expect_only_a_later_tap_to_count(tab):
    for tally in [["0 of 6", "108"], ["1 of 6", "97"]]:
        tab.call("() => new Promise(done => setTimeout(done, 1500))")
        shown = tab.texts(".tally dd")
        assert shown == tally, f"Parcel 8 shows {shown}, and not {tally}."
        tap_over_hint(tab)


with open_tab() as tab:
    tab.send("Emulation.setTouchEmulationEnabled", enabled=True)
    tab.resize(390, 750)
    assert any(double_tap(tab) < 400 for _ in range(10)), "This machine is too busy to tap twice in time."
    expect_only_a_later_tap_to_count(tab)
    double_tap_while_busy(tab)
    expect_only_a_later_tap_to_count(tab)
