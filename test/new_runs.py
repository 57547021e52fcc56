#!/usr/bin/env -S python3 -B
"""However a new run is begun, and wherever the page had been scrolled, it's as when it loaded."""
from chromium import open_tab

PLACES = """[...document.querySelectorAll('header, .gauges, canvas, .blindfold')]
    .map(element => Math.round(element.getBoundingClientRect().y))"""


def in_play(tab):
    tab.press(" ")


def after_a_fall(tab):
    tab.key_down(" ")
    tab.play_frames(37)
    tab.wait_for("document.querySelector('.verdict')")


def taps(*selectors):
    def tap_each(tab):
        for selector in selectors:
            tab.wait_for(f"document.querySelector({selector + ':enabled'!r})")
            tab.tap(selector)
    return tap_each


# Each way has the address that it leads to.
WAYS = {
    "R": (lambda tab: tab.press("r"), "/?apartment=20"),
    "Start over": (taps("[aria-label='Start over']"), "/?apartment=20"),
    "the switch": (taps("[aria-label='Deep clean']"), "/?apartment=20&mode=deep"),
    "the list": (taps("[aria-haspopup]", ".door:nth-child(21)"), "/?apartment=21"),
}
VERDICT_WAYS = {
    "Try again": (taps(".verdict button"), "/?apartment=20"),
    "Next apartment": (taps(".verdict .primary"), "/?apartment=21"),
}

with open_tab() as tab:
    tab.add_touch_screen()
    faults, tried = [], 0
    for screen in [(375, 553), (360, 640), (390, 800)]:
        as_loaded = {}
        for address in {address for _, address in WAYS.values()}:
            tab.visit(address, *screen)
            as_loaded[address] = tab.evaluate(PLACES)

        for scene, ways in [(in_play, WAYS), (after_a_fall, WAYS | VERDICT_WAYS)]:
            for name, (begin, address) in ways.items():
                tab.visit("/?apartment=20", *screen)
                tab.take_over_frames()
                scene(tab)
                tab.evaluate("scrollTo(0, 1000)")
                begin(tab)
                tab.wait_for("document.querySelector('.ready')")
                tried += 1
                if tab.evaluate(PLACES) != as_loaded[address]:
                    faults.append(f"{name}, {scene.__name__}, at {screen}: {tab.evaluate(PLACES)}")

    assert not faults, f"{len(faults)} of {tried} went wrong:\n" + "\n".join(faults)
