#!/usr/bin/env -S python3 -B
"""The battery's words and its bar turn red as it comes to say 10 s."""
from chromium import open_tab

INK, GREEN, RED = "rgb(50, 43, 77)", "rgb(47, 181, 131)", "rgb(207, 63, 54)"
BATTERY = """[
    document.querySelector('.battery b').textContent,
    getComputedStyle(document.querySelector('.battery')).color,
    getComputedStyle(document.querySelector('.battery b')).color,
    getComputedStyle(document.querySelector('.battery .bar span')).backgroundColor,
]"""

with open_tab() as tab:
    tab.visit("/?apartment=1", 700, 400)
    tab.take_over_frames()
    tab.press(" ")
    tab.play_frames(1 + 649)

    # Each of these frames is a little over a tick, so that none falls just short of one.
    for frames, ticks, shown in [(9, 6499, ["11 s", INK, INK, GREEN]), (1, 6500, ["10 s", RED, RED, RED])]:
        tab.play_frames(frames, rate=99)
        assert (tab.ticks_played(), tab.evaluate(BATTERY)) == (ticks, shown), tab.evaluate(BATTERY)
