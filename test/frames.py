#!/usr/bin/env -S python3 -B
"""Plays with frames that come at fractions of a millisecond, and reads what the canvas is given."""
from chromium import open_tab

NOTE_WORDS = """
    words = []
    const {fillText} = CanvasRenderingContext2D.prototype
    CanvasRenderingContext2D.prototype.fillText = function (...given) {
        words.push(given[0])
        fillText.apply(this, given)
    }
"""

with open_tab() as tab:
    tab.visit("/?apartment=5", 844, 390)
    tab.take_over_frames()
    tab.key_down(" ")

    # These 400 gaps come to 242.4 ticks, and would come to 240 if each were rounded.
    tab.play_frames(401, rate=165)
    ticks = tab.ticks_played()
    assert ticks == 242, ticks

    tab.play_frames(69)
    tab.evaluate(NOTE_WORDS)
    tab.play_frames(1)
    words = tab.evaluate("words")
    shares = ["Living room 17%", "Bedroom 28%", "Kitchen 19%", "Study 0%", "Bathroom 0%"]
    assert words == shares, words
