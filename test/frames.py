#!/usr/bin/env -S python3 -B
"""Plays with frames that come at fractions of a millisecond, and reads what the canvas is given."""
from chromium import open_tab

NOTE_WORDS = """
    words = []
    const {fillText} = CanvasRenderingContext2D.prototype
    CanvasRenderingContext2D.prototype.fillText = function (...given) {
        words.push(given[0])
        fillText.apply(this, given)
    }
"""
BATTERY = "parseFloat(document.querySelector('.battery .bar span').style.width)"

with open_tab() as tab:
    tab.visit("/?apartment=5", 844, 390)
    tab.take_over_frames()
    tab.key_down(" ")

    # These 400 gaps come to 242.4 ticks, and would come to 240 if each were rounded.
    tab.evaluate("playFrames(401, 165)")
    ticks = 7500 - round(75 * tab.evaluate(BATTERY))
    assert ticks == 242, ticks

    tab.evaluate("playFrames(69, 10)")
    tab.evaluate(NOTE_WORDS)
    tab.evaluate("playFrames(1, 10)")
    words = tab.evaluate("words")
    shares = ["Living room 17%", "Bedroom 28%", "Kitchen 19%", "Study 0%", "Bathroom 0%"]
    assert words == shares, words
