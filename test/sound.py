#!/usr/bin/env -S python3 -B
"""Listens to runs in a browser that allows no sound until a key, a click or a lifted finger."""
from chromium import open_tab

# A note that's started while the sound is suspended is kept, and plays whenever that ends.
LISTEN = """
    notes = []
    const start = OscillatorNode.prototype.start
    OscillatorNode.prototype.start = function (time) {
        notes.push(this.context.state == 'running' ? 'heard' : 'late')
        start.call(this, time)
    }
"""


def finger(tab, is_down):
    tab.call("Input.dispatchTouchEvent", type="touchStart" if is_down else "touchEnd",
             touchPoints=[{"x": 100, "y": 150}] if is_down else [])


def notes_of_a_run(tab, hand):
    hand(tab, True)
    tab.wait_for("document.querySelector('.verdict')")
    notes = tab.evaluate("notes.splice(0)")
    hand(tab, False)
    return notes


with open_tab("--autoplay-policy=document-user-activation-required") as tab:
    tab.visit("/?apartment=20", 700, 400)
    tab.evaluate(LISTEN)
    notes = notes_of_a_run(tab, finger)
    assert "late" not in notes, notes
