#!/usr/bin/env -S python3 -B
"""Listens to runs in a browser that allows no sound until a key, a click or a lifted finger."""
import contextlib

from chromium import open_tab

# A note that's started while the sound is suspended is kept, and plays whenever that ends.
LISTEN = """
    notes = []
    const start = OscillatorNode.prototype.start
    OscillatorNode.prototype.start = function (time) {
        notes.push(this.context.state == 'running' ? 'heard' : 'late')
        start.call(this, time)
    }
"""


@contextlib.contextmanager
def space(tab):
    tab.key_down(" ")
    yield
    tab.key_up(" ")


@contextlib.contextmanager
def mouse(tab):
    tab.move_mouse(tab.middle_of("canvas"))
    tab.mouse_down("left")
    yield
    tab.mouse_up("left")


@contextlib.contextmanager
def finger(tab):
    tab.put_finger(1, tab.middle_of("canvas"))
    yield
    tab.lift_finger(1)


def notes_of_a_run(tab, hand):
    with hand(tab):
        tab.wait_for("document.querySelector('.verdict')")
        return tab.evaluate("notes.splice(0)")


# In this apartment a covered robot bumps once, and falls with a wail and six thuds.
EVERY_NOTE = ["heard"] * 8

# Each run has the keys that are pressed before it, the hand that holds the button, and its notes.
for runs in [
    [("", space, EVERY_NOTE), ("rm", space, [])],
    [("", mouse, EVERY_NOTE)],
    [("", finger, []), ("r", finger, EVERY_NOTE)],
    [("m", space, []), ("rm", space, EVERY_NOTE)],
]:
    with open_tab("--autoplay-policy=document-user-activation-required") as tab:
        tab.visit("/?apartment=20", 700, 400)
        tab.evaluate(LISTEN)
        for keys, hand, expected in runs:
            for key in keys:
                tab.key_down(key)
            notes = notes_of_a_run(tab, hand)
            assert notes == expected, f"after {keys!r}, with {hand.__name__}: {notes}"

# In a deep clean of this apartment, a robot that's left alone docks within three seconds.
PITCHES = """
    pitches = []
    const {setValueAtTime} = AudioParam.prototype
    AudioParam.prototype.setValueAtTime = function (value, time) {
        if (value > 1) pitches.push(value)
        return setValueAtTime.call(this, value, time)
    }
"""
BUMP, SQUEAK, DOCKING, CHIME = 150, 700, [220, 440], [659, 784, 1047]

with open_tab() as tab:
    tab.visit("/?apartment=20&mode=deep", 700, 400)
    tab.evaluate(PITCHES)
    tab.press(" ")
    tab.wait_for("document.querySelector('.bin b').textContent != '0%'")
    pitches = [pitch for pitch in tab.evaluate("pitches") if pitch not in (BUMP, SQUEAK)]
    assert pitches == DOCKING, pitches

# In this deep clean, the stars come at 37.01 s and 43.79 s, and the fall at 72.07 s.
with open_tab() as tab:
    tab.visit("/?apartment=1&mode=deep", 700, 400)
    tab.evaluate(PITCHES)
    tab.take_over_frames()
    tab.press(" ")
    tab.play_frames(1 + 60)
    tab.key_down(" ")
    for frames, chimes in [(310, 0), (1, 1), (66, 1), (1, 2), (283, 2)]:
        tab.play_frames(frames)
        pitches = [pitch for pitch in tab.evaluate("pitches") if pitch in CHIME]
        assert pitches == CHIME * chimes, (frames, pitches)

    assert tab.evaluate("document.querySelector('.verdict h2').textContent") == "Those were the stairs"
