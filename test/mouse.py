#!/usr/bin/env -S python3 -B
"""Plays with several mouse buttons down at once. Only the left one should count."""
from chromium import open_tab

FIGURES = """[
    document.querySelector('.verdict') ? 'fell' : 'going',
    7500 - Math.round(75 * parseFloat(document.querySelector('.battery .bar span').style.width)),
    parseInt(document.querySelector('.total p span').textContent),
]"""


def start_over(tab, target):
    for button in list(tab.mouse_buttons):
        tab.mouse_up(button)
    tab.press("r")
    tab.move_mouse(tab.middle_of(target))


def play(tab, tenths):
    tab.evaluate(f"playFrames({tenths}, 10)")


def click(tab):
    tab.mouse_down("left")
    tab.mouse_up("left")


# A run's first frame only starts its clock.
def check_holding(tab, target, other):
    for let_go, figures in [("left", ["going", 500, 105]), (other, ["fell", 350, 87])]:
        start_over(tab, target)
        tab.mouse_down("left")
        play(tab, 1 + 30)
        tab.mouse_down(other)
        play(tab, 2)
        tab.mouse_up(let_go)
        play(tab, 18)
        assert tab.evaluate(FIGURES) == figures, (target, other, let_go, tab.evaluate(FIGURES))


def check_tapping(tab):
    start_over(tab, ".blindfold")
    click(tab)
    play(tab, 1 + 5)
    tab.mouse_down("right")
    play(tab, 5)
    click(tab)
    play(tab, 10)
    assert tab.evaluate(FIGURES) == ["fell", 192, 45], tab.evaluate(FIGURES)


with open_tab() as tab:
    tab.visit("/?apartment=20", 844, 390)
    tab.take_over_frames()
    for target in [".blindfold", "canvas"]:
        for other in ["right", "middle"]:
            check_holding(tab, target, other)

    tab.press("t")
    check_tapping(tab)
