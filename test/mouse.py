#!/usr/bin/env -S python3 -B
"""Plays with several mouse buttons down at once. Only the left one should count."""
import random

from chromium import MOUSE_BUTTONS, open_tab

ONE_BUTTON, MUTE = [".blindfold", "canvas"], "[aria-label=Mute]"


def figures(tab):
    has_fallen = tab.evaluate("Boolean(document.querySelector('.verdict'))")
    return ["fell" if has_fallen else "going", tab.ticks_played(), tab.squares_swept()]


def start_over(tab, target):
    for button in list(tab.mouse_buttons):
        tab.mouse_up(button)
    tab.press("r")
    tab.move_mouse(tab.middle_of(target))


def click(tab):
    tab.mouse_down("left")
    tab.mouse_up("left")


def check_holding(tab, target, other):
    for let_go, expected in [("left", ["going", 500, 105]), (other, ["fell", 350, 87])]:
        start_over(tab, target)
        tab.mouse_down("left")
        tab.play_frames(1 + 30)
        tab.mouse_down(other)
        tab.play_frames(2)
        tab.mouse_up(let_go)
        tab.play_frames(18)
        assert figures(tab) == expected, (target, other, let_go, figures(tab))


def check_tapping(tab):
    start_over(tab, ".blindfold")
    click(tab)
    tab.play_frames(1 + 5)
    tab.mouse_down("right")
    tab.play_frames(5)
    click(tab)
    tab.play_frames(10)
    assert figures(tab) == ["fell", 192, 45], figures(tab)


def is_pressed(tab, selector):
    return tab.evaluate(f"document.querySelector({selector!r}).ariaPressed == 'true'")


def check_interrupted_clicks(tab):
    """Each other button's press and release, in the middle of a click on Mute or a drag onto it."""
    for start in [MUTE, "h1"]:
        for other in ["right", "middle"]:
            start_over(tab, start)
            for interrupt in [tab.mouse_down, tab.mouse_up]:
                was_muted = is_pressed(tab, MUTE)
                tab.move_mouse(tab.middle_of(start))
                tab.mouse_down("left")
                tab.move_mouse(tab.middle_of(MUTE))
                interrupt(other)
                tab.mouse_up("left")
                assert (is_pressed(tab, MUTE) != was_muted) == (start == MUTE), (start, other)
                tab.evaluate("getSelection().empty()")


def check_random_steps(tab, seed, is_tap_mode):
    """The eyes and Mute follow the left button, by a model that knows nothing of the others."""
    rng, steps = random.Random(seed), []
    start_over(tab, "canvas")
    click(tab)
    place, pressed_at, is_shut, is_muted = "canvas", None, False, is_pressed(tab, MUTE)
    for _ in range(60):
        step = rng.choice([*MOUSE_BUTTONS, "left", *ONE_BUTTON, MUTE, "h1"])
        steps.append(step)
        if step not in MOUSE_BUTTONS:
            place = step
            tab.move_mouse(tab.middle_of(place))
        elif step in tab.mouse_buttons:
            tab.mouse_up(step)
            if step == "left" and not is_tap_mode:
                is_shut = False
            if step == "left" and pressed_at == place == MUTE:
                is_muted = not is_muted
        else:
            tab.mouse_down(step)
            if step == "left":
                pressed_at = place
            if step == "left" and place in ONE_BUTTON:
                is_shut = not is_shut
        assert (is_pressed(tab, ".blindfold"), is_pressed(tab, MUTE)) == (is_shut, is_muted), steps


with open_tab() as tab:
    tab.visit("/?apartment=20", 844, 390)
    tab.take_over_frames()
    check_interrupted_clicks(tab)
    for is_tap_mode in [False, True]:
        for seed in range(6):
            check_random_steps(tab, seed, is_tap_mode)
        tab.press("t")

    for target in ONE_BUTTON:
        for other in ["right", "middle"]:
            check_holding(tab, target, other)

    tab.press("t")
    check_tapping(tab)
