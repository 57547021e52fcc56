#!/usr/bin/env -S python3 -B
"""Whatever the other hand has down, a tap on any control does just what it does alone."""
from chromium import open_tab

TAPPING, OTHER = 1, 2

# In Tap mode, a press of the red button that's lost or counted twice shows afterward.
RESET = """(async () => {
    const click = async selector => {
        document.querySelector(selector)?.click()
        await new Promise(resolve => setTimeout(resolve))
    }
    for (const selector of [
        'dialog header button', '[aria-label=Mute][aria-pressed=true]',
        '.tap-mode[aria-pressed=false]', '.modes button', '[aria-label="Start over"]',
    ]) await click(selector)
    if (location.search != '?apartment=20') {
        await click('[aria-haspopup]')
        await click('.door:nth-child(20)')
    }
    scrollTo(0, 0)

    // Or else the next key would bring up its tooltip, over another button.
    document.activeElement.blur()
})()"""
SHOWN = """[
    document.querySelector('main').innerText,
    ...[...document.querySelectorAll('[aria-pressed]')].map(button => button.ariaPressed),
]"""


def in_play(tab):
    tab.press(" ")
    tab.play_frames(2)


def at_the_list(tab):
    in_play(tab)
    tab.evaluate("document.querySelector('[aria-haspopup]').click()")


def after_a_fall(tab):
    tab.press(" ")
    tab.press(" ")
    tab.play_frames(37)
    tab.wait_for("document.querySelector('.verdict button:enabled')")


# The controls are found on the page, so that a new one is tried too. One door stands for all.
SCENES = [
    (in_play, "main button, canvas"),
    (at_the_list, "dialog button:not(.door), .door:first-child"),
    (after_a_fall, ".verdict button"),
]


def rests_on(selector):
    return lambda tab: tab.put_finger(OTHER, tab.middle_of(selector))


def rests_after_a_swipe(tab):
    start = tab.middle_of(".gauges")
    for distance in [0, 20, 40]:
        tab.put_finger(OTHER, {**start, "y": start["y"] - distance})
    tab.wait_for("scrollY")


def holds_the_mouse(tab):
    tab.move_mouse(tab.middle_of("canvas"))
    tab.mouse_down("left")


def nothing(tab):
    pass


# What the other hand does before the scene is set, and in the middle of the tap.
OTHER_HANDS = {
    "a finger on the red button": (rests_on(".blindfold"), nothing),
    "a finger on the board": (rests_on("canvas"), nothing),
    "a finger on the title": (rests_on("h1"), nothing),
    "a finger on Mute": (rests_on("[aria-label=Mute]"), nothing),
    "a finger that has swiped": (rests_after_a_swipe, nothing),
    "a finger that lands in the middle of the tap": (nothing, rests_on(".gauges")),
    "the left mouse button on the board": (holds_the_mouse, nothing),
}


def shown(tab):
    tab.wait_for_click()
    return tab.evaluate(SHOWN)


def outcome(tab, scene, controls, index, before=nothing, meanwhile=nothing):
    """What the page shows after the tap, and then after the other hand lets go."""
    tab.evaluate(RESET)
    before(tab)
    tab.press("r")
    scene(tab)
    tab.put_finger(TAPPING, tab.middle_of(controls, index))
    meanwhile(tab)
    tab.lift_finger(TAPPING)
    after_the_tap = shown(tab)
    for finger in list(tab.fingers):
        tab.lift_finger(finger)
    for button in list(tab.mouse_buttons):
        tab.mouse_up(button)
    return after_the_tap, shown(tab)


with open_tab() as tab:
    tab.add_touch_screen()
    tab.visit("/?apartment=20", 390, 800)
    tab.take_over_frames()
    faults, tried = [], 0
    for scene, controls in SCENES:
        tab.evaluate(RESET)
        scene(tab)
        untouched = shown(tab)
        names = tab.evaluate(f"""[...document.querySelectorAll({controls!r})]
            .map(control => control.ariaLabel ?? control.innerText)""")
        for index, name in enumerate(names):
            alone = outcome(tab, scene, controls, index)
            assert (alone[0] == untouched) == (name == "Quick sweep"), f"{name}, alone"
            for hand, steps in OTHER_HANDS.items():
                tried += 1
                if outcome(tab, scene, controls, index, *steps) != alone:
                    faults.append(f"{name}, with {hand}")

    assert not faults, f"{len(faults)} of {tried} went wrong:\n" + "\n".join(faults)
