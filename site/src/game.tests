// Real screens' frames don't come to whole ticks, and sometimes there's a long gap between two.
import test_tabs { BrowserTab, css, wait }
import ./hands { hold_space }
import ./helpers { left_alone, open_game, ticks_left }

with test_tabs

fn ticks_played(tab: BrowserTab) -> Int { 7500 - ticks_left(tab) }

test "the robot keeps time at 60 and at 144 frames a second" {
  set_time_limit(120s)
  tab = open_game("/?apartment=1", frame_rate: each(60, 144))
  tab.press("space")
  for seconds in 1..=3 {
    wait(1s)

    // The tick that's due at this very moment may be left for the next frame.
    ticks = ticks_played(tab)
    expect 100 * seconds - 1 <= ticks <= 100 * seconds
    cleaned = left_alone(1, ticks).cleaning.cleaned.size
    expect tab.texts(css(".total p span")) == ["{cleaned} of 1,137 squares"]
  }
}

// In this apartment, a robot that's covered from the start falls on its 350th tick.
const steep = "/?apartment=20"

test "a fall comes on the same tick, with the same floor swept, at any frame rate" {
  set_time_limit(120s)
  tab = open_game(steep, frame_rate: each(13, 60, 144))
  tab.key_down("space")
  wait(3.6s)
  expect tab.is_visible("Those were the stairs") and ticks_played(tab) == 350
  expect tab.texts(css(".total p span")) == ["87 of 1,058 squares"]
}

test "letting go two ticks before the stairs is in time" {
  set_time_limit(120s)
  tab = open_game(steep, frame_rate: each(60, 144))
  hold_space(tab, 3.48s)
  wait(200ms)
  expect ticks_played(tab) > 350 and not tab.is_visible("Those were the stairs")
}

test "a long gap moves the robot on by a tenth of a second, and the rest isn't made up later" {
  tab = open_game(steep, frame_rate: 1)
  tab.key_down("space")
  wait(5s)
  expect ticks_played(tab) == 5 * 10
  tab.set_frame_rate(60)
  wait(1s)
  expect 149 <= ticks_played(tab) <= 150
}

test "no time passes for the robot while its tab is hidden" {
  tab = open_game("/?apartment=1", frame_rate: each(60, 144))
  tab.press("space")
  wait(500ms)
  tab.hide()
  earlier = ticks_played(tab)
  wait(10m)
  tab.show()
  tab.press("space")
  expect ticks_played(tab) == earlier
  wait(500ms)
  expect 99 <= ticks_played(tab) <= 100
}

test "a run that changes frame rate still lasts 75 seconds, and saves the same best" {
  set_time_limit(180s)
  tab = open_game("/?apartment=1", frame_rate: 60)
  tab.press("space")
  wait(2s)
  tab.set_frame_rate(11)
  wait(72s)
  tab.set_frame_rate(144)
  wait(980ms)
  expect not tab.is_visible("The battery is flat")
  wait(40ms)
  expect tab.is_visible("The battery is flat") and tab.is_visible("Best 27%")
  expect tab.texts(css(".total p span")) == ["312 of 1,137 squares"]
}
