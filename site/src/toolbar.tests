import test_tabs { css, open_tab, role, wait }
import ./hands { Hand, let_go, put_down, red_button, use }
import ./helpers { is_on, open_game, squares_swept }

with test_tabs

test "pausing holds the battery, and starting over fills it" {
  tab = open_game("/")
  (pausing, restarting) = each((Hand.key("p"), Hand.key("r")), (Hand.mouse, Hand.mouse))
  expect tab.is_disabled("Pause")
  tab.press("space")
  for seconds_left in ["74 s", "74 s", "73 s"] {
    wait(1.3s)
    expect tab.texts(css(".battery b")) == [seconds_left]
    use(tab, pausing, "Pause")
  }

  use(tab, restarting, "Start over")
  expect tab.texts(css(".battery b")) == ["75 s"]
}

test "starting over with Space held waits for a fresh press" {
  tab = open_tab("/")
  tab.key_down("space")
  tab.press("r")
  tab.key_repeat("space")
  tab.key_up("space")
  expect tab.has_text(role(:status), "to start")
}

test "the sound stays off after a reload" {
  tab = open_tab("/")
  tab.press("m")
  tab.reload()
  expect is_on(tab, "Mute")
  tab.click("Mute")
  expect not is_on(tab, "Mute")
}

test "a pointer that's down when the run ends doesn't hold the button in the next" {
  tab = open_game("/?apartment=12")
  put_down(tab, :mouse, red_button)
  wait(8s)
  let_go(tab, :mouse)
  tab.click("Try again")
  tab.press("space")
  expect tab.has_text(role(:status), "Eyes open.")
}

test "P leaves the run paused, even if it's held until it repeats" {
  tab = open_tab("/")
  tab.press("space")
  tab.key_down("p")
  tab.key_repeat("p")
  tab.key_up("p")
  expect tab.has_text(role(:status), "Paused.")
}

test "whichever key is held, its repeats change nothing" {
  tab = open_tab("/")
  for earlier in ["space", "p"][..each(0..=2)] { tab.press(earlier) }
  keys = commands.map(command => "{command.keys}") + ["space"]
  key = keys[each(0..keys.size)]
  tab.key_down(key)
  pressed = tab.screen()
  tab.key_repeat(key)
  expect tab.screen() == pressed
}

test "a letter does nothing with Ctrl, Alt or Meta, or while the list is open" {
  set_time_limit(120s)
  tab = open_game("/?apartment=20")
  tab.press("space")
  wait(2s)
  in_play = tab.screen()
  for keys in ["ctrl+d", "alt+r", "meta+t"] {
    tab.press(keys)
    expect tab.screen() == in_play
  }

  tab.click("Apartment 20")
  at_the_list = tab.screen()
  for letter in ["p", "r", "m", "t", "q", "d"] {
    tab.press(letter)
    expect tab.screen() == at_the_list
  }

  expect tab.is_visible("Pick an apartment")
  tab.click("Close")
  expect not is_on(tab, "Mute") and not is_on(tab, "Tap mode") and is_on(tab, "Quick sweep")
  expect tab.has_text(role(:status), "Paused.") and squares_swept(tab) == 45
}
