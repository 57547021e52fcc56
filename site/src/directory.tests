import test_tabs { BrowserTab, css, open_tab, role, wait }
import ./hands { Hand, hold_space, red_button, use }
import ./helpers { deep_clean_until, is_on, open_game, squares_swept, ticks_left }

with test_tabs

test "picking another apartment starts it afresh, and gives it an address" {
  tab = open_game("/")
  tab.press("space")
  wait(1s)
  tab.click("Apartment 1")
  tab.click("Number 8, 0 stars")
  expect tab.texts(css(".total p > *")) == ["0%", "0 of 1,105 squares"]
  expect tab.address() == "/?apartment=8" and tab.has_text(role(:status), "to start")
  tab.reload()
  expect tab.is_visible("Apartment 8")
}

test "looking at the list pauses the run, and Space then resumes it without reopening the list" {
  tab = open_tab("/")
  tab.press("space")
  tab.click("Apartment 1")
  expect tab.is_visible("Pick an apartment")
  tab.click("Close")
  expect tab.has_text(role(:status), "Paused.")
  tab.press("space")
  expect tab.has_text(role(:status), "Eyes open.") and not tab.is_visible("Pick an apartment")
}

test "an address with no such apartment opens the first" {
  tab = open_tab("/?apartment={each("0", "100", "attic")}")
  expect tab.is_visible("Apartment 1")
}

test "a returning player starts at the first apartment that has no star" {
  tab = open_tab("/")
  tab.store(:local, "records", `{"bests":[[1,80],[2,50],[3,20]]}`)
  tab.reload()
  expect tab.is_visible("Best 20%")
  tab.click("Apartment 3")
  expect tab.texts(css(".door > span"))[..4] == ["★★★", "★☆☆", "☆☆☆", "☆☆☆"]
}

test "opening the list with Space held doesn't pick an apartment, but a fresh press does" {
  tab = open_game("/")
  tab.key_down("space")
  wait(2s)
  tab.click("Apartment 1")
  tab.key_repeat("space")
  tab.key_up("space")
  expect tab.texts(css(".battery b")) == ["73 s"] and tab.is_visible("Pick an apartment")
  tab.press_in("Number 8, 0 stars", "space")
  expect tab.is_visible("Apartment 8")
}

test "Space in the list only closes it, and the run goes on to its best" {
  set_time_limit(240s)
  tab = deep_clean_until(70s, gesture: :tap)
  tab.click("Apartment 1")
  tab.press("space")
  expect not tab.is_visible("Pick an apartment") and tab.has_text(role(:status), "Paused.")
  expect squares_swept(tab) == 942 and tab.texts(css(".bin b"))[0] == "82%"
  tab.press("space")
  expect tab.has_text(role(:status), "Eyes open.")
  wait(53.1s)
  tab.set_frame_rate(100)
  wait(50ms)
  expect not tab.is_visible("The battery is flat")
  wait(10ms)
  expect tab.texts(css(".verdict :is(.stars, h2)")) == ["★★☆", "The battery is flat"]
  expect tab.is_visible("Best 85%")
}

test "picking another apartment gives the run up, with no best" {
  set_time_limit(180s)
  tab = deep_clean_until(70s, gesture: :tap)
  tab.click("Apartment 1")
  tab.click("Number 2, 0 stars")
  expect tab.is_visible("Apartment 2") and tab.has_text(role(:status), "to start")
  expect squares_swept(tab) == 0 and tab.stored(:local, "deep_records") is none
}

test "once a run is over, picking its own apartment starts it afresh" {
  set_time_limit(120s)
  tab = open_game("/?apartment=20")
  hold_space(tab, 3.6s)
  expect tab.is_visible("Those were the stairs")
  tab.click("Apartment 20")
  tab.click("Number 20, 0 stars")
  expect tab.has_text(role(:status), "to start") and squares_swept(tab) == 0
}

fn state_of_run(tab: BrowserTab) -> List<Text> {
  tab.texts(css(".gauges p")) + ["{ticks_left(tab)}", "{is_on(tab, red_button)}"]
}

// Space can't open the list, since outside it that's the red button.
test "however the list is opened and left, short of another apartment, the run stays paused" {
  set_time_limit(300s)
  (way_in, keys) = each(
    (Hand.mouse, "d"),
    (Hand.finger, "t"),
    (Hand.two_fingers, "dt"),
    (Hand.enter, "dt"),
    (Hand.held_enter, "q"),
  )
  tab = open_game("/?apartment=20")
  for key in keys.chars { tab.press("{key}") }
  for _ in 0..2 { tab.press("space") }
  wait(1s)
  earlier = state_of_run(tab)
  for way_out in [Hand.mouse, :finger, :two_fingers, :enter, :held_enter, :space, :held_space] {
    for target in ["Number 20, 0 stars", "Close"] {
      // The focus goes back to where it was, which may be the worst place for a key's repeat.
      tab.focus("Start over")
      use(tab, way_in, "Apartment 20")
      expect tab.is_visible("Pick an apartment")
      use(tab, way_out, target)
      wait(100ms)
      expect not tab.is_visible("Pick an apartment") and tab.has_text(role(:status), "Paused.")
      expect state_of_run(tab) == earlier
    }
  }
}
