import test_tabs { TestColor, css, role, wait }
import ./helpers { color_at, left_alone, open_game }
import ./picture/shapes { in_squares }

with test_tabs

test "when the battery dies, the page shows the trail and each room's share" {
  set_time_limit(180s)
  tab = open_game("/")
  tab.press("space")
  wait(74s)
  expect not tab.is_visible("The battery is flat")
  wait(5s)
  expect tab.is_visible("The battery is flat") and tab.has_text(css(".verdict"), "Sweep 45%")
  expect tab.texts(css(".verdict :is(.stars, b)")) == ["☆☆☆", "27% swept."]
  expect tab.texts(css(".battery b")) == ["0 s"]
  expect tab.texts(css(".total p > *")) == ["27%", "312 of 1,137 squares"]
  expect tab.texts(css(".share b")) == ["95%", "0%", "0%", "0%", "0%"]
  for turn in left_alone(1, 7500).trail[..4] {
    (x, y) = in_squares(turn)
    expect color_at(tab, x, y) == TestColor { r: 255, g: 255, b: 255, a: 255 }
  }

  expect tab.is_visible("Best 27%")
  tab.click("Next apartment")
  expect tab.is_visible("Apartment 2") and not tab.is_visible("Best 27%")
  tab.visit("/?apartment=1")
  expect tab.is_visible("Best 27%")
}

test "after a fall, a key that's still being pressed doesn't dismiss the verdict" {
  set_time_limit(180s)
  tab = open_game("/")
  tab.key_down("space")
  wait(29s)
  expect tab.is_visible("Those were the stairs") and tab.is_disabled("Try again")
  wait(1s)
  tab.key_repeat("space")
  tab.key_up("space")
  tab.press("space")
  expect tab.has_text(css(".verdict"), "A fall earns no stars.")
  expect tab.texts(css(".battery b")) == ["47 s"]
  expect tab.stored(:local, "records") is none

  tab.click("Try again")
  expect tab.has_text(role(:status), "to start")
  expect tab.texts(css(".battery b, .total strong")) == ["0%", "75 s"]
}

test "runs that end together in three tabs lose no best, and lower none" {
  set_time_limit(300s)
  tabs = [1, 2, 3].map(number => open_game("/?apartment={number}"))
  for tab in tabs { tab.press("space") }

  // While they play, a fourth tab saves a best that's lower than theirs will be, and a higher one.
  wait(1s)
  tabs[0].store(:local, "records", `{"bests":[[1,10],[3,80]]}`)
  wait(75s)
  for (number, best) in [(1, 27), (2, 28), (3, 80)] {
    tabs[0].visit("/?apartment={number}")
    expect tabs[0].is_visible("Best {best}%")
  }
}
