import test_tabs { BrowserTab, TestColor, css, role, wait }
import ./hands { board, hold_space }
import ./helpers { color_at, expect_in_view, left_alone, open_game, screens }
import ./picture/shapes { in_squares }

with test_tabs

test "when the battery dies, the page shows the trail and each room's share" {
  set_time_limit(180s)
  tab = open_game("/")
  tab.press("space")
  wait(74s)
  expect not tab.is_visible("The battery is flat")
  wait(5s)
  expect tab.is_visible("The battery is flat") and tab.has_text(css(".verdict"), "Sweep 45%")
  expect tab.texts(css(".battery b")) == ["0 s"]
  expect tab.texts(css(".total p > *")) == ["27%", "312 of 1,137 squares"]
  expect tab.texts(css(".share b")) == ["95%", "0%", "0%", "0%", "0%"]
  for turn in left_alone(1, 7500).trail[..4] {
    (x, y) = in_squares(turn)
    expect color_at(tab, x, y) == TestColor { r: 255, g: 255, b: 255, a: 255 }
  }

  expect tab.is_visible("Best 27%")
  tab.click("Next apartment")
  expect tab.is_visible("Apartment 2") and not tab.is_visible("Best 27%")
  tab.visit("/?apartment=1")
  expect tab.is_visible("Best 27%")
}

test "after a fall, a key that's still being pressed doesn't dismiss the verdict" {
  set_time_limit(180s)
  tab = open_game("/")
  tab.key_down("space")
  wait(29s)
  expect tab.is_visible("Those were the stairs") and tab.is_disabled("Try again")
  wait(1s)
  tab.key_repeat("space")
  tab.key_up("space")
  tab.press("space")
  expect tab.has_text(css(".verdict"), "A fall earns no stars.")
  expect tab.texts(css(".battery b")) == ["47 s"]
  expect tab.stored(:local, "records") is none

  tab.click("Try again")
  expect tab.has_text(role(:status), "to start")
  expect tab.texts(css(".battery b, .total strong")) == ["0%", "75 s"]
}

test "runs that end together in three tabs lose no best, and lower none" {
  set_time_limit(300s)
  tabs = [1, 2, 3].map(number => open_game("/?apartment={number}"))
  for tab in tabs { tab.press("space") }

  // While they play, a fourth tab saves a best that's lower than theirs will be, and a higher one.
  wait(1s)
  tabs[0].store(:local, "records", `{"bests":[[1,10],[3,80]]}`)
  wait(75s)
  for (number, best) in [(1, 27), (2, 28), (3, 80)] {
    tabs[0].visit("/?apartment={number}")
    expect tabs[0].is_visible("Best {best}%")
  }
}

test "on a short phone, the next try starts with the top of the board in view" {
  set_time_limit(120s)
  tab = open_game("/?apartment=20", size: (375, 553))
  tab.key_down("space")
  wait(5s)
  tab.click("Try again")
  expect tab.bounding_box(board).y >= 0.0
}

test "a tap of Space that comes just after the end doesn't scroll the board away" {
  set_time_limit(120s)
  tab = open_game("/?apartment=20", size: (700, 900))
  hold_space(tab, 3.6s)
  tab.press("space")
  wait(2s)
  expect tab.bounding_box(board).y >= 0.0
}

fn expect_ending_in_view(tab: BrowserTab, width: Int, height: Int) {
  parts = ["canvas", ".total strong", ".verdict .stars", ".verdict h2", ".verdict button"]
  expect_in_view(tab, parts, 6, width, height)
}

test "on a short phone, a flat battery leaves the board, the score and the verdict in view" {
  set_time_limit(180s)
  tab = open_game("/", size: (375, 553))
  tab.tap(board)
  wait(76s)
  expect tab.texts(css(".total strong, .verdict :is(.stars, h2, button)"))
    == ["27%", "☆☆☆", "The battery is flat", "Try again", "Next apartment"]
  expect_ending_in_view(tab, 375, 553)
  expect tab.is_visible("27% swept.")
}

test "on any screen, the end of a run is all in view, and the page doesn't scroll to show it" {
  set_time_limit(180s)
  (width, height, board_width) = screens[each(0..screens.size)]
  tab = open_game("/?apartment=20", size: (width, height), has_touch_screen: each(false, true))

  // The widest best makes the fullest toolbar. A flat battery with no star has the longest remark.
  tab.store(:local, "records", `{"bests":[[20,100]]}`)
  for (headline, time_held, time_left) in [
    ("Those were the stairs", 3.6s, 1s),
    ("The battery is flat", 0s, 76s),
  ] {
    tab.key_down("space")
    expect tab.bounding_box(board).width >= board_width
    wait(time_held)
    tab.key_up("space")
    wait(time_left)
    expect tab.is_visible(headline) and tab.bounding_box(css("main")).y == 0.0
    expect_ending_in_view(tab, width, height)
    tab.click("Try again")
  }
}

test "on any screen, the end of a run comes into view if the player had scrolled away" {
  set_time_limit(120s)
  (width, height, _) = screens[each(0..screens.size)]
  tab = open_game("/?apartment=20", size: (width, height), has_touch_screen: each(false, true))
  for distance in [40.0, 1000.0] {
    tab.key_down("space")
    tab.scroll_by(css(".gauges"), 0.0, distance)
    wait(4.5s)
    tab.key_up("space")
    expect_ending_in_view(tab, width, height)
    tab.click("Try again")
  }
}

test "on any screen, the end of a deep clean is all in view" {
  set_time_limit(240s)
  (width, height, _) = screens[each(0..screens.size)]
  tab = open_game(
    "/?apartment=20&mode=deep",
    size: (width, height),
    has_touch_screen: each(false, true),
  )
  tab.store(:local, "deep_records", `{"bests":[[20,100]]}`)
  for (words, time_open, time_held) in [
    ("It never docked", 0s, 4.5s),
    ("A fall loses the bin.", 3s, 3.5s),
    ("The battery is flat", 84.5s, 0s),
  ] {
    tab.press("space")
    wait(time_open)
    hold_space(tab, time_held)
    expect tab.has_text(css(".verdict"), words) and tab.bounding_box(css("main")).y == 0.0
    expect_ending_in_view(tab, width, height)
    expect_in_view(tab, [".bin p", ".verdict p"], 3, width, height)
    tab.press("r")
  }
}
