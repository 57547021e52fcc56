// A deep clean, played on the page. Its rules are tested tick by tick in rules/deep.tests.
import test_tabs { BrowserTab, css, open_tab, role, wait }
import ./hands { board, leave_and_come_back, let_go, put_down, red_button }
import ./helpers { deep_clean_until, open_game, play_ticks, squares_swept }

with test_tabs

// The percent swept, the battery, the percent kept and the bin's worth.
fn gauges(tab: BrowserTab) -> List<Text> { tab.texts(css(".total strong, .battery b, .bin b")) }

test "only a deep clean has the bin's figures, and a guide to the dock and the dash" {
  tab = open_tab("/")
  expect gauges(tab) == ["0%", "75 s"] and not tab.has_text(css(".guide"), "dock")
  tab.click("Deep clean")
  expect gauges(tab) == ["0%", "75 s", "0%", "0.00 s"]
  expect tab.has_text(css(".guide"), "dock") and tab.has_text(css(".guide"), "dashes")
}

test "left alone, the robot recharges, and a flat battery scores all that was swept" {
  set_time_limit(180s)
  tab = open_game("/?apartment=1&mode=deep")
  tab.press("space")
  wait(15.6s)
  expect gauges(tab) == ["21%", "60 s", "0%", "12.05 s"]
  wait(200ms)
  expect gauges(tab) == ["21%", "72 s", "21%", "0.00 s"]
  wait(74.7s)
  expect not tab.is_visible("The battery is flat")
  wait(100ms)
  expect tab.texts(css(".verdict :is(.stars, h2, b)"))
    == ["☆☆☆", "The battery is flat", "27% swept."]
  expect squares_swept(tab) == 313 and tab.is_visible("Best 27%")
  expect tab.has_text(css(".verdict"), "Sweep 60% for a star.")
}

test "a fall before any docking has no score and no best" {
  set_time_limit(120s)
  tab = open_game("/?apartment=20&mode=deep", frame_rate: 20)
  tab.key_down("space")
  wait(2.95s)
  expect tab.texts(role(:status)) == ["Eyes shut. Mind the stairs!"]
  wait(250ms)
  expect tab.has_text(role(:status), "Dashing!")
  wait(50ms)
  expect tab.texts(css(".verdict p"))
    == ["0% kept, 8% swept. It never docked, so there's no score."]
  expect squares_swept(tab) == 87 and tab.stored_keys(:local).is_empty()
}

test "on a short phone, a late fall scores what was kept, and only that way's best changes" {
  set_time_limit(180s)
  tab = open_game("/?apartment=1&mode=deep", size: (375, 553), has_touch_screen: true)
  tab.store(:local, "records", `{"bests":[[1,62]]}`)
  tab.store(:local, "deep_records", `{"bests":[[1,27]]}`)
  tab.tap(board)
  wait(6s)
  put_down(tab, :finger, red_button)
  wait(3.5s)
  expect gauges(tab) == ["16%", "66 s", "0%", "9.30 s"]
  wait(62.5s)
  expect not tab.is_visible("Those were the stairs")
  wait(100ms)
  let_go(tab, :finger)
  expect tab.texts(css(".verdict :is(.stars, h2, p)")) == [
    "★★☆",
    "Those were the stairs",
    "82% kept, 87% swept. That earns 2 stars. Keep 90% for the next.",
  ]
  expect tab.texts(css(".share b")) == ["97%", "86%", "69%", "86%", "91%"]
  expect tab.is_visible("Best 82%")
  for (way, best) in [("Quick sweep", "Best 62%"), ("Deep clean", "Best 82%")] {
    tab.click(way)
    expect tab.is_visible(best)
    tab.reload()
    expect tab.is_visible(best)
  }
}

test "any pause ends a dash, and so does letting go between two ticks" {
  set_time_limit(120s)
  tab = deep_clean_until(9.5s)
  expect squares_swept(tab) == 186 and tab.has_text(role(:status), "Dashing!")
  interruption = each("none", "pause", "glance", "leave", "second hand")
  match interruption {
    "pause" => for _ in 0..2 { tab.press("p") }
    "glance" => {
      tab.key_up("space")
      tab.key_down("space")
    }
    "leave" => {
      leave_and_come_back(tab)
      tab.key_up("space")
      tab.press("p")
      tab.key_down("space")
    }
    "second hand" => tab.tap(board)
    else => {}
  }

  goes_on = interruption is "none" | "second hand"
  expect tab.has_text(role(:status), "Dashing!") == goes_on
  wait(1.5s)
  expect squares_swept(tab) == (if goes_on { 222 } else { 189 })
}

test "a docking in the battery's last tick keeps the run going" {
  set_time_limit(180s)
  tab = deep_clean_until(18.9s)
  tab.key_up("space")
  wait(36.5s)
  is_in_time = each(true, false)
  tab.set_frame_rate(50)
  wait(if is_in_time { 20ms } else { 40ms })
  tab.key_down("space")
  tab.set_frame_rate(10)
  wait(32.5s)
  if is_in_time {
    expect tab.texts(css(".battery b")) == ["33 s"] and tab.has_text(role(:status), "Dashing!")
  } else {
    expect tab.texts(css(".verdict :is(.stars, h2, b)"))
      == ["★★☆", "The battery is flat", "80% swept."]
    expect squares_swept(tab) == 912 and tab.is_visible("Best 80%")
  }
}

// test/sound.py hears their chimes.
test "each star lights on the tick that earns it" {
  set_time_limit(180s)
  tab = deep_clean_until(37s)
  expect tab.count(css(".reached")) == 0
  play_ticks(tab, 1)
  expect tab.texts(css(".reached")) == ["60%"] and squares_swept(tab) == 683
  play_ticks(tab, 4378 - 3701)
  expect tab.texts(css(".reached")) == ["60%"]
  play_ticks(tab, 1)
  expect tab.texts(css(".reached")) == ["60%", "75%"] and squares_swept(tab) == 854
}
