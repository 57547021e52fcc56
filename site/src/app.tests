import test_tabs { css, open_tab, role, wait }
import ./generator/apartment { Apartment }
import ./hands { board, hold_space, let_go, put_down, red_button }
import ./helpers { expect_in_view, open_game, screens }
import ./rules/run { Run }

with test_tabs

test "letting go on a rug freezes the robot, at the battery's cost, until the next press" {
  tab = open_game("/")
  tab.key_down("space")

  // It comes to its first rug after 3.49 seconds.
  wait(3.7s)
  tab.key_up("space")
  swept = tab.texts(css(".total p"))
  wait(2s)
  expect tab.has_text(role(:status), "Frozen with fright!")
  expect tab.texts(css(".total p")) == swept and tab.texts(css(".battery b")) == ["70 s"]
  tab.key_down("space")
  wait(1s)
  expect tab.texts(css(".total p")) != swept
}

fn after_frame(take run: Run, is_covered: Bool) -> Run {
  for _ in 0..10 { _ = run.tick(is_covered) }
  run
}

// Returns how many frames that took.
fn roll_to_the_brink(edit run: Run) -> Int {
  var frames = 0
  while run.ending() is none and after_frame(run, true).ending() != :fell {
    run = after_frame(run, true)
    frames += 1
  }

  frames
}

test "a player who lets go only for the stairs wins stars" {
  set_time_limit(180s)
  tab = open_game("/")

  // The test plays the run alongside the page, to know when to let go.
  var run = Apartment(1).start_run()
  while run.ending() is none {
    hold_space(tab, 100ms * roll_to_the_brink(edit run))
    run = after_frame(run, false)
    wait(100ms)
  }

  cleaned = run.cleaning.cleaned.size
  percent = 100 * cleaned / 1137
  expect 60 <= percent < 75
  expect tab.texts(css(".total p > *")) == ["{percent}%", "{cleaned} of 1,137 squares"]
  expect tab.texts(css(".reached")) == ["45%", "60%"]
  expect tab.texts(css(".verdict .stars")) == ["★★☆"]
  expect tab.is_visible("That earns 2 stars. Sweep 75% for the next.")
  expect tab.is_visible("Best {percent}%")
}

test "random clicks and keys break nothing" {
  set_time_limit(180s)
  tab = open_game("/")
  expect tab.run_random_steps(40) succeeds
}

test "the whole board and the button are in view on any screen" {
  tab = open_tab(each("/", "/?mode=deep"))
  if each(false, true) { tab.press("space") }
  for (width, height) in [
    (390, 800), (360, 640), (844, 390), (820, 1180), (1366, 650), (1280, 720), (1280, 831),
    (932, 430),
  ] {
    tab.resize(width, height)
    expect not tab.overflows_horizontally(css("html"))
    for part in [board, red_button] {
      bounds = tab.bounding_box(part)
      expect bounds.y + bounds.height <= F64(height)
    }
  }
}

test "in play, the switch, the figures, the board and the button are in view, best or no best" {
  set_time_limit(180s)
  (width, height, board_width) = screens[each(0..screens.size)]
  tab = open_game("/?apartment=88", size: (width, height), has_touch_screen: each(false, true))
  for (way, slot, bin_figures) in [
    ("Deep clean", "deep_records", 2), ("Quick sweep", "records", 0),
  ] {
    tab.click(way)
    tab.key_down("space")
    for bests in ["[]", "[[88,100]]"] {
      tab.store(:local, slot, "\{\"bests\":{bests}}")
      wait(100ms)
      expect tab.is_visible("Best 100%") == (bests != "[]")
      parts = [
        "header button", ".total strong", ".battery b", ".bin p", "canvas", ".prompt p",
        ".blindfold",
      ]
      expect_in_view(tab, parts, 12 + bin_figures, width, height)
      expect tab.bounding_box(board).width >= board_width
      expect tab.bounding_box(css("main")).y == 0.0 and not tab.overflows_horizontally(css("html"))
    }

    tab.key_up("space")
  }
}

test "on any screen, Space never scrolls, and each new run has its board and battery in view" {
  set_time_limit(180s)
  (width, height) = each((375, 553), (360, 640), (700, 900), (568, 320), (844, 390), (1280, 600))
  tab = open_game("/?apartment=20", size: (width, height))
  for way_on in ["r", "Try again", "Next apartment"] {
    hold_space(tab, 3.6s)
    at_the_end = tab.bounding_box(board)
    tab.press("space")
    wait(1s)
    expect tab.bounding_box(board) == at_the_end

    tab.scroll_by(css(".verdict"), 0.0, 1000.0)
    if way_on == "r" { tab.press(way_on) } else { tab.click(way_on) }
    for bounds in tab.bounding_boxes(css("canvas, .battery")) {
      expect bounds.y.round() >= 0.0 and bounds.y + bounds.height <= F64(height)
    }
  }
}

const parts_in_play: List<Text> = [
  "header button", ".total strong", ".battery b", "canvas", ".blindfold",
]

test "after a swipe to the foot of the page, the next run has Pause in view" {
  set_time_limit(240s)
  (width, height) = each((360, 640), (390, 800))
  tab = open_game("/?apartment=20", size: (width, height), has_touch_screen: true)
  for taps in [
    ["Try again"],
    ["Start over"],
    ["Deep clean"],
    ["Apartment 20", "Number 21, 0 stars"],
  ] {
    put_down(tab, :finger, red_button)
    wait(4.5s)
    let_go(tab, :finger)
    tab.scroll_by(css(".verdict"), 0.0, 1000.0)
    expect tab.bounding_box(css("main")).y < 0.0
    for target in taps { tab.tap(target) }
    tab.tap(board)
    expect_in_view(tab, parts_in_play, 11, width, height)
    tab.press("r")
  }
}

test "on a short phone, everything is in view in play, best or no best" {
  set_time_limit(240s)
  (address, slot) =
    each(("/?apartment=99", "records"), ("/?apartment=99&mode=deep", "deep_records"))
  tab = open_game(address, size: (568, 280), has_touch_screen: true)
  tab.tap(board)
  for bests in ["[]", "[[99,100]]"] {
    tab.store(:local, slot, "\{\"bests\":{bests}}")
    wait(100ms)
    expect tab.is_visible("Best 100%") == (bests != "[]")
    for (width, height) in [
      (568, 280), (568, 320), (640, 280), (667, 331), (740, 304), (780, 288), (320, 454),
      (375, 500),
    ] {
      tab.resize(width, height)
      expect_in_view(
        tab,
        parts_in_play + [".bin p"],
        if slot == "records" { 11 } else { 13 },
        width,
        height,
      )
      expect tab.bounding_box(css("main")).y == 0.0 and not tab.overflows_horizontally(css("html"))
    }
  }
}
