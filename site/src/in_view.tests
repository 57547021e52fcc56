// What has to be in view without scrolling, and on which screens. Two scripts add to this.
// test/sizes.py tries play on many more touch screens, and test/new_runs.py more ways to restart.
import test_tabs { BrowserTab, css, role, wait }
import ./hands { Hand, board, hold_space, let_go, put_down, red_button, use }
import ./helpers { is_on, open_game, play_ticks, squares_swept_on_turning }
import ./rules/run { Mode }

with test_tabs

// The board has to be at least `board_width` wide in play, so it can't shrink to make things fit.
table Screen    | width: Int | height: Int | board_width: F64 {
  short_phone   | 375        | 553         | 240.0
  small_phone   | 360        | 640         | 240.0
  tall_phone    | 390        | 800         | 341.0
  tiny_on_side  | 568        | 320         | 204.0
  small_on_side | 667        | 375         | 303.0
  tall_on_side  | 844        | 390         | 417.0
  large_on_side | 932        | 430         | 477.0
  narrow_window | 700        | 900         | 408.0
  tablet        | 820        | 1180        | 594.0
  short_window  | 1280       | 600         | 732.0
  small_laptop  | 1366       | 650         | 807.0
  laptop        | 1280       | 720         | 912.0
  tall_window   | 1280       | 831         | 916.0
}

fn any_screen() -> Screen { Screen.all[each(0..Screen.all.size)] }

fn open_sized(address: Str, screen: Screen, has_touch_screen: Bool) -> BrowserTab {
  open_game(address, size: (screen.width, screen.height), has_touch_screen: has_touch_screen)
}

// A best of 100% is the widest, and so makes the fullest toolbar.
fn give_best(tab: BrowserTab, mode: Mode, number: Int) {
  tab.store(
    :local,
    if mode == :deep { "deep_records" } else { "records" },
    "\{\"bests\":[[{number},100]]}",
  )
}

const header_buttons: List<Text> = [
  ".modes :first-child[aria-pressed]", ".modes :last-child[aria-pressed]", ".tap-mode",
  "[aria-haspopup]", "[aria-label=Pause]", "[aria-label='Start over']", "[aria-label=Mute]",
]

fn gauge_parts(mode: Mode) -> List<Text> {
  if mode == :quick { return [".total strong", ".battery b"] }
  gauge_parts(:quick) + [".bin p:first-child", ".bin p:last-child"]
}

fn parts_in_play(mode: Mode) -> List<Text> {
  header_buttons + gauge_parts(mode) + ["canvas", ".prompt p", ".blindfold"]
}

fn parts_at_the_end(mode: Mode) -> List<Text> {
  gauge_parts(mode) + [
    "canvas",
    ".verdict .stars",
    ".verdict h2",
    ".verdict p",
    ".verdict button:not(.primary)",
    ".verdict .primary",
  ]
}

// Each selector matches just one element, which is wholly in the window and clear of the others.
fn expect_in_view(tab: BrowserTab, parts: [Text], width: Int, height: Int) {
  boxes = parts.map(part => tab.bounding_box(css(part)))
  for i, box in boxes {
    expect 0.0 <= box.x < box.x + box.width <= F64(width)
    expect 0.0 <= box.y < box.y + box.height <= F64(height)
    expect not boxes[..i].any(earlier => earlier.overlaps(box))
  }
}

fn is_scrolled(tab: BrowserTab) -> Bool { tab.bounding_box(css("main")).y != 0.0 }

fn expect_play_fits(tab: BrowserTab, mode: Mode, width: Int, height: Int) {
  expect_in_view(tab, parts_in_play(mode), width, height)
  expect tab.count(css("header button")) == header_buttons.size
  expect tab.is_visible(css(".bin")) == (mode == :deep)
  expect not is_scrolled(tab) and not tab.overflows_horizontally(css("html"))
}

fn expect_play_in_view(tab: BrowserTab, mode: Mode, screen: Screen) {
  expect_play_fits(tab, mode, screen.width, screen.height)
  expect tab.bounding_box(board).width >= screen.board_width
}

fn expect_end_in_view(tab: BrowserTab, mode: Mode, screen: Screen) {
  expect_in_view(tab, parts_at_the_end(mode), screen.width, screen.height)
}

test "on any screen, play is all in view from before the first press, best or no best" {
  set_time_limit(180s)
  screen = any_screen()
  tab = open_sized("/?apartment=88", screen, each(false, true))
  for mode in [Mode.deep, :quick] {
    tab.click(mode.label)
    expect_play_in_view(tab, mode, screen)
    tab.press("space")
    expect_play_in_view(tab, mode, screen)
    tab.key_down("space")
    for has_best in [false, true] {
      if has_best { give_best(tab, mode, 88) }
      wait(100ms)
      expect tab.is_visible("Best 100%") == has_best
      expect_play_in_view(tab, mode, screen)
    }

    tab.key_up("space")
  }
}

test "on any screen, a finger can switch Tap mode in play, and everything stays in view" {
  set_time_limit(180s)
  screen = any_screen()
  tab = open_sized("/?apartment=99&mode=deep", screen, true)
  give_best(tab, :deep, 99)
  tab.tap(board)
  for turns_on in [true, false] {
    tab.tap("Tap mode")
    expect is_on(tab, "Tap mode") == turns_on and tab.is_visible("Best 100%")
    expect_play_in_view(tab, :deep, screen)
  }
}

test "on the shortest phones, where the board shrinks, play is still all in view" {
  set_time_limit(240s)
  mode = each(Mode.quick, Mode.deep)
  tab = open_game("/?apartment=99&mode={mode.name}", size: (568, 280), has_touch_screen: true)
  tab.tap(board)
  for has_best in [false, true] {
    if has_best { give_best(tab, mode, 99) }
    wait(100ms)
    expect tab.is_visible("Best 100%") == has_best
    for (width, height) in [
      (568, 280), (568, 320), (640, 280), (667, 331), (740, 304), (780, 288), (320, 454),
      (375, 500),
    ] {
      tab.resize(width, height)
      expect_play_fits(tab, mode, width, height)
    }
  }
}

test "on any screen, a fall's verdict is all in view, and the page doesn't scroll to show it" {
  set_time_limit(180s)
  screen = any_screen()
  tab = open_sized("/?apartment=20", screen, each(false, true))
  for mode in Mode.all { give_best(tab, mode, 20) }
  tab.key_down("space")
  expect_play_in_view(tab, :quick, screen)
  wait(3.6s)
  tab.key_up("space")
  wait(1s)
  expect tab.is_visible("Those were the stairs") and not is_scrolled(tab)
  expect_end_in_view(tab, :quick, screen)
  tab.click("Try again")
  expect_play_in_view(tab, :quick, screen)
  tab.press("d")
  for (words, time_open, time_held) in [
    ("It never docked", 0s, 4.5s),
    ("A fall loses the bin.", 3s, 3.5s),
  ] {
    tab.press("space")
    wait(time_open)
    hold_space(tab, time_held)
    expect tab.has_text(css(".verdict"), words)
    expect_end_in_view(tab, :deep, screen)

    // With a touch screen, the smallest has to scroll 3 px to show a deep clean's.
    if screen != :tiny_on_side { expect not is_scrolled(tab) }
    tab.press("r")
  }
}

// A whole battery takes too long to play on every screen. With no star, it has the longest remark.
test "on six of the screens, a flat battery's verdict is all in view, with no scrolling" {
  set_time_limit(240s)
  screen = each(
    Screen.short_phone, Screen.small_phone, Screen.tall_phone, Screen.small_on_side,
    Screen.tall_on_side, Screen.short_window,
  )
  (mode, time) = each((Mode.quick, 76s), (Mode.deep, 85.5s))
  tab = open_sized("/?apartment=20&mode={mode.name}", screen, each(false, true))
  give_best(tab, mode, 20)
  tab.tap(board)
  expect_play_in_view(tab, mode, screen)
  wait(time)
  expect tab.texts(css(".verdict :is(.stars, h2, button)"))
    == ["☆☆☆", "The battery is flat", "Try again", "Next apartment"]
  expect tab.is_visible("{tab.texts(css(".total strong"))[0]} swept.") and not is_scrolled(tab)
  expect_end_in_view(tab, mode, screen)
  tab.click("Try again")
  expect_play_in_view(tab, mode, screen)
}

test "on a short phone, a long deep clean's figures and verdict are all in view" {
  set_time_limit(180s)
  tab = open_sized("/?apartment=1&mode=deep", :short_phone, true)
  tab.store(:local, "deep_records", `{"bests":[[1,27]]}`)
  tab.tap(board)
  wait(6s)
  put_down(tab, :finger, red_button)
  wait(3.5s)
  expect_play_in_view(tab, :deep, :short_phone)
  wait(62.6s)
  let_go(tab, :finger)
  expect tab.has_text(css(".verdict"), "82% kept, 87% swept. That earns 2 stars.")
  expect_end_in_view(tab, :deep, :short_phone)
}

test "on any screen, the end of a run comes into view if the player had scrolled away" {
  set_time_limit(120s)
  screen = any_screen()
  tab = open_sized("/?apartment=20", screen, each(false, true))
  for distance in [40.0, 1000.0] {
    tab.key_down("space")
    tab.scroll_by(css(".gauges"), 0.0, distance)
    wait(4.5s)
    tab.key_up("space")
    expect_end_in_view(tab, :quick, screen)
    tab.click("Try again")
  }
}

test "on any screen, Space never scrolls the verdict, and each new run is all in view" {
  set_time_limit(180s)
  screen = any_screen()
  tab = open_sized("/?apartment=20", screen, false)

  // This first time, Space is still down, and the player hasn't scrolled.
  tab.key_down("space")
  wait(5s)
  tab.click("Try again")
  expect_play_in_view(tab, :quick, screen)
  tab.key_up("space")
  for (hand, way_on) in [
    (Hand.key("r"), "Start over"), (:mouse, "Try again"), (:mouse, "Next apartment"),
  ] {
    hold_space(tab, 3.6s)
    at_the_end = tab.bounding_box(board)
    tab.press("space")
    wait(2s)
    expect tab.bounding_box(board) == at_the_end and at_the_end.y >= 0.0

    tab.scroll_by(css(".verdict"), 0.0, 1000.0)
    use(tab, hand, way_on)
    expect_play_in_view(tab, :quick, screen)
    expect_in_view(tab, [".battery"], screen.width, screen.height)
  }
}

test "after a swipe to the foot of the page, the next run has Pause in view" {
  set_time_limit(240s)
  screen = each(Screen.small_phone, Screen.tall_phone)
  tab = open_sized("/?apartment=20", screen, true)
  for taps in [
    ["Try again"],
    ["Start over"],
    ["Deep clean"],
    ["Apartment 20", "Number 21, 0 stars"],
  ] {
    put_down(tab, :finger, red_button)
    wait(4.5s)
    let_go(tab, :finger)
    tab.scroll_by(css(".verdict"), 0.0, 1000.0)
    expect tab.bounding_box(css("main")).y < 0.0
    for target in taps { tab.tap(target) }
    tab.tap(board)
    expect_play_in_view(tab, if is_on(tab, "Deep clean") { :deep } else { :quick }, screen)
    tab.press("r")
  }
}

// The eyes open for one tick after each of these.
const glances: List<Int> = [
  1576, 1792, 1924, 2058, 5018, 5052, 5377, 5412, 5449, 5897, 6028, 6079, 6326, 7259, 7456, 8821,
  8939, 8993, 9599, 9708, 11123, 11185, 11441, 11592, 12270,
]

test "on a short phone, a spotless deep clean has three stars and a best, in view with the board" {
  set_time_limit(300s)
  tab = open_sized("/?apartment=1&mode=deep", :short_phone, true)
  tab.key_down("space")
  var played = 0
  for tick in glances {
    play_ticks(tab, tick - played)
    tab.key_up("space")
    play_ticks(tab, 1)
    tab.key_down("space")
    played = tick + 1
  }

  play_ticks(tab, 12520 - played)
  expect tab.has_text(role(:status), "Eyes shut.")
    and squares_swept_on_turning(tab, 375, 553) == 1136
  play_ticks(tab, 1)
  expect tab.texts(css(".verdict :is(.stars, h2, b)")) == ["★★★", "Spotless!", "100% swept."]
  expect_end_in_view(tab, :deep, :short_phone)
  expect tab.texts(css(".share b")) == List.filled(5, "100%") and tab.is_visible("Best 100%")
  expect tab.stored(:local, "deep_records") == `{"bests":[[1,100]]}`
}
