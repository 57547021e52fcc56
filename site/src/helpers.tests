import test_tabs { BrowserTab, TestColor, css, open_blank_tab, wait }
import ./generator/apartment { Apartment, Number }
import ./hands { shut_eyes }
import ./rules/button { Gesture }
import ./rules/run { Run }

// Ten frames a second are the fewest that keep time, and so the quickest to test. The window is
// 1280 by 800 unless it's given a size. A touch screen gets larger buttons.
pub fn open_game(
  address: Str,
  frame_rate: Int = 10,
  size: (Int, Int)? = none,
  pixel_ratio: F64 = 1.0,
  has_touch_screen: Bool = false,
  browser: Str = "tab",
) -> BrowserTab {
  tab = open_blank_tab(browser: browser)
  if has_touch_screen { tab.add_touch_screen() }
  tab.visit(address)
  if size is some((width, height)) { tab.resize(width, height, pixel_ratio: pixel_ratio) }
  tab.set_frame_rate(frame_rate)
  tab
}

// Plays exactly this many ticks, in few frames.
pub fn play_ticks(tab: BrowserTab, ticks: Int) {
  tab.set_frame_rate(10)
  wait(100ms * (ticks / 10))
  tab.set_frame_rate(100)
  wait(10ms * (ticks % 10))
}

// Apartment 1's deep clean, with the eyes open for six seconds and shut from then on. The robot
// dashes from 7.50 s, first docks at 11.61 s, and falls at 72.07 s.
pub fn deep_clean_until(time: Duration, gesture: Gesture = :hold) -> BrowserTab {
  tab = open_game("/?apartment=1&mode=deep")
  if gesture == :tap { tab.press("t") }
  tab.press("space")
  wait(6s)
  shut_eyes(tab, gesture)
  wait(time - 6s)
  tab
}

// Whether a button such as Mute shows as pressed.
pub fn is_on(tab: BrowserTab, button: Str) -> Bool {
  state = tab.attribute(button, "aria-pressed")
  expect state == "true" or state == "false"
  state == "true"
}

// The canvas's color at a point that's given in floor squares.
pub fn color_at(tab: BrowserTab, x: F64, y: F64) -> TestColor {
  scale = tab.bounding_box(css(".stage canvas")).width / 48.0
  tab.color_at(css(".stage canvas"), x * scale, y * scale)
}

pub fn squares_swept(tab: BrowserTab) -> Int? {
  tab.texts(css(".total p span"))[0].cut(' ').0.replace(",", "").to_int()
}

// An upright phone leaves that figure out, so this turns it on its side for a moment.
pub fn squares_swept_on_turning(tab: BrowserTab, width: Int, height: Int) -> Int? {
  tab.resize(height, width)
  squares = squares_swept(tab)
  tab.resize(width, height)
  squares
}

// The battery's bar is fine enough to show each of its 7,500 ticks.
pub fn ticks_left(tab: BrowserTab) -> Int {
  style = tab.attribute(css(".battery .bar span"), "style")
  width = style?.strip_prefix("width: ")?.strip_suffix("%;")?.to_float()
  percent = width else panic("the battery's bar has no width")
  (75.0 * percent).round().to_int_clamped(0, 7500)
}

// The run as the rules play it, with no page and no presses.
pub fn left_alone(number: Number, ticks: Int) -> Run {
  var run = Apartment(number).start_run()
  for _ in 0..ticks { _ = run.tick(false) }
  run
}
