import test_tabs { BrowserTab, TestColor, css }
import ./generator/apartment { Apartment, Number }
import ./rules/run { Run }

// The canvas's color at a point that's given in floor squares.
pub fn color_at(tab: BrowserTab, x: F64, y: F64) -> TestColor {
  scale = tab.bounding_box(css(".stage canvas")).width / 48.0
  tab.color_at(css(".stage canvas"), x * scale, y * scale)
}

// The run as the rules play it, with no page and no presses.
pub fn left_alone(number: Number, ticks: Int) -> Run {
  var run = Apartment(number).start_run()
  for _ in 0..ticks { _ = run.tick(false) }
  run
}
