import test_tabs { BrowserTab, TestColor, css }

// The canvas's color at a point that's given in floor squares.
pub fn color_at(tab: BrowserTab, x: F64, y: F64) -> TestColor {
  scale = tab.bounding_box(css(".stage canvas")).width / 48.0
  tab.color_at(css(".stage canvas"), x * scale, y * scale)
}
