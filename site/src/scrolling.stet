// Where the page scrolls to, on a screen that's too small for all of it.

pub fn show_new_run() { Window.scroll("html", 0, 0) }

// The gauges are at the top of the board, and the verdict fits on the screen with both.
pub fn show_ending() { Window.scroll_into_view("gauges") }
