// The Tap mode setting, which the browser remembers for every tab.
import storage
import ./rules/button { Gesture }

// `on.change` hears of a switch, whether it's made here or in another tab.
pub helper setting(on.change) {
  live is_on = storage.slot("tap_mode", false, on.outside_change: on.change())
  pub live gesture = if @is_on.value { Gesture.tap } else { Gesture.hold }

  pub fn toggle() {
    @is_on.set(not @is_on.value)
    on.change()
  }
}
