// Which touches are taps that a browser makes no click for, because they shared the screen.

// A finger that ends up further than this from where it landed has slid. It's Chromium's own limit.
const slack_in_pixels = 15.0

data Landing { finger: Int, x: F64, y: F64 }

pub type Touches {
  // The fingers that may yet turn out to be tapping, in the order that they landed.
  landings: List<Landing> = [],
  // Whether two fingers have been down together since the screen was last clear.
  is_shared: Bool = false,
}

pub fn Touches.new() -> Touches { Touches {} }

pub fn Touches.land(edit self, finger: Int, x: F64, y: F64, fingers_down: Int) {
  @is_shared = fingers_down > 1
  @landings.retain(earlier => earlier.finger != finger)
  @landings.push(Landing { finger, x, y })
}

// Returns whether this was such a tap. A finger that another has come and gone beside is resting.
pub fn Touches.lift(edit self, finger: Int, x: F64, y: F64) -> Bool {
  place = @landings.find_where(landing => landing.finger == finger) else return false
  landing = @landings[place]
  has_slid = (x - landing.x).hypot(y - landing.y) > slack_in_pixels
  @landings.remove_range(0, place + 1)
  @is_shared and not has_slid
}

// The browser has taken the fingers that are down, to scroll or zoom.
pub fn Touches.cancel(edit self) { @landings.clear() }
