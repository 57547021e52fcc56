test "a lone finger is left to the browser, even just after two" {
  var touches = Touches()
  for fingers_down in [1, 2, 1] {
    touches.land(7, 0.0, 0.0, fingers_down)
    expect touches.lift(7, 0.0, 0.0) == (fingers_down == 2)
  }
}

test "a finger that rested through another's tap doesn't tap as it lifts" {
  var touches = Touches()
  touches.land(1, 0.0, 0.0, 1)
  touches.land(2, 0.0, 0.0, 2)
  expect touches.lift(2, 0.0, 0.0) and not touches.lift(1, 0.0, 0.0)
}

test "two taps that overlap both count, and only once" {
  var touches = Touches()
  touches.land(1, 0.0, 0.0, 1)
  touches.land(2, 0.0, 0.0, 2)
  for finger in [1, 2] {
    expect touches.lift(finger, 0.0, 0.0) and not touches.lift(finger, 0.0, 0.0)
  }
}

test "a tap may be unsteady, but may not slide" {
  var touches = Touches()
  (y, is_tap) = each((62.0, true), (63.0, false))
  touches.land(2, 100.0, 50.0, 2)
  expect touches.lift(2, 91.0, y) == is_tap
}

test "a finger whose lifting was never heard doesn't spoil the next with its number" {
  var touches = Touches()
  touches.land(1, 0.0, 0.0, 1)
  touches.land(1, 200.0, 0.0, 2)
  expect touches.lift(1, 200.0, 0.0)
}
