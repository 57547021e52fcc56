import ../generator/apartment { Apartment }

const space = Holder.key(" ")
const finger = Holder.pointer(1)

test "each tap after the first shuts or opens the eyes, whatever else is down" {
  run = Apartment(1).start_run()
  var button = Button(:tap)
  button.press(space, run, :ready)
  expect not button.shuts_eyes()
  for is_shut in [true, false, true] {
    button.press(finger, run, :rolling)
    expect button.shuts_eyes() == is_shut
    expect button.release(finger) and button.shuts_eyes() == is_shut
  }

  button.release_all()
  expect button.shuts_eyes()
}

test "a switch opens the eyes, and a key that was down does nothing more" {
  run = Apartment(1).start_run()
  (first, second) = each((Gesture.hold, Gesture.tap), (Gesture.tap, Gesture.hold))
  var button = Button(first)
  button.press(space, run, :rolling)
  expect button.shuts_eyes()
  for gesture in [second, first] {
    button.switch_to(gesture)
    expect not button.shuts_eyes()
  }

  button.press(finger, run, :rolling)
  expect button.release(space) and button.shuts_eyes()
}
