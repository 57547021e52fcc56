test "a full battery lasts 75 seconds on any screen, and no tick is ever a whole tick late" {
  rate = each(10.0, 24.0, 30.0, 59.94, 60.0, 75.0, 90.0, 120.0, 144.0, 165.0, 240.0, 360.0)

  // Some browsers give a frame's time in whole milliseconds.
  is_rounded = each(true, false)
  var pace = Pace(), ticks = 0, frames = 0, last_frame = 0.0
  while ticks < 7500 {
    frames += 1
    exact = 1000.0 * F64(frames) / rate
    now = if is_rounded { exact.round() } else { exact }
    ticks += pace.advance(now - last_frame)
    last_frame = now
    expect -1e-6 <= now / 10.0 - F64(ticks) <= 1.0 + 1e-6
  }
}

test "a long gap counts as a tenth of a second, and the rest isn't made up later" {
  var pace = Pace()
  expect pace.advance(15.0) == 1
  expect pace.advance(each(100.1, 250.0, 3_600_000.0)) == 10
  expect pace.advance(15.0) == 2 and pace.leftover == 0.0
}

test "a clock that stands still or goes back plays nothing" {
  var pace = Pace()
  expect pace.advance(5.0) == 0
  expect pace.advance(each(0.0, -0.97, -5000.0)) == 0 and pace.leftover == 0.5
}
