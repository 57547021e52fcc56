// The rules of a deep clean, played with no page.
import ../generator/apartment { Apartment, Number, last_number }
import ./floor { Area, Floor, Square }
import ./robot { Heading }
import ./run { Mode, Run }

// Plays on until this many ticks have passed since the first press, or the run ends.
fn play_until(edit run: Run, ticks: Int, is_covered: Bool) {
  while run.ticks < ticks and run.tick(is_covered) is not none {}
}

// The eyes are open for the first `ticks_open`, and then shut.
fn played(number: Number, mode: Mode, ticks_open: Int, ticks: Int) -> Run {
  var run = Apartment(number).start_run(mode)
  play_until(edit run, min(ticks_open, ticks), false)
  play_until(edit run, ticks, true)
  run
}

const to_the_end = 99_999

test "held from the start, the robot dashes only after three seconds" {
  expect played(20, :deep, 0, 300).robot == played(20, :quick, 0, 300).robot
  expect played(20, :deep, 0, 301).robot == played(20, :quick, 0, 302).robot
  (mode, ticks) = each((Mode.deep, 325), (Mode.quick, 350))
  run = played(20, mode, 0, to_the_end)
  expect run.ending() == :fell and run.ticks == ticks and run.cleaning.cleaned.size == 87
}

test "the first three seconds are safe in every apartment" {
  expect played(each(1..=last_number), :deep, 0, 300).ending() is none
}

test "a dash begins with the 151st shut tick, and goes the same way for no extra battery" {
  expect played(1, :deep, 600, 750).robot == played(1, :quick, 600, 750).robot
  expect played(1, :deep, 600, 750).cleaning.cleaned.size == 155
  expect played(1, :deep, 600, 751).robot == played(1, :quick, 600, 752).robot
  (deep, quick) = (played(1, :deep, 600, 950), played(1, :quick, 600, 1150))
  expect deep.cleaning.cleaned.size == 186 and deep.battery == 6550
  expect deep.robot == quick.robot and deep.trail == quick.trail
}

test "a pause or a glance ends a dash, and the wait starts afresh" {
  var run = played(1, :deep, 600, 950)
  if each(true, false) { run.break_dash() } else { _ = run.tick(false) }
  for _ in 0..150 { expect run.tick(true)?.size == 1 }
  expect run.tick(true)?.size == 2
}

// A corridor that the robot takes over three seconds to get down.
fn corridor_run(length: Int, has_stairs: Bool, mode: Mode) -> Run {
  var floor = Floor()
  floor.lay(Area(1, 1, length, 3), :bare)
  if has_stairs { floor.lay(Area(length, 1, 2, 3), :stairs) }
  Run(floor, Square { x: 2, y: 2 }, Heading { is_rightward: true, is_downward: true }, mode)
}

test "a step that falls, or sweeps the last square, is the last of its dash" {
  (length, has_stairs) = (each(24..30), each(true, false))
  var deep = corridor_run(length, has_stairs, :deep)
  var quick = corridor_run(length, has_stairs, :quick)
  play_until(edit deep, to_the_end, true)
  play_until(edit quick, to_the_end, true)
  expect deep.ending() is some(:fell | :spotless) and deep.ending() == quick.ending()
  expect deep.robot == quick.robot and deep.ticks == 300 + (quick.ticks - 300).ceil_div(2)
}
