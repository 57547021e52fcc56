// The rules of a deep clean, played with no page.
import random
import ../generator/apartment { Apartment, Number, last_number }
import ./floor { Area, Floor, Square }
import ./robot { Heading, Robot }
import ./run { Docking, Mode, Run }
import ./stars

// Plays on until this many ticks have passed since the first press, or the run ends.
fn play_until(edit run: Run, ticks: Int, is_covered: Bool) {
  while run.ticks < ticks and run.tick(is_covered) is not none {}
}

// The eyes are open for the first `ticks_open`, and then shut.
fn played(number: Number, mode: Mode, ticks_open: Int, ticks: Int) -> Run {
  var run = Apartment(number).start_run(mode)
  play_until(edit run, min(ticks_open, ticks), false)
  play_until(edit run, ticks, true)
  run
}

const to_the_end = 99_999

test "held from the start, the robot dashes only after three seconds" {
  expect played(20, :deep, 0, 300).robot == played(20, :quick, 0, 300).robot
  expect played(20, :deep, 0, 301).robot == played(20, :quick, 0, 302).robot
  (mode, ticks) = each((Mode.deep, 325), (Mode.quick, 350))
  run = played(20, mode, 0, to_the_end)
  expect run.ending() == :fell and run.ticks == ticks and run.cleaning.cleaned.size == 87
  expect stars.score(run) is none
}

test "in every apartment, the first press can be held for three seconds" {
  expect played(each(1..=last_number), :deep, 0, 300).ending() is none
}

test "a dash begins with the 151st shut tick, and goes the same way for no extra battery" {
  expect played(1, :deep, 600, 750).robot == played(1, :quick, 600, 750).robot
  expect played(1, :deep, 600, 750).cleaning.cleaned.size == 155
  expect played(1, :deep, 600, 751).robot == played(1, :quick, 600, 752).robot
  (deep, quick) = (played(1, :deep, 600, 950), played(1, :quick, 600, 1150))
  expect deep.cleaning.cleaned.size == 186 and deep.battery == 6550
  expect deep.robot == quick.robot and deep.trail == quick.trail
}

test "a pause or a glance ends a dash, and the wait starts afresh" {
  var run = played(1, :deep, 600, 950)
  if each(true, false) { run.break_dash() } else { _ = run.tick(false) }
  for _ in 0..150 { expect run.tick(true)?.size == 1 }
  expect run.tick(true)?.size == 2
}

// A corridor that the robot takes over three seconds to get down.
fn corridor_run(length: Int, has_stairs: Bool, mode: Mode) -> Run {
  var floor = Floor()
  floor.lay(Area(1, 1, length, 3), :bare)
  if has_stairs { floor.lay(Area(length, 1, 2, 3), :stairs) }
  Run(floor, Square { x: 2, y: 2 }, Heading { is_rightward: true, is_downward: true }, mode)
}

test "a step that falls, or sweeps the last square, is the last of its dash" {
  (length, has_stairs) = (each(24..30), each(true, false))
  var deep = corridor_run(length, has_stairs, :deep)
  var quick = corridor_run(length, has_stairs, :quick)
  play_until(edit deep, to_the_end, true)
  play_until(edit quick, to_the_end, true)
  expect deep.ending() is some(:fell | :spotless) and deep.ending() == quick.ending()
  expect deep.robot == quick.robot and deep.ticks == 300 + (quick.ticks - 300).ceil_div(2)
}

test "left alone in apartment 1, the robot docks eight times, and lasts 90.6 seconds" {
  var run = played(1, :deep, to_the_end, 1560)
  expect run.kept().percent() == 0 and run.cleaning.cleaned.size == 241 and run.bin_worth() == 1205
  play_until(edit run, 1571, false)
  expect run.last_docking is some(Docking { tick: 1571, kept: 241, gain: 1205, .. })
  expect run.battery == 7134 and run.kept().percent() == 21 and run.bin_worth() == 0
  var dockings = Set.of([run.last_docking])
  while run.tick(false) is not none { dockings.add(run.last_docking) }
  expect dockings.size == 8 and run.last_docking?.tick == 8019 and run.last_docking?.gain == 0
  expect run.ending() == :drained and run.ticks == 9060 and run.cleaning.cleaned.size == 313
  expect stars.score(run) == 27 and stars.so_far(run) == 0

  quick = played(1, :quick, to_the_end, to_the_end)
  expect quick.ticks == 7500 and quick.cleaning.cleaned.size == 312 and quick.last_docking is none
}

test "the battery holds 75 seconds, and the rest is lost" {
  run = played(1, :deep, 600, 1161)
  expect run.last_docking is some(Docking { tick: 1161, kept: 241, gain: 1161, .. })
  expect run.battery == 7500 and run.bin_worth() == 0
}

test "after a pause, the same docking comes later" {
  var run = played(1, :deep, 600, 950)
  run.break_dash()
  play_until(edit run, 1100, true)
  expect run.cleaning.cleaned.size == 189
    and played(1, :deep, 600, 1100).cleaning.cleaned.size == 222
  play_until(edit run, 1236, true)
  expect run.last_docking is some(Docking { tick: 1236, kept: 241, gain: 1205, .. })
    and run.battery == 7469
}

// The robot is left frozen on a rug until this tick, and is then held until 87.71 seconds.
fn frozen_until(tick: Int) -> Run {
  var run = played(1, :deep, 600, 1890)
  play_until(edit run, tick, false)
  play_until(edit run, 8771, true)
  run
}

test "a docking in the battery's last tick is in time, and a later one isn't" {
  saved = frozen_until(5542)
  expect saved.last_docking?.tick == 8771 and saved.last_docking?.gain == 649 * 5
  expect saved.ending() is none and saved.battery == 3245
  late = frozen_until(5544)
  expect late.ending() == :drained and late.ticks == 8771 and late.cleaning.cleaned.size == 912
  expect stars.score(late) == 80 and stars.so_far(late) == 2
}

test "a fall loses only the bin" {
  run = played(1, :deep, 600, to_the_end)
  expect run.ending() == :fell and run.ticks == 7207
  expect run.cleaning.cleaned.size == 994 and run.kept().cleaned == 940
  expect stars.score(run) == 82 and stars.so_far(run) == 2

  // What was swept here would have earned a star.
  other = played(3, :deep, 2500, to_the_end)
  expect other.ending() == :fell and other.ticks == 6250 and other.cleaning.share().percent() == 70
  expect stars.score(other) == 59 and stars.so_far(other) == 0
}

// A deep clean as the rules tell it, with a set for the bin. It shares only how the robot moves.
type Model {
  robot: Robot,
  battery: Int = 7500,
  tick: Int = 0,
  shut: Int = 0,
  bin: Set<Square> = Set(),
  kept: Set<Square> = Set(),
  is_over: Bool = false,
}

fn Model.play(edit self, start: Run, is_covered: Bool) {
  home = start.robot.at.square()
  @tick += 1
  @battery -= 1
  @shut = if is_covered { @shut + 1 } else { 0 }
  for _ in 0..(if @shut >= 151 and @tick >= 301 { 2 } else { 1 }) {
    from = @robot.at.square()
    _ = @robot.step(start.floor, is_covered)
    to = @robot.at.square()
    @is_over = start.floor.at(to) == :stairs
    if @is_over { return }
    for square in Area(to.x - 1, to.y - 1, 3, 3).squares() {
      if start.floor.at(square) != :stairs and not @kept.has(square) { @bin.add(square) }
    }

    if distance(from, home) > 1 and distance(to, home) <= 1 {
      for square in replace(edit @bin, Set()) {
        @kept.add(square)
        @battery = min(@battery + 5, 7500)
      }
    }

    @is_over = @bin.size + @kept.size == start.cleaning.target.size
    if @is_over { return }
  }

  @is_over = @battery == 0
}

fn distance(a: Square, b: Square) -> Int { max((a.x - b.x).abs(), (a.y - b.y).abs()) }

test "a run matches a plain model to its end, through random holds and pauses" {
  number: Number = each(1..=last_number)
  start = Apartment(number).start_run(:deep)
  var run = copy start, model = Model { robot: start.robot }, rng = random.new(number)
  while not model.is_over {
    if rng.below(4) == 0 {
      run.break_dash()
      model.shut = 0
    }

    is_covered = rng.below(3) > 0
    for _ in 0..rng.below(400) {
      if model.is_over { break }
      model.play(start, is_covered)
      expect run.tick(is_covered) is not none and (run.ending() is not none) == model.is_over
      expect run.robot == model.robot and run.battery == model.battery
      expect run.kept().cleaned == model.kept.size and run.bin_worth() == 5 * model.bin.size
    }
  }

  has_fallen = start.floor.at(model.robot.at.square()) == :stairs
  counted = model.kept.size + (if has_fallen { 0 } else { model.bin.size })
  expect stars.score(run)
    == (if counted > 0 { some(100 * counted / start.cleaning.target.size) } else { none })
}
