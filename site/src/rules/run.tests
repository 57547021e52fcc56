import ./floor { Area, Ground }

// A hall of 46 by 30 squares, which a dark band cuts in two.
fn hall_cut_by(ground: Ground) -> Run {
  var floor = Floor()
  floor.lay(Area(1, 1, 46, 30), :bare)
  floor.lay(Area(20, 1, 4, 30), ground)
  start_on(floor)
}

fn start_on(floor: Floor) -> Run {
  Run(floor, Square { x: 2, y: 2 }, Heading { is_rightward: true, is_downward: true })
}

fn play_out(edit run: Run, is_covered: Bool) {
  while run.ending() is none { _ = run.tick(is_covered) }
}

test "left alone, the robot stays on its side of a rug until the battery dies" {
  var run = hall_cut_by(:rug)
  play_out(edit run, false)
  expect run.ending() == :drained and run.seconds_left() == 0
  expect run.cleaning.share_of(Area(21, 1, 26, 30)).cleaned == 0
}

test "covered, it crosses the rug" {
  var run = hall_cut_by(:rug)
  play_out(edit run, true)
  expect run.ending() == :drained
  expect run.cleaning.share_of(Area(24, 1, 23, 30)).cleaned > 100
}

test "covered, it falls down the stairs, and then nothing more happens" {
  var run = hall_cut_by(:stairs)
  play_out(edit run, true)

  // It has 17,500 units to go, at 46 a tick.
  expect run.ending() == :fell and run.battery == full_battery - 381
  expect run.tick(true) is none and run.battery == full_battery - 381
}

test "the run ends early when no dust is left" {
  var floor = Floor()
  floor.lay(Area(1, 1, 5, 3), :bare)
  var run = start_on(floor)
  play_out(edit run, false)
  expect run.ending() == :spotless and run.cleaning.cleaned.size == 15 and run.battery > 0
}

test "the count matches a plain tally of where the robot has been" (holds: List<(Bool, u8)>) {
  var run = hall_cut_by(:rug), tally = List.filled(48 * 32, 0)
  for (is_covered, ticks) in holds {
    for _ in 0..ticks {
      if run.tick(is_covered) is none { break }
      (x, y) = (run.robot.at.x / 1000, run.robot.at.y / 1000)
      for i in 0..9 { tally[(y - 1 + i / 3) * 48 + x - 1 + i % 3] += 1 }
    }
  }

  expect run.cleaning.share().cleaned == tally.count(visits => visits > 0)
}

test "the trail has each turn, at a rug and then at a wall" {
  var run = hall_cut_by(:rug)
  while run.trail.size < 3 { _ = run.tick(false) }

  // It rolls 380 ticks of (46, 46), and then 256 of (-52, 39).
  expect run.trail.map(at => (at.x, at.y)) == [(2500, 2500), (19_980, 19_980), (6668, 29_964)]
}
