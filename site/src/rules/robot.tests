import ./floor { Area, Ground }

const down_right = Heading { is_rightward: true, is_downward: true }

fn hall_with(area: Area, ground: Ground) -> Floor {
  var floor = Floor()
  floor.lay(Area(1, 1, 40, 30), :bare)
  floor.lay(area, ground)
  floor
}

// This robot is one step from the left edge of column 10.
fn at_the_edge() -> Robot {
  Robot { at: Point { x: 9990, y: 5500 }, heading: down_right }
}

test "an uncovered robot shies away from a rug and from stairs alike" {
  floor = hall_with(Area(10, 1, 4, 30), each(Ground.rug, Ground.stairs))
  var robot = at_the_edge()
  expect robot.step(floor, false) == :shied
  expect robot.step(floor, false) == :rolled
  expect robot.at == Point { x: 9990 - 52, y: 5500 + 39 }
}

test "a covered robot rolls straight onto either" {
  // It tips into the stairs as soon as it has gone across, and so doesn't finish its stride.
  (ground, y) = each((Ground.rug, 5546), (Ground.stairs, 5500))
  floor = hall_with(Area(10, 1, 4, 30), ground)
  var robot = at_the_edge()
  expect robot.step(floor, true) == :rolled
  expect robot == Robot { at: Point { x: 10_036, y }, heading: down_right }
}

test "a robot that's uncovered on a rug freezes until it's covered again" {
  floor = hall_with(Area(8, 1, 4, 30), :rug)
  var robot = at_the_edge()
  expect robot.step(floor, false) == :froze
  expect robot == at_the_edge()
  expect robot.step(floor, true) == :rolled
}

test "the robot bumps off furniture a square early, covered or not" {
  var robot = at_the_edge()
  expect robot.step(hall_with(Area(11, 1, 4, 30), :solid), each(true, false)) == :bumped
  expect not robot.heading.is_rightward and robot.heading.is_downward
}

test "an edge below the robot sends it back up" {
  var robot = Robot { at: Point { x: 5500, y: 9990 }, heading: down_right }
  expect robot.step(hall_with(Area(1, 10, 40, 4), :rug), false) == :shied
  expect robot.heading.is_rightward and not robot.heading.is_downward
}

test "the robot can't skip over the corner of a stairwell" {
  floor = hall_with(Area(10, 3, 3, 3), :stairs)
  var robot = Robot { at: Point { x: 9990, y: 5990 }, heading: down_right }
  expect robot.step(floor, true) == :rolled
  expect floor.at(robot.at.square()) == :stairs
}

test "every slant is the same speed, to within one part in 65" {
  for (across, down) in slants { expect 64 * 64 < across * across + down * down < 66 * 66 }
}
