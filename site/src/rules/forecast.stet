// Where the robot is about to go, so that the player can choose before it gets there.
import ./floor { Floor }
import ./robot { Point, Robot }

// Each list has a point for each tick. The two ways part at the next dark edge, where `ahead` ends,
// and they're empty if there's none in sight.
pub data Forecast { ahead: List<Point>, if_open: List<Point> = [], if_covered: List<Point> = [] }

const ticks_ahead = 240
const ticks_past_edge = 130

pub fn Forecast.new(floor: Floor, start: Robot) -> Forecast {
  var robot = start, ahead = List<Point>()
  for _ in 0..ticks_ahead {
    at_edge = robot
    if robot.step(floor, false) is :shied | :froze {
      if_open = path(floor, at_edge, false)
      return Forecast { ahead, if_open, if_covered: path(floor, at_edge, true) }
    }

    ahead.push(robot.at)
  }

  Forecast { ahead }
}

fn path(floor: Floor, start: Robot, is_covered: Bool) -> List<Point> {
  var robot = start, points = List<Point>()
  while points.size < ticks_past_edge and floor.at(robot.at.square()) != :stairs {
    if robot.step(floor, is_covered) == :froze { break }
    points.push(robot.at)
  }

  points
}
