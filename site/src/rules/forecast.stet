// Where the robot is about to go, so that the player can choose before it gets there.
import ./floor { Floor }
import ./robot { Point, Robot }
import ./run { Run }

// Each list has a point for each step. The two ways part at the next dark edge, where `ahead` ends,
// and they're empty if there's none in sight.
pub data Forecast { ahead: List<Point>, if_open: List<Point> = [], if_covered: List<Point> = [] }

const steps_ahead = 240
const steps_past_edge = 130

pub fn Forecast.new(floor: Floor, start: Robot) -> Forecast {
  var robot = start, ahead = List<Point>()
  for _ in 0..steps_ahead {
    at_edge = robot
    if robot.step(floor, false) is :shied | :froze {
      if_open = path(floor, at_edge, false)
      return Forecast { ahead, if_open, if_covered: path(floor, at_edge, true) }
    }

    ahead.push(robot.at)
  }

  Forecast { ahead }
}

// How many steps of one way the battery lasts for, if the eyes stay as they are until the edge.
pub fn Forecast.range(self, run: Run, is_covered_now: Bool, is_covered_at_edge: Bool) -> Int {
  length = @ahead.size + (if is_covered_at_edge { @if_covered.size } else { @if_open.size })
  if run.mode == :quick or run.battery >= length { return min(length, run.battery) }

  // A dash or a docking may take the robot further.
  var later = copy run
  while later.steps - run.steps < length {
    is_covered = if later.steps - run.steps < @ahead.size {
      is_covered_now
    } else {
      is_covered_at_edge
    }

    moves = later.tick(is_covered) else break
    if moves.has(:froze) { break }
  }

  min(length, later.steps - run.steps)
}

fn path(floor: Floor, start: Robot, is_covered: Bool) -> List<Point> {
  var robot = start, points = List<Point>()
  while points.size < steps_past_edge and floor.at(robot.at.square()) != :stairs {
    if robot.step(floor, is_covered) == :froze { break }
    points.push(robot.at)
  }

  points
}
