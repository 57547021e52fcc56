// How the robot moves. It's all in whole numbers, so the same presses always give the same path.
import ./floor { Floor, Square }

pub const units_per_square = 1000

// How far the robot rolls across and down in one step. Each turn moves it on to the next of these,
// which are all the same speed, so a bounce is never quite a mirror's and it doesn't wear a groove.
const slants: List<(Int, Int)> = [
  (46, 46), (52, 39), (56, 33), (60, 25), (58, 29), (54, 36), (49, 43),
  (39, 52), (33, 56), (25, 60), (36, 54),
]

pub data Point { x: Int, y: Int }

pub fn Point.square(self) -> Square {
  claim 0 <= @x - result.x * units_per_square < units_per_square
  claim 0 <= @y - result.y * units_per_square < units_per_square

  Square { x: @x.floor_div(units_per_square), y: @y.floor_div(units_per_square) }
}

pub type Slant = Int where 0 <= it < slants.size
pub data Heading { is_rightward: Bool, is_downward: Bool, slant: Slant = 0 }

// How far one step moves the robot.
pub fn Heading.stride(self) -> (Int, Int) {
  claim if @is_rightward { result.0 > 0 } else { result.0 < 0 }
  claim if @is_downward { result.1 > 0 } else { result.1 < 0 }

  // It's 0.065 of a square long, to within 0.001.
  spec x = 1000 * result.0 / units_per_square
  spec y = 1000 * result.1 / units_per_square
  claim 64 * 64 < x * x + y * y < 66 * 66

  (across, down) = slants[@slant]
  (if @is_rightward { across } else { -across }, if @is_downward { down } else { -down })
}

// What the robot did in a step. It bumps off what's solid, shies away from a dark edge, and freezes
// if it finds that it's on the dark already.
pub type Move = rolled | bumped | shied | froze

pub data Robot { at: Point, heading: Heading }

pub fn Robot.new(square: Square, heading: Heading) -> Robot {
  claim result.at.square() == square

  half = units_per_square / 2
  at = Point { x: square.x * units_per_square + half, y: square.y * units_per_square + half }
  Robot { at, heading }
}

// Moves the robot by one step. A tick has one of these, or two in a dash.
pub fn Robot.step(edit self, floor: Floor, is_covered: Bool) -> Move {
  // It turns only at something solid or dark, and at the dark only while it can see.
  claim (@heading != old @heading) == (result is :bumped | :shied)
  claim if result == :bumped { (old self).is_facing_solid(floor) }
  claim if result == :shied { not is_covered and (old self).is_facing_dark(floor) }
  claim (result == :froze) == (not is_covered and floor.at(old @at.square()).is_dark())
  claim (@at != old @at) == (result == :rolled)

  // It never rolls onto the dark while it can see, and never into a wall or furniture.
  claim if not is_covered and @at != old @at { floor.at(@at.square()) == :bare }
  claim if @at != old @at { floor.fits_robot(@at.square()) }

  // A roll is one stride along its heading. Only tipping into the stairs cuts that short.
  spec stride = old @heading.stride()
  spec side = (old self).squares_ahead()[0]
  claim if result == :rolled { @at.x == old @at.x + stride.0 }
  claim if result == :rolled {
    @at.y == old @at.y + (if floor.at(side) == :stairs { 0 } else { stride.1 })
  }

  // It never skips a square, or cuts across the corner of one that should have turned it.
  spec is_side_clear = floor.fits_robot(side) and (is_covered or floor.at(side) == :bare)
  claim (old @at.square()).is_within_one_of(@at.square())
  claim if result == :rolled { is_side_clear }

  // An edge at its side sends it back across, and any other sends it back up or down.
  claim if result is :bumped | :shied {
    (@heading.is_rightward == old @heading.is_rightward) == is_side_clear
      and (@heading.is_downward != old @heading.is_downward) == is_side_clear
      and @heading.slant == (old @heading.slant + 1) % slants.size
  }

  if not is_covered and floor.at(@at.square()).is_dark() { return :froze }

  // Going across first, and then up or down, tells a side edge from a top or a bottom one.
  (across, down) = @heading.stride()
  beside = Point { x: @at.x + across, y: @at.y }
  if turn_at(floor, beside.square(), is_covered) is some(turn) {
    @heading = Heading { ..@heading.wobbled(), is_rightward: not @heading.is_rightward }
    return turn
  }

  // A wheel that clips the corner of a stairwell is enough to tip the robot in.
  is_tipping = floor.at(beside.square()) == :stairs
  ahead = if is_tipping { beside } else { Point { x: beside.x, y: beside.y + down } }
  if turn_at(floor, ahead.square(), is_covered) is some(turn) {
    @heading = Heading { ..@heading.wobbled(), is_downward: not @heading.is_downward }
    return turn
  }

  @at = ahead
  :rolled
}

// How the robot turns away from this square, or none if it rolls on.
fn turn_at(floor: Floor, square: Square, is_covered: Bool) -> Move? {
  if not floor.fits_robot(square) { return :bumped }
  if floor.at(square).is_dark() and not is_covered { return :shied }
  none
}

fn Heading.wobbled(self) -> Heading { Heading { ..self, slant: (@slant + 1) % slants.size } }

spec fn Robot.is_facing_solid(self, floor: Floor) -> Bool {
  any square in @squares_ahead() { not floor.fits_robot(square) }
}

spec fn Robot.is_facing_dark(self, floor: Floor) -> Bool {
  any square in @squares_ahead() { floor.at(square) is :rug | :stairs }
}

fn Robot.squares_ahead(self) -> List<Square> {
  (across, down) = @heading.stride()
  x = @at.x + across
  [Point { x, y: @at.y }.square(), Point { x, y: @at.y + down }.square()]
}

// A covered robot moves just as it would if the rugs were taken up, or laid somewhere else.
pub proof fn rugs_make_no_difference_while_covered(robot: Robot, one: Floor, other: Floor) {
  require every square: Square {
    one.at(square) == other.at(square)
      or (one.at(square) is :bare | :rug and other.at(square) is :bare | :rug)
  }

  claim robot.after_step(one, true) == robot.after_step(other, true)
}

pub fn Robot.after_step(self, floor: Floor, is_covered: Bool) -> Robot {
  @stepped(floor, is_covered).0
}

// The robot after one step, and what it did. A claim can't call `step`, since that edits the robot.
pub fn Robot.stepped(self, floor: Floor, is_covered: Bool) -> (Robot, Move) {
  var moved = self
  move = moved.step(floor, is_covered)
  (moved, move)
}
