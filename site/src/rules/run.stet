// One outing of the robot, from its dock until its battery dies, it falls, or no dust is left.
import ./cleaning { Cleaning }
import ./floor { Floor, Square }
import ./reach
import ./robot { Heading, Move, Point, Robot }

pub const ticks_per_second = 100
pub const full_battery = 75 * ticks_per_second

pub type Ending = drained | fell | spotless

pub type Run {
  pub readonly floor: Floor,
  pub readonly robot: Robot,
  pub readonly cleaning: Cleaning,
  // This is in ticks.
  pub readonly battery: Int,
  // The dock, and then each point where the robot turned.
  pub readonly trail: List<Point>,
}
  claim 0 <= @battery <= full_battery

pub fn Run.new(floor: Floor, dock: Square, heading: Heading) -> Run {
  claim result.cleaning.target == reach.brushed_from(floor, reach.spots_from(floor, dock))
  claim result.cleaning.cleaned.is_empty()
  claim result.robot.at.square() == dock and result.floor == floor

  robot = Robot(dock, heading)
  cleaning = Cleaning(reach.brushed_from(floor, reach.spots_from(floor, dock)))
  Run { floor, robot, cleaning, battery: full_battery, trail: [robot.at] }
}

pub fn Run.ending(self) -> Ending? {
  if @floor.at(@robot.at.square()) == :stairs { return :fell }
  if @cleaning.cleaned.size == @cleaning.target.size { return :spotless }
  if @battery == 0 { return :drained }
  none
}

pub fn Run.is_on_rug(self) -> Bool { @floor.at(@robot.at.square()) == :rug }

pub fn Run.seconds_left(self) -> Int { @battery.ceil_div(ticks_per_second) }

// Plays one tick. Gives none, and changes nothing, once the run has ended.
pub fn Run.tick(edit self, is_covered: Bool) -> Move? {
  claim (result is none) == (old @ending() is not none)
  claim if result is none { identical(self, old self) } else { @battery == old @battery - 1 }
  claim identical(@floor, old @floor) and identical(@cleaning.target, old @cleaning.target)

  // Only something solid turns a covered robot, and a robot that can see never falls.
  claim if is_covered and @robot.heading != old @robot.heading { result == some(Move.bumped) }
  claim if not is_covered and @ending() is some(:fell) { old @ending() is some(:fell) }

  // What's clean stays clean, and nothing is cleaned from a distance.
  claim every square in old @cleaning.cleaned { @cleaning.cleaned.has(square) }
  claim every square in @cleaning.cleaned {
    (old @cleaning.cleaned).has(square) or @robot.at.square().is_within_one_of(square)
  }

  // Unless it has just fallen, the robot leaves no dust under its brushes.
  claim if result is not none and @ending() != :fell {
    @cleaning.is_clean_around(@robot.at.square())
  }

  if @ending() is not none { return none }
  @battery -= 1
  move = @robot.step(@floor, is_covered)
  if move is :bumped | :shied { @trail.push(@robot.at) }
  if @floor.at(@robot.at.square()) != :stairs { @cleaning.sweep(@robot.at.square()) }
  move
}

// The search for the target agrees with how the robot really moves: unless it falls, it never
// leaves the spots that were found.
pub proof fn robot_stays_in_reach(floor: Floor, spots: [Square], robot: Robot, is_covered: Bool) {
  require every spot in spots { reach.leads_only_to(floor, spot, spots) }
  require spots.has(robot.at.square())

  spec next = robot.after_step(floor, is_covered).at.square()
  claim spots.has(next) or floor.at(next) == :stairs
}
