// One outing of the robot, from its dock until its battery dies, it falls, or no dust is left.
import ./cleaning { Cleaning }
import ./floor { Floor, Square }
import ./reach
import ./robot { Heading, Move, Point, Robot }

pub const ticks_per_second = 100
pub const full_battery = 75 * ticks_per_second

pub type Ending = drained | fell | spotless

pub type Run {
  pub readonly floor: Floor,
  pub readonly robot: Robot,
  pub readonly cleaning: Cleaning,
  // This is in ticks.
  pub readonly battery: Int,
  // The dock, and then each point where the robot turned.
  pub readonly trail: List<Point>,
  // The squares that the robot's middle can get to, of which the first is its dock.
  spots: ProofOnly<List<Square>>,
}
  claim 0 <= @battery <= full_battery
  // Unless it has fallen, the robot is on one of the spots, and no step leads off them.
  claim @spots.has(@robot.at.square()) or @floor.at(@robot.at.square()) == :stairs
  claim every spot in @spots { reach.leads_only_to(@floor, spot, @spots) }
  // The target is the floor and rugs that the brushes touch from those spots.
  claim every square: Square {
    @cleaning.target.has(square)
      == (@floor.at(square) is :bare | :rug
        and any spot in @spots { spot.is_within_one_of(square) })
  }
  // If it fitted at its dock, no part of the robot is ever in a wall or furniture.
  claim @spots.size > 0
    and if @floor.has_room_at(@spots[0]) { @floor.has_room_at(@robot.at.square()) }

pub fn Run.new(floor: Floor, dock: Square, heading: Heading) -> Run {
  claim result.cleaning.target == reach.brushed_from(floor, reach.spots_from(floor, dock))
  claim result.cleaning.cleaned.is_empty()
  claim result.robot.at.square() == dock and result.floor == floor
  claim result.spots == reach.spots_from(floor, dock) and result.robot.heading == heading
  claim result.battery == full_battery and result.trail == [result.robot.at]

  robot = Robot(dock, heading)
  spots = reach.spots_from(floor, dock)
  cleaning = Cleaning(reach.brushed_from(floor, spots))
  Run { floor, robot, cleaning, battery: full_battery, trail: [robot.at], spots: proof_only(spots) }
}

pub fn Run.ending(self) -> Ending? {
  spec has_fallen = @floor.at(@robot.at.square()) == :stairs
  spec has_dust = any square in @cleaning.target { not @cleaning.cleaned.has(square) }
  claim (result == :fell) == has_fallen
  claim (result == :spotless) == (not has_fallen and not has_dust)
  claim (result is none) == (not has_fallen and has_dust and @battery > 0)

  proof pigeonhole(@cleaning.cleaned.keys(), square => square, @cleaning.target.keys())
  proof if not has_dust {
    pigeonhole(@cleaning.target.keys(), square => square, @cleaning.cleaned.keys())
  }

  if @floor.at(@robot.at.square()) == :stairs { return :fell }
  if @cleaning.cleaned.size == @cleaning.target.size { return :spotless }
  if @battery == 0 { return :drained }
  none
}

pub fn Run.is_on_rug(self) -> Bool { @floor.at(@robot.at.square()) == :rug }

pub fn Run.seconds_left(self) -> Int {
  claim (result - 1) * ticks_per_second < @battery <= result * ticks_per_second

  @battery.ceil_div(ticks_per_second)
}

// Plays one tick. Gives none, and changes nothing, once the run has ended.
pub fn Run.tick(edit self, is_covered: Bool) -> Move? {
  claim (result is none) == (old @ending() is not none)
  claim if result is none { identical(self, old self) } else { @battery == old @battery - 1 }
  claim identical(@floor, old @floor) and identical(@cleaning.target, old @cleaning.target)
  claim @spots == old @spots

  // The robot takes exactly one step, so all that `Robot.step` claims is true of a tick.
  claim if result is some(made) { (@robot, made) == (old @robot).stepped(@floor, is_covered) }

  // It never rolls into a wall or furniture, or onto the dark while it can see.
  claim if @robot.at != old @robot.at {
    @floor.has_room_at(@robot.at.square())
      and (is_covered or @floor.at(@robot.at.square()) == :bare)
  }

  // The trail gains the place of each turn, and nothing else.
  claim if @robot.heading == old @robot.heading {
    @trail == old @trail
  } else {
    @trail == old @trail + [@robot.at]
  }

  // Only something solid turns a covered robot, and a robot that can see never falls.
  claim if is_covered and @robot.heading != old @robot.heading { result == some(Move.bumped) }
  claim if not is_covered and @ending() is some(:fell) { old @ending() is some(:fell) }

  // What's clean stays clean, and nothing is cleaned from a distance.
  claim every square in old @cleaning.cleaned { @cleaning.cleaned.has(square) }
  claim every square in @cleaning.cleaned {
    (old @cleaning.cleaned).has(square) or @robot.at.square().is_within_one_of(square)
  }

  // Unless it has just fallen, the robot leaves no dust under its brushes.
  claim if result is not none and @ending() != :fell {
    @cleaning.is_clean_around(@robot.at.square())
  }

  // No floor that it brushes goes uncounted for having been left out of the target.
  claim if result is not none and @ending() != :fell {
    every square: Square {
      if @robot.at.square().is_within_one_of(square) and @floor.at(square) is :bare | :rug {
        @cleaning.cleaned.has(square)
      }
    }
  }

  if @ending() is not none { return none }
  @battery -= 1
  proof robot_stays_in_reach(@floor, @spots, @robot, is_covered)
  move = @robot.step(@floor, is_covered)
  if move is :bumped | :shied { @trail.push(@robot.at) }
  if @floor.at(@robot.at.square()) != :stairs { @cleaning.sweep(@robot.at.square()) }
  move
}

// The search for the target agrees with how the robot really moves: unless it falls, it never
// leaves the spots that were found.
pub proof fn robot_stays_in_reach(floor: Floor, spots: [Square], robot: Robot, is_covered: Bool) {
  require every spot in spots { reach.leads_only_to(floor, spot, spots) }
  require spots.has(robot.at.square())

  spec next = robot.after_step(floor, is_covered).at.square()
  claim spots.has(next) or floor.at(next) == :stairs
}
