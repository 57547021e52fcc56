// One outing of the robot, from its dock until its battery dies, it falls, or no dust is left.
//
// The claims that state the rules spell out 7500, 5, 150 and 300 on purpose. If they used the
// constants below, as the code does, a slip in a constant would change both and still be proved.
import ./cleaning { Cleaning, Share }
import ./floor { Floor, Square }
import ./reach
import ./robot { Heading, Move, Point, Robot }

pub const ticks_per_second = 100
pub const full_battery = 75 * ticks_per_second

pub fn in_seconds(ticks: Int) -> Text { "{(F64(ticks) / F64(ticks_per_second)).to_fixed(2)} s" }

expect [0, 5, 1205, 3240].map(in_seconds) == ["0.00 s", "0.05 s", "12.05 s", "32.40 s"]

// A dash comes after this many ticks with the eyes shut, and never in a run's safe first ticks.
const ticks_to_wind_up = 150
pub const safe_ticks = 3 * ticks_per_second

// What each square in the bin adds to the battery.
const ticks_per_square = 5

// The ways to play. Only a deep clean has the dash, and a dock that does anything.
pub table Mode | label: Str {
  quick        | "Quick sweep"
  deep         | "Deep clean"
}

pub type Phase = ready | rolling | paused | over
pub type Ending = drained | fell | spotless

// When and which way the robot rolled onto the dock, how many squares were swept by then, and how
// many ticks the battery gained.
pub data Docking { tick: Int, heading: Heading, kept: Int, gain: Int }

pub type Run {
  pub readonly mode: Mode,
  pub readonly floor: Floor,
  pub readonly dock: Square,
  pub readonly robot: Robot,
  pub readonly cleaning: Cleaning,
  // This is in ticks.
  pub readonly battery: Int,
  // How many ticks have been played, and how many of the latest had the eyes shut with no break.
  pub readonly ticks: Int = 0,
  pub readonly shut_ticks: Int = 0,
  // How many times the robot has rolled or turned.
  pub readonly steps: Int = 0,
  pub readonly last_docking: Docking? = none,
  // The dock, and then each point where the robot turned.
  pub readonly trail: List<Point>,
  // The squares that the robot's middle can get to, of which the first is its dock.
  spots: ProofOnly<List<Square>>,
}
  claim 0 <= @battery <= full_battery
  claim 0 <= @shut_ticks <= @ticks
  // What's kept was swept, and a quick sweep never docks.
  claim 0 <= kept_at(@last_docking) <= @cleaning.cleaned.size
  claim @mode == :deep or @last_docking is none
  // A robot that had kept everything would have stopped before it could fall.
  claim if @last_docking is some(docking) {
    docking.kept != @cleaning.target.size or @floor.at(@robot.at.square()) != :stairs
  }
  // However often the robot docks, all the time that it has had or has left is its first 75 seconds
  // and at most 0.05 for each kept square.
  claim @ticks + @battery <= 7500 + 5 * kept_at(@last_docking)
  // Unless it has fallen, the robot is on one of the spots, and no step leads off them.
  claim @spots.has(@robot.at.square()) or @floor.at(@robot.at.square()) == :stairs
  claim every spot in @spots { reach.leads_only_to(@floor, spot, @spots) }
  // The target is the floor and rugs that the brushes touch from those spots.
  claim every square: Square {
    @cleaning.target.has(square)
      == (@floor.at(square) is :bare | :rug
        and any spot in @spots { spot.is_within_one_of(square) })
  }
  // If it fitted at its dock, no part of the robot is ever in a wall or furniture.
  claim @spots.size > 0
    and if @floor.has_room_at(@spots[0]) { @floor.has_room_at(@robot.at.square()) }

pub fn Run.new(floor: Floor, dock: Square, heading: Heading, mode: Mode = :quick) -> Run {
  claim result.cleaning.target == reach.brushed_from(floor, reach.spots_from(floor, dock))
  claim result.cleaning.cleaned.is_empty()
  claim result.robot.at.square() == dock and result.floor == floor
  claim result.spots == reach.spots_from(floor, dock) and result.robot.heading == heading
  claim result.battery == full_battery and result.trail == [result.robot.at]
  claim result.mode == mode and result.ticks == 0
  claim result.dock == dock and result.last_docking is none

  robot = Robot(dock, heading)
  spots = reach.spots_from(floor, dock)
  cleaning = Cleaning(reach.brushed_from(floor, spots))
  Run {
    mode,
    floor,
    dock,
    robot,
    cleaning,
    battery: full_battery,
    trail: [robot.at],
    spots: proof_only(spots),
  }
}

pub fn Run.ending(self) -> Ending? {
  spec has_fallen = @floor.at(@robot.at.square()) == :stairs
  spec has_dust = any square in @cleaning.target { not @cleaning.cleaned.has(square) }
  claim (result == :fell) == has_fallen
  claim (result == :spotless) == (not has_fallen and not has_dust)
  claim (result is none) == (not has_fallen and has_dust and @battery > 0)

  proof pigeonhole(@cleaning.cleaned.keys(), square => square, @cleaning.target.keys())
  proof if not has_dust {
    pigeonhole(@cleaning.target.keys(), square => square, @cleaning.cleaned.keys())
  }

  if @floor.at(@robot.at.square()) == :stairs { return :fell }
  if @cleaning.cleaned.size == @cleaning.target.size { return :spotless }
  if @battery == 0 { return :drained }
  none
}

pub fn Run.is_on_rug(self) -> Bool { @floor.at(@robot.at.square()) == :rug }

pub fn Run.seconds_left(self) -> Int {
  claim (result - 1) * ticks_per_second < @battery <= result * ticks_per_second

  @battery.ceil_div(ticks_per_second)
}

fn kept_at(docking: Docking?) -> Int { docking?.kept else 0 }

// The share that was swept at the last docking.
pub fn Run.kept(self) -> Share {
  claim result.target == @cleaning.target.size
  claim result.cleaned == (if @last_docking is some(docking) { docking.kept } else { 0 })

  Share { ..@cleaning.share(), cleaned: kept_at(@last_docking) }
}

// What the squares that have been swept since then are worth, in ticks of battery.
pub fn Run.bin_worth(self) -> Int {
  claim result == 5 * (@cleaning.cleaned.size - @kept().cleaned) and result >= 0

  ticks_per_square * (@cleaning.cleaned.size - kept_at(@last_docking))
}

// How many more ticks the eyes have to stay shut before a dash. A quick sweep never has one.
pub fn Run.ticks_until_dash(self) -> Int? {
  if @mode == :quick { return none }
  max(0, max(ticks_to_wind_up - @shut_ticks, safe_ticks - @ticks))
}

// Whether the next tick is a dash.
pub fn Run.dashes(self, is_covered: Bool) -> Bool {
  claim result == (@mode == :deep and is_covered and @shut_ticks >= 150 and @ticks >= 300)

  is_covered and @ticks_until_dash() == 0
}

// This is for a break that comes between two ticks, such as a pause.
pub fn Run.break_dash(edit self) {
  claim identical(self, Run { ..old self, shut_ticks: 0 })

  @shut_ticks = 0
}

// Plays one tick, and gives the move that each of its steps made. Gives none, and changes nothing,
// once the run has ended.
pub fn Run.tick(edit self, is_covered: Bool) -> List<Move>? {
  claim (result is none) == (old @ending() is not none)
  claim if result is none { identical(self, old self) }
  claim identical(@floor, old @floor) and identical(@cleaning.target, old @cleaning.target)
  claim @spots == old @spots and @mode == old @mode and @dock == old @dock
  claim if result is not none {
    @ticks == old @ticks + 1 and @shut_ticks == (if is_covered { old @shut_ticks + 1 } else { 0 })
  }

  // The robot takes one step, and in a dash a second, unless the first has ended the run. So all
  // that `Robot.step` claims is true of each, and a dash's path is the same as any other.
  spec first = (old @robot).stepped(old @floor, is_covered)
  spec second = first.0.stepped(old @floor, is_covered)
  spec takes_two = (old self).dashes(is_covered) and (old self).goes_on_from(first.0.at.square())
  claim if result is some(moves) {
    if takes_two {
      @robot == second.0 and moves == [first.1, second.1]
    } else {
      @robot == first.0 and moves == [first.1]
    }
  }

  // A tick uses one of the battery's, even in a dash. If either step docks, each square that's
  // newly kept pays five, as far as the battery has room. Nothing that's kept is ever lost.
  claim kept_at(@last_docking) >= kept_at(old @last_docking)
  claim if result is not none {
    @battery
      == min(7500, old @battery - 1 + 5 * (kept_at(@last_docking) - kept_at(old @last_docking)))
  }

  claim if result is not none {
    if @docks_between(old @robot, first.0) or @docks_between(first.0, @robot) {
      @last_docking?.tick == @ticks and kept_at(@last_docking) >= old @cleaning.cleaned.size
    } else {
      @last_docking == old @last_docking
    }
  }

  // It never rolls into a wall or furniture, or onto the dark while it can see.
  claim if @robot.at != old @robot.at {
    @floor.has_room_at(@robot.at.square())
      and (is_covered or @floor.at(@robot.at.square()) == :bare)
  }

  // The trail gains the place of each turn, and nothing else.
  claim if result is not none {
    @trail == old @trail + turn_between(old @robot, first.0) + turn_between(first.0, @robot)
  }

  // Only something solid turns a covered robot, and a robot that can see never falls.
  claim if result is some(moves) {
    if is_covered and @robot.heading != old @robot.heading { moves.has(:bumped) }
  }

  claim if not is_covered and @ending() is some(:fell) { old @ending() is some(:fell) }

  // What's clean stays clean, and nothing is cleaned from a distance.
  claim every square in old @cleaning.cleaned { @cleaning.cleaned.has(square) }
  claim every square in @cleaning.cleaned {
    (old @cleaning.cleaned).has(square)
      or first.0.at.square().is_within_one_of(square)
      or @robot.at.square().is_within_one_of(square)
  }

  // Unless it has just fallen, the robot leaves no dust under its brushes.
  claim if result is not none and @ending() != :fell {
    @cleaning.is_clean_around(@robot.at.square())
  }

  // No floor that it brushes in either step goes uncounted for having been left out of the target.
  claim if result is not none {
    @has_counted_around(first.0.at.square()) and @has_counted_around(@robot.at.square())
  }

  if @ending() is not none { return none }
  is_dash = @dashes(is_covered)
  @battery -= 1
  @ticks += 1
  @shut_ticks = if is_covered { @shut_ticks + 1 } else { 0 }
  var moves: List<Move> = [@step(is_covered)]

  // The battery has paid for the whole tick, so it can't go flat between the two steps.
  if is_dash and @ending() is none | some(:drained) { moves.push(@step(is_covered)) }
  moves
}

fn Run.step(edit self, is_covered: Bool) -> Move {
  proved require @ending() is none | some(:drained)

  claim @cleaning.cleaned.size >= old @cleaning.cleaned.size

  // A docking keeps all that's swept, this step's squares included, and records the real gain.
  claim @last_docking
    == if @docks_between(old @robot, @robot) {
      some(Docking {
        tick: @ticks,
        heading: @robot.heading,
        kept: @cleaning.cleaned.size,
        gain: @battery - old @battery,
      })
    } else {
      old @last_docking
    }

  prove @cleaning.share().cleaned < @cleaning.target.size
  was_on_dock = @is_on_dock()
  proof robot_stays_in_reach(@floor, @spots, @robot, is_covered)
  move = @robot.step(@floor, is_covered)
  if move != :froze { @steps += 1 }
  if move is :bumped | :shied { @trail.push(@robot.at) }
  if @floor.at(@robot.at.square()) == :stairs { return move }
  @cleaning.sweep(@robot.at.square())
  if @mode == :deep and @is_on_dock() and not was_on_dock { @empty_bin() }
  move
}

fn Run.is_on_dock(self) -> Bool { @dock.footprint().has(@robot.at.square()) }

fn Run.empty_bin(edit self) {
  proved require @mode == :deep and @floor.at(@robot.at.square()) != :stairs

  gain = min(@bin_worth(), full_battery - @battery)
  @battery += gain
  @last_docking = Docking {
    tick: @ticks,
    heading: @robot.heading,
    kept: @cleaning.cleaned.size,
    gain,
  }
}

spec fn Run.docks_between(self, before: Robot, after: Robot) -> Bool {
  @mode == :deep
    and not @dock.is_within_one_of(before.at.square())
    and @dock.is_within_one_of(after.at.square())
    and @floor.at(after.at.square()) != :stairs
}

// Each tick adds one to `ticks`, so this is as many as any run can last.
pub proof fn every_run_ends(run: Run) {
  claim if run.ticks >= 7500 + 5 * run.cleaning.target.size { run.ending() is not none }

  prove run.cleaning.share().cleaned == run.cleaning.cleaned.size
}

// Whether a step to this square would neither be a fall nor sweep up the last of the dust.
spec fn Run.goes_on_from(self, middle: Square) -> Bool {
  @floor.at(middle) != :stairs and any square in @cleaning.target {
    not @cleaning.cleaned.has(square) and not middle.is_within_one_of(square)
  }
}

spec fn turn_between(before: Robot, after: Robot) -> [Point] {
  if after.heading == before.heading { [] } else { [after.at] }
}

spec fn Run.has_counted_around(self, middle: Square) -> Bool {
  @floor.at(middle) == :stairs or every square: Square {
    if middle.is_within_one_of(square) and @floor.at(square) is :bare | :rug {
      @cleaning.cleaned.has(square)
    }
  }
}

// The search for the target agrees with how the robot really moves: unless it falls, it never
// leaves the spots that were found.
pub proof fn robot_stays_in_reach(floor: Floor, spots: [Square], robot: Robot, is_covered: Bool) {
  require every spot in spots { reach.leads_only_to(floor, spot, spots) }
  require spots.has(robot.at.square())

  spec next = robot.after_step(floor, is_covered).at.square()
  claim spots.has(next) or floor.at(next) == :stairs
}
