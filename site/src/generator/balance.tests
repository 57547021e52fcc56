// Plays the apartments with simple players, to check that choosing edges well is what pays.
import random
import ../rules/robot { Heading, Robot }
import ../rules/run { Mode, Run }
import ../rules/stars
import ./apartment { Apartment, Number, last_number }

// Holds the button just long enough to get over the rug that's ahead.
fn cross(edit run: Run) {
  while run.tick(true) is not none and run.floor.at(run.robot.at.square()) == :rug {}
}

fn is_at_dark_edge(run: Run) -> Bool {
  var robot = copy run.robot
  robot.step(run.floor, false) == :shied
}

// How many squares are clean once the robot has been left alone until this much battery is left.
fn cleaned_by(take run: Run, battery: Int) -> Int {
  while run.battery > battery and run.tick(false) is not none {}
  if run.ending() == :fell { 0 } else { run.cleaning.cleaned.size }
}

// At each dark edge, this player takes the way that cleans more in the next `foresight` ticks.
fn play_thoughtfully(number: Number, foresight: Int) -> Int {
  var run = Apartment(number).start_run()
  while run.ending() is none {
    if is_at_dark_edge(run) {
      var crossed = run
      cross(edit crossed)
      horizon = run.battery - foresight
      if cleaned_by(crossed, horizon) >= cleaned_by(run, horizon) { run = crossed }
    }

    _ = run.tick(false)
  }

  stars_for(run)
}

fn play_idly(number: Number, mode: Mode) -> Int {
  var run = Apartment(number).start_run(mode)
  while run.tick(false) is not none {}
  stars_for(run)
}

fn stars_for(run: Run) -> Int {
  stars.for_percent(run.mode, stars.score(run) else panic("the robot fell"))
}

test "someone who never presses the button gets no star" {
  expect play_idly(each(1..=last_number), each(Mode.quick, Mode.deep)) == 0
}

test "three stars can be won in every apartment, by looking from two to eight seconds ahead" {
  set_time_limit(120s)
  number: Number = each(1..=last_number)
  foresights = List.filled_by(25, attempt => 200 + (200 + 37 * attempt) % 600)
  expect foresights.any(foresight => play_thoughtfully(number, foresight) == 3)
}

// Whether keeping the eyes shut would send the robot down the stairs in the next tick.
fn is_at_brink(run: Run) -> Bool {
  once = run.robot.after_step(run.floor, true)
  [once, once.after_step(run.floor, true)].any(robot => run.floor.at(robot.at.square()) == :stairs)
}

// This player dashes everywhere, and lets go only for the stairs and for a few rugs, at random.
fn play_boldly(take run: Run, seed: Int) -> Int {
  var rng = random.new(seed)
  while run.ending() is none {
    _ = run.tick(not (is_at_brink(run) or (is_at_dark_edge(run) and rng.below(8) == 0)))
  }

  stars.so_far(run)
}

test "three stars can be won in a deep clean of every apartment" {
  set_time_limit(120s)
  start = Apartment(each(1..=last_number)).start_run(:deep)
  expect List.filled_by(300, i => i).any(seed => play_boldly(start, seed) == 3)
}

test "someone who never lets go ends up down the stairs, with no score" {
  var run = Apartment(12).start_run()
  while run.tick(true) is not none {}
  expect run.ending() == :fell and stars.score(run) is none
}

// The target comes from where the robot fits, but a player can steer only by bouncing.
test "in every apartment, each square of the target can be swept on one battery" {
  set_time_limit(120s)
  run = Apartment(each(1..=last_number)).start_run()
  var cleaning = copy run.cleaning, robots: List<Robot> = [run.robot]
  var turns = Set<(Int, Int, Heading)>()

  // This follows both ways from each dark edge, but only one of any turns that are much alike.
  for _ in 0..run.battery {
    for robot in replace(edit robots, []) {
      var ways: List<Robot> = [robot.after_step(run.floor, true)]
      if robot.stepped(run.floor, false) is (turned, :shied) { ways.push(turned) }
      for next in ways {
        if run.floor.at(next.at.square()) == :stairs { continue }
        if next.heading != robot.heading {
          turn = (next.at.x / 250, next.at.y / 250, next.heading)
          if turns.has(turn) { continue }
          turns.add(turn)
        }

        if next.at.square() != robot.at.square() { cleaning.sweep(next.at.square()) }
        robots.push(next)
      }
    }

    if cleaning.cleaned.size == cleaning.target.size { break }
  }

  expect cleaning.share().percent() == 100
}
