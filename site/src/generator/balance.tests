// Plays the apartments with simple players, to check that choosing edges well is what pays.
import ../rules/run { Run, ticks_per_second }
import ../rules/stars
import ./apartment { Apartment, Number }

// Holds the button just long enough to get over the rug that's ahead.
fn cross(edit run: Run) {
  while run.tick(true) is not none and run.floor.at(run.robot.at.square()) == :rug {}
}

fn is_at_dark_edge(run: Run) -> Bool {
  var robot = copy run.robot
  robot.step(run.floor, false) == :shied
}

// How many squares are clean once the robot has been left alone until this much battery is left.
fn cleaned_by(take run: Run, battery: Int) -> Int {
  while run.battery > battery and run.tick(false) is not none {}
  if run.ending() == :fell { 0 } else { run.cleaning.cleaned.size }
}

// At each dark edge, this player takes the way that cleans more in the next four seconds.
fn play_thoughtfully(number: Number) -> Int {
  var run = Apartment(number).start_run()
  while run.ending() is none {
    if is_at_dark_edge(run) {
      var crossed = run
      cross(edit crossed)
      horizon = run.battery - 4 * ticks_per_second
      if cleaned_by(crossed, horizon) >= cleaned_by(run, horizon) { run = crossed }
    }

    _ = run.tick(false)
  }

  stars_for(run)
}

fn play_idly(number: Number) -> Int {
  var run = Apartment(number).start_run()
  while run.tick(false) is not none {}
  stars_for(run)
}

fn stars_for(run: Run) -> Int {
  stars.for_percent(stars.score(run) else panic("the robot fell"))
}

const sample: List<Number> = [1, 2, 3, 7, 12, 50, 99]

test "someone who never presses the button gets no star" {
  for number in sample { expect play_idly(number) == 0 }
}

test "someone who looks ahead gets two stars, and three in the first apartments" {
  for number in sample {
    expect play_thoughtfully(number) >= if number <= 3 { 3 } else { 2 }
  }
}

test "someone who never lets go ends up down the stairs, with no score" {
  var run = Apartment(12).start_run()
  while run.tick(true) is not none {}
  expect run.ending() == :fell and stars.score(run) is none
}
