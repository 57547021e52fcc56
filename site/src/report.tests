import test_tabs { css, wait }
import ./generator/apartment { Apartment }
import ./hands { leave_and_come_back }
import ./helpers { open_game, play_ticks }

with test_tabs

test "the battery drains only while the robot is out" {
  tab = open_game("/")
  wait(2s)
  expect tab.texts(css(".battery b")) == ["75 s"]
  expect tab.texts(css(".total p > *")) == ["0%", "0 of 1,137 squares"]
  tab.press("space")
  wait(3.5s)
  expect tab.texts(css(".battery b")) == ["72 s"]
  leave_and_come_back(tab)
  wait(2s)
  expect tab.texts(css(".battery b")) == ["72 s"]
}

// Counts the squares that a covered robot brushes in a rectangle, without using Cleaning.
fn tally(left: Int, top: Int, right: Int, bottom: Int) -> Int {
  var run = Apartment(1).start_run(), brushed = Set<(Int, Int)>()
  while run.tick(true) is not none and run.ending() is none {
    for square in run.robot.at.square().footprint().squares() {
      if run.floor.at(square) != :stairs { brushed.add((square.x, square.y)) }
    }
  }

  brushed.count(((x, y)) => left <= x <= right and top <= y <= bottom)
}

test "the total and each room's share are those of the robot's path" {
  set_time_limit(180s)
  expect [tally(1, 17, 28, 31), tally(29, 17, 47, 31), tally(1, 1, 13, 16)] == [254, 77, 62]

  tab = open_game("/")
  tab.key_down("space")
  wait(30s)
  expect tab.texts(css(".total p > *")) == ["34%", "393 of 1,137 squares"]

  // With their doorways, those three rooms have 327, 206 and 167 squares to clean.
  expect tab.texts(css(".rooms tbody tr > *"))
    == ["Living room", "77%", "Bedroom", "0%", "Kitchen", "37%", "Study", "0%", "Bathroom", "37%"]
}

// test/colors.py sees that a low battery is red.
test "the battery is low from when it says 10 s" {
  set_time_limit(180s)
  tab = open_game("/?apartment=1")
  tab.press("space")
  play_ticks(tab, 6499)
  expect tab.texts(css(".battery:not(.low) b")) == ["11 s"]
  play_ticks(tab, 1)
  expect tab.texts(css(".battery.low b")) == ["10 s"]
}
