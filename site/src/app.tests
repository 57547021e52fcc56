import test_tabs { css, role, wait }
import ./generator/apartment { Apartment }
import ./hands { hold_space }
import ./helpers { open_game }
import ./rules/run { Run }

with test_tabs

test "letting go on a rug freezes the robot, at the battery's cost, until the next press" {
  tab = open_game("/")
  tab.key_down("space")

  // It comes to its first rug after 3.49 seconds.
  wait(3.7s)
  tab.key_up("space")
  swept = tab.texts(css(".total p"))
  wait(2s)
  expect tab.has_text(role(:status), "Frozen with fright!")
  expect tab.texts(css(".total p")) == swept and tab.texts(css(".battery b")) == ["70 s"]
  tab.key_down("space")
  wait(1s)
  expect tab.texts(css(".total p")) != swept
}

fn after_frame(take run: Run, is_covered: Bool) -> Run {
  for _ in 0..10 { _ = run.tick(is_covered) }
  run
}

// Returns how many frames that took.
fn roll_to_the_brink(edit run: Run) -> Int {
  var frames = 0
  while run.ending() is none and after_frame(run, true).ending() != :fell {
    run = after_frame(run, true)
    frames += 1
  }

  frames
}

test "a player who lets go only for the stairs wins stars" {
  set_time_limit(180s)
  tab = open_game("/")

  // The test plays the run alongside the page, to know when to let go.
  var run = Apartment(1).start_run()
  while run.ending() is none {
    hold_space(tab, 100ms * roll_to_the_brink(edit run))
    run = after_frame(run, false)
    wait(100ms)
  }

  cleaned = run.cleaning.cleaned.size
  percent = 100 * cleaned / 1137
  expect 60 <= percent < 75
  expect tab.texts(css(".total p > *")) == ["{percent}%", "{cleaned} of 1,137 squares"]
  expect tab.texts(css(".reached")) == ["45%", "60%"]
  expect tab.texts(css(".verdict .stars")) == ["★★☆"]
  expect tab.is_visible("That earns 2 stars. Sweep 75% for the next.")
  expect tab.is_visible("Best {percent}%")
}

test "random clicks and keys break nothing" {
  set_time_limit(180s)
  tab = open_game("/")
  expect tab.run_random_steps(40) succeeds
}
