import random
import test_tabs { BrowserTab, css, open_tab, role, wait }
import ./generator/apartment { Apartment }
import ./hands { Hand, board, leave_and_come_back, let_go, put_down, red_button }
import ./helpers { is_on, open_game, squares_swept }
import ./rules/run { Phase }

with test_tabs

const button = "Hold to shut its eyes"

fn is_covered(tab: BrowserTab) -> Bool {
  is_pressed = is_on(tab, button)
  expect tab.has_text(role(:status), "Eyes shut.") == is_pressed
  is_pressed
}

test "Space starts the run, and covers the sensor for as long as it's held" {
  tab = open_tab("/")
  expect tab.has_text(role(:status), "to start") and not is_covered(tab)
  tab.key_down("space")
  tab.key_repeat("space")
  expect is_covered(tab)
  tab.key_up("space")
  expect tab.has_text(role(:status), "Eyes open.") and not is_covered(tab)
}

test "Enter holds the button while that has the focus" {
  tab = open_tab("/")
  put_down(tab, :enter, button)
  expect is_covered(tab)
  let_go(tab, :enter)
  expect not is_covered(tab)
}

test "a pointer that slides off before it's let go still lets go" {
  tab = open_tab("/")
  put_down(tab, :mouse, each(red_button, board))
  tab.point_at(css("h1"), 5.0, 5.0)
  expect is_covered(tab)
  let_go(tab, :mouse)
  expect not is_covered(tab)
}

test "with two fingers down, the sensor stays covered until both lift" {
  tab = open_game("/", has_touch_screen: true)
  put_down(tab, :finger, board)
  put_down(tab, :second_finger, button)
  let_go(tab, :finger)
  expect is_covered(tab)
  let_go(tab, :second_finger)
  expect not is_covered(tab)
}

test "leaving the tab pauses the run, and lets go of the button" {
  tab = open_tab("/")
  tab.key_down("space")
  leave_and_come_back(tab)
  expect tab.has_text(role(:status), "Paused.")
  tab.click(button)
  expect tab.has_text(role(:status), "Eyes open.")
}

test "Space that's held through a pause still covers the sensor" {
  tab = open_tab("/")
  tab.key_down("space")
  tab.click("Pause")
  tab.click("Pause")
  expect is_covered(tab)
}

const space_bar = Hand.key("space")

// A hand presses if it's up, and lets go if it's down.
type Step = move(Hand) | pause | start_over | leave_tab | look_at_list

// Opening a page is slow, so there are a few long series and not many short ones.
fn random_steps(seed: Int) -> List<Step> {
  kinds: List<Step> = [
    :move(space_bar),
    :move(:finger),
    :pause,
    :start_over,
    :leave_tab,
    :look_at_list,
  ]

  // The first three come more often, since the others let go of the button.
  choices = kinds + kinds[..3] + kinds[..3]
  var rng = random.new(seed)
  List.filled_by(50, _ => choices[rng.below(choices.size)])
}

fn perform(tab: BrowserTab, step: Step, edit down: Set<Hand>) {
  match step {
    :move(hand) if down.has(hand) => {
      _ = down.swap_remove(hand)
      let_go(tab, hand)
    }
    :move(hand) => {
      down.add(hand)
      put_down(tab, hand, board)
    }
    :pause => tab.press("p")
    :start_over => tab.press("r")
    :leave_tab => leave_and_come_back(tab)
    :look_at_list => {
      tab.click("Apartment 20")
      if down.has(space_bar) { tab.key_repeat("space") }
      for hand in copy down { perform(tab, :move(hand), edit down) }
      tab.press("escape")
    }
  }
}

test "the robot is covered just while a press that shuts its eyes is held, and only R loses a run" {
  set_time_limit(300s)
  tab = open_game("/?apartment=20")
  start = Apartment(20).start_run()

  // A hand that's down stops holding if the player starts over or goes away.
  var down = Set<Hand>(), holding = Set<Hand>(), phase = Phase.ready, run = copy start
  for step in random_steps(each(1..=8)) {
    perform(tab, step, edit down)
    match step {
      :move(hand) if down.has(hand) => {
        only_goes_on = phase == :paused and run.floor.at(run.robot.at.square()) == :bare
        if not only_goes_on { holding.add(hand) }
        phase = :rolling
      }
      :move(hand) => _ = holding.swap_remove(hand)
      :pause if phase == :paused => phase = :rolling
      :pause | :leave_tab | :look_at_list => if phase == :rolling { phase = :paused }
      :start_over => (phase, run) = (:ready, copy start)
    }

    if step is :start_over | :leave_tab | :look_at_list { holding = Set() }
    is_held = phase == :rolling and not holding.is_empty()
    expect is_covered(tab) == is_held

    // The test plays the run alongside the page.
    wait(400ms)
    if phase == :rolling {
      for _ in 0..40 { _ = run.tick(is_held) }
    }

    expect tab.texts(css(".total p span")) == ["{run.cleaning.cleaned.size} of 1,058 squares"]
    if run.ending() is not none { break }
  }
}

test "in Tap mode, only a press or starting over changes the eyes, and the run follows them" {
  set_time_limit(300s)
  tab = open_game("/?apartment=20")
  tab.press("t")
  start = Apartment(20).start_run()
  var down = Set<Hand>(), is_shut = false, phase = Phase.ready, run = copy start
  for step in random_steps(each(1..=4)) {
    perform(tab, step, edit down)
    match step {
      :move(hand) if down.has(hand) => {
        if phase == :rolling { is_shut = not is_shut }
        if phase == :paused { is_shut = run.floor.at(run.robot.at.square()) == :rug }
        phase = :rolling
      }
      :move(_) => {}
      :pause if phase == :paused => phase = :rolling
      :pause | :leave_tab | :look_at_list => if phase == :rolling { phase = :paused }
      :start_over => (is_shut, phase, run) = (false, :ready, copy start)
    }

    expect is_on(tab, red_button) == is_shut
    wait(400ms)
    if phase == :rolling {
      for _ in 0..40 { _ = run.tick(is_shut) }
    }

    expect tab.texts(css(".total p span")) == ["{run.cleaning.cleaned.size} of 1,058 squares"]
    if run.ending() is not none { break }
  }
}

test "a finger goes on holding the button while the phone is turned" {
  set_time_limit(120s)
  tab = open_game("/?apartment=20", size: (390, 800), has_touch_screen: true)
  put_down(tab, :finger, red_button)
  wait(2.4s)
  tab.resize(800, 390)
  expect is_covered(tab) and squares_swept(tab) == 64
  wait(800ms)
  let_go(tab, :finger)
  wait(1.8s)
  expect tab.has_text(role(:status), "Eyes open.") and squares_swept(tab) == 105
}
