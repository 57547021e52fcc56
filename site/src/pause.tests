// What the press that ends a pause does to the robot's eyes.
import test_tabs { BrowserTab, css, role, wait }
import ./hands {
  Hand, board, hold_space, leave_and_come_back, let_go, put_down, red_button, shut_eyes,
}
import ./helpers { is_on, open_game }
import ./rules/button { Gesture }

with test_tabs

// In this apartment a covered robot is on a rug at 2.40 s, at the brink at 3.46 s, and falls at
// 3.50 s.
fn shut_from_the_start(time: Duration, gesture: Gesture = :hold) -> BrowserTab {
  tab = open_game("/?apartment=20", frame_rate: 50)

  // In Tap mode, the first press only starts the run.
  if gesture == :tap {
    for key in ["t", "space"] { tab.press(key) }
  }

  shut_eyes(tab, gesture)
  wait(time)
  tab
}

fn expect_flat_battery(tab: BrowserTab) {
  expect tab.is_visible("The battery is flat")
  expect tab.texts(css(".total p > *")) == ["24%", "258 of 1,058 squares"]
}

fn expect_fall_in(tab: BrowserTab, time: Duration) {
  wait(time - 20ms)
  expect tab.has_text(role(:status), "Eyes shut.")
  wait(20ms)
  expect tab.is_visible("Those were the stairs")
  expect tab.texts(css(".total p span")) == ["87 of 1,058 squares"]
}

test "a tap that ends a pause beside the stairs doesn't send the robot down them" {
  set_time_limit(180s)
  tab = shut_from_the_start(3.46s)
  tab.key_up("space")
  tab.press("p")
  hold_space(tab, 100ms)
  tab.set_frame_rate(10)
  wait(72s)
  expect_flat_battery(tab)
}

test "a finger that ends a pause leaves the eyes open, however long it stays down" {
  set_time_limit(180s)
  tab = shut_from_the_start(3.46s)
  tab.key_up("space")
  leave_and_come_back(tab)
  tab.set_frame_rate(10)
  put_down(tab, :finger, board)
  for _ in 0..72 {
    expect tab.has_text(role(:status), "Eyes open.")
    wait(1s)
  }

  expect_flat_battery(tab)
}

test "a press that ends a pause on a rug shuts the eyes at once" {
  set_time_limit(120s)
  tab = shut_from_the_start(2.4s)
  tab.press("p")
  tab.key_up("space")
  tab.key_down("space")
  expect tab.has_text(role(:status), "Eyes shut.")
  expect_fall_in(tab, 1.1s)
}

test "a later press shuts the eyes, even while the one that ended the pause is down" {
  tab = open_game("/")
  tab.press("space")
  wait(1s)
  tab.press("p")
  put_down(tab, :finger, board)
  expect tab.has_text(role(:status), "Eyes open.")
  tab.key_down("space")
  expect tab.has_text(role(:status), "Eyes shut.")
  tab.key_up("space")
  expect tab.has_text(role(:status), "Eyes open.")
}

test "a robot whose eyes are held shut through a pause falls just as it would without one" {
  set_time_limit(120s)
  tab = shut_from_the_start(1s)
  tab.press("p")
  tab.press("p")
  expect_fall_in(tab, 2.5s)
}

type Pause = key | button | leaving | list

const ways_to_press: List<(Hand, Text)> = [
  (:key("space"), red_button), (:enter, red_button), (:mouse, red_button), (:mouse, board),
  (:finger, red_button), (:finger, board),
]

fn pause_by(tab: BrowserTab, pause: Pause) {
  match pause {
    :key => tab.press("p")
    :button => tab.click("Pause")
    :leaving => leave_and_come_back(tab)
    :list => {
      tab.click("Apartment 20")
      tab.click("Close")
    }
  }
}

test "whatever paused the run, and whichever hand goes on, it shuts the eyes only on a rug" {
  set_time_limit(300s)
  (time, status) = each((3.46s, "Eyes open."), (2.4s, "Eyes shut."))
  tab = shut_from_the_start(time)
  tab.key_up("space")
  for pause in Pause.all {
    for (hand, target) in ways_to_press {
      pause_by(tab, pause)
      expect tab.has_text(role(:status), "Paused.")
      for expected in [status, "Eyes shut."] {
        put_down(tab, hand, target)
        expect tab.has_text(role(:status), expected)
        let_go(tab, hand)
      }
    }
  }
}

test "in Tap mode, shut eyes stay shut through any pause, and P goes on with them" {
  set_time_limit(120s)
  tab = shut_from_the_start(1s, gesture: :tap)
  for pause in Pause.all {
    pause_by(tab, pause)
    expect tab.has_text(role(:status), "Paused.")
    expect is_on(tab, red_button)
    tab.press("p")
  }

  expect_fall_in(tab, 2.5s)
}

test "in Tap mode, any press that ends a pause shuts the eyes only on a rug, and the next flips them" {
  set_time_limit(300s)
  (time, is_on_rug) = each((3.46s, false), (2.4s, true))
  tab = shut_from_the_start(time, gesture: :tap)
  for pause in Pause.all {
    // Hands take two turns or three, so that pauses come with the eyes both open and shut.
    for i, (hand, target) in ways_to_press {
      was_shut = tab.has_text(role(:status), "Eyes shut.")
      pause_by(tab, pause)
      expect tab.is_visible("Tap to open its eyes") == (was_shut and not is_on_rug)
      for is_shut in [is_on_rug, not is_on_rug, is_on_rug][..2 + i % 2] {
        put_down(tab, hand, target)
        let_go(tab, hand)
        expect tab.has_text(role(:status), "Eyes shut.") == is_shut
        expect tab.is_visible("Tap to open its eyes") == is_shut
      }
    }
  }
}
