// Using the page's buttons while another finger is down.
import test_tabs { css, role, wait }
import ../hands { board, let_go, put_down, red_button, use }
import ../helpers { is_on, open_game, squares_swept_on_turning }

with test_tabs

test "a second finger pauses and goes on, while the first keeps the eyes shut" {
  set_time_limit(120s)
  tab = open_game("/?apartment=20", size: (390, 800), has_touch_screen: true)
  put_down(tab, :finger, red_button)
  wait(2.4s)
  use(tab, :second_finger, "Pause")
  wait(5s)
  expect tab.has_text(role(:status), "Paused.") and squares_swept_on_turning(tab, 390, 800) == 64
  use(tab, :second_finger, "Pause")
  expect tab.has_text(role(:status), "Eyes shut.")
  wait(800ms)
  let_go(tab, :finger)
  wait(1.8s)
  expect tab.has_text(role(:status), "Eyes open.")
    and squares_swept_on_turning(tab, 390, 800) == 105
}

test "each button above the board answers a second finger, and a new run waits for a new press" {
  set_time_limit(180s)
  tab = open_game("/?apartment=20", size: (390, 800), has_touch_screen: true)
  resting_place = css(each(".blindfold", "canvas", "h1"))
  for way_to_start_afresh in ["Start over", "Deep clean"] {
    tab.press("space")
    tab.finger_down(resting_place, 10.0, 10.0)
    wait(500ms)
    for label in ["Mute", "Tap mode"] {
      for turns_on in [true, false] {
        use(tab, :second_finger, label)
        expect is_on(tab, label) == turns_on
      }
    }

    use(tab, :second_finger, "Apartment 20")
    expect tab.is_visible("Pick an apartment")
    use(tab, :second_finger, "Close")
    expect tab.has_text(role(:status), "Paused.") and squares_swept_on_turning(tab, 390, 800) != 0
    use(tab, :second_finger, way_to_start_afresh)
    tab.finger_move(resting_place, 12.0, 12.0)
    wait(500ms)
    expect tab.has_text(role(:status), "to start") and squares_swept_on_turning(tab, 390, 800) == 0
    let_go(tab, :finger)
  }

  expect is_on(tab, "Deep clean")
}

test "a second finger that slides, or taps a button that isn't ready, clicks nothing" {
  set_time_limit(120s)
  tab = open_game("/?apartment=20", size: (390, 800), has_touch_screen: true)
  put_down(tab, :finger, red_button)
  put_down(tab, :second_finger, "Start over")
  tab.finger_move("Start over", 15.0, 80.0, finger: 2)
  let_go(tab, :second_finger)
  wait(3.6s)
  (row, button) = (tab.bounding_box(css(".verdict .row")), tab.bounding_box("Try again"))
  for is_ready in [false, true] {
    expect tab.is_enabled("Try again") == is_ready
    tab.finger_down(css(".verdict .row"), button.x - row.x + 15.0, 15.0, finger: 2)
    let_go(tab, :second_finger)
    wait(1s)
    expect tab.is_visible("Those were the stairs") != is_ready
  }
}

test "two fingers that scroll or pinch the list pick nothing" {
  set_time_limit(120s)
  tab = open_game("/?apartment=20", size: (390, 800), has_touch_screen: true)
  tab.tap("Apartment 20")
  put_down(tab, :finger, "Number 21, 0 stars")
  put_down(tab, :second_finger, "Number 33, 0 stars")
  tab.finger_move("Number 33, 0 stars", 15.0, 150.0, finger: 2)
  for finger in each([1, 2], [2, 1]) { tab.finger_up(finger: finger) }
  expect tab.is_visible("Pick an apartment") and tab.address() == "/?apartment=20"
}

test "the red button can be held and let go while a finger that has swiped is still down" {
  set_time_limit(120s)
  tab = open_game("/?apartment=20", size: (390, 800), has_touch_screen: true)
  tab.finger_down(css(".gauges"), 30.0, 30.0)
  tab.finger_move(css(".gauges"), 30.0, -10.0)
  expect tab.bounding_box(css("main")).y < 0.0
  for target in [red_button, board] {
    put_down(tab, :second_finger, target)
    expect tab.has_text(role(:status), "Eyes shut.")
    let_go(tab, :second_finger)
    expect tab.has_text(role(:status), "Eyes open.")
  }
}
