// Tap mode: first switching it on and off, and then playing with it.
import random
import test_tabs { BrowserTab, css, open_tab, role, wait }
import ./hands { Hand, board, let_go, put_down, red_button, use }
import ./helpers { deep_clean_until, is_on, open_game, squares_swept, ticks_left }

with test_tabs

test "Tap mode is off at first, is remembered everywhere, and leaves the link and the bests alone" {
  set_time_limit(120s)
  tab = open_tab("/")
  tab.store(:local, "records", `{"bests":[[1,62]]}`)
  tab.visit("/?apartment=1")
  expect not is_on(tab, "Tap mode")
  tab.press("t")
  expect is_on(tab, "Tap mode") and tab.address() == "/?apartment=1"
  tab.reload()
  expect is_on(tab, "Tap mode")
  for address in ["/?apartment=2", "/?apartment=1&mode=deep", "/?apartment=1"] {
    tab.visit(address)
    tab.key_down("space")
    expect is_on(tab, "Tap mode") and tab.has_text(role(:status), "Eyes open.")
    tab.key_up("space")
  }

  expect tab.is_visible("Best 62%") and tab.stored(:local, "records") == `{"bests":[[1,62]]}`
  tab.click("Tap mode")
  tab.reload()
  expect not is_on(tab, "Tap mode")
}

test "Tap mode works even if the browser can't save it" {
  tab = open_tab("/")
  tab.set_storage_full(true)
  tab.press("t")
  for _ in 0..2 { tab.press("space") }
  expect is_on(tab, "Tap mode") and tab.has_text(css(".prompt"), "Eyes shut.")
}

test "a switch, here or in another tab, opens the eyes, and what's down does nothing more" {
  set_time_limit(120s)
  (tab, other) = (open_game("/"), open_game("/"))
  (switcher, hand) =
    each((tab, Hand.key("t")), (tab, Hand.mouse), (tab, Hand.finger), (other, Hand.key("t")))
  for turns_on in [true, false] {
    tab.key_down("space")
    expect tab.has_text(role(:status), "Eyes shut.")
    use(switcher, hand, "Tap mode")
    wait(1s)
    expect tab.has_text(role(:status), "Eyes open.")
    tab.key_repeat("space")
    tab.key_up("space")
    expect tab.has_text(role(:status), "Eyes open.")
    expect is_on(tab, "Tap mode") == turns_on and is_on(other, "Tap mode") == turns_on
  }

  expect tab.texts(css(".battery b")) == ["73 s"]
}

test "Enter that's still down from the red button doesn't switch Tap mode back" {
  tab = open_tab("/")
  put_down(tab, :enter, red_button)
  tab.click("Tap mode")
  tab.key_repeat("enter")
  let_go(tab, :enter)
  expect is_on(tab, "Tap mode") and tab.has_text(role(:status), "Eyes open.")
  tab.press_in("Tap mode", "enter")
  expect not is_on(tab, "Tap mode")
}

test "a second finger can switch Tap mode while the first is on the red button" {
  set_time_limit(120s)
  tab = open_game("/", size: (390, 800), has_touch_screen: true)
  for turns_on in [true, false] {
    put_down(tab, :finger, red_button)
    expect tab.has_text(role(:status), "Eyes shut.")
    put_down(tab, :second_finger, "Tap mode")
    for hand in [Hand.second_finger, :finger] {
      let_go(tab, hand)
      expect is_on(tab, "Tap mode") == turns_on and tab.has_text(role(:status), "Eyes open.")
    }
  }

  tab.press_in("Tap mode", "enter")
  expect is_on(tab, "Tap mode")
  tab.tap("Tap mode")
  expect not is_on(tab, "Tap mode")
}

// The hint, and the words on the red button.
fn prompt(tab: BrowserTab) -> List<Text> { tab.texts(css(".prompt p, .blindfold")) }

const eyes_open: List<Text> = ["Eyes open. It turns at anything dark.", "Tap to shut its eyes"]
const eyes_shut: List<Text> = ["Eyes shut. Mind the stairs!", "Tap to open its eyes"]

fn says_to_hold(tab: BrowserTab) -> Bool { tab.screen().lower_ascii().contains("hold") }

fn tap_and_wait(tab: BrowserTab, time: Duration) {
  tab.press("space")
  wait(time)
}

test "the press that starts a run only starts it, however long it repeats" {
  set_time_limit(120s)
  tab = open_game("/?apartment=20")
  tab.press("t")
  expect prompt(tab) == ["Press Space or tap to start.", "Tap to shut its eyes"]
  is_tapping = each(true, false)
  if not is_tapping { tab.press("t") }
  expect says_to_hold(tab) != is_tapping
  tab.key_down("space")
  for _ in 0..17 {
    wait(200ms)
    tab.key_repeat("space")
    expect (prompt(tab) == eyes_open) == is_tapping
  }

  wait(100ms)
  expect tab.is_visible("Those were the stairs") != is_tapping
  wait(1.5s)
  expect squares_swept(tab) == (if is_tapping { 80 } else { 87 })
}

test "a tap shuts the eyes, and the robot falls unless another opens them" {
  set_time_limit(120s)
  tab = open_game("/?apartment=20", frame_rate: 50)
  tab.press("t")
  tap_and_wait(tab, 1s)
  tap_and_wait(tab, 800ms)
  expect prompt(tab) == eyes_shut
  if each(true, false) {
    tab.set_frame_rate(10)
    tap_and_wait(tab, 3.2s)
    expect prompt(tab) == eyes_open and squares_swept(tab) == 80
  } else {
    wait(100ms)
    expect prompt(tab) == eyes_shut
    wait(20ms)
    expect tab.is_visible("Those were the stairs") and squares_swept(tab) == 45
  }
}

test "two taps play a whole deep clean, for the same best, and the next starts with open eyes" {
  set_time_limit(180s)
  tab = deep_clean_until(7.4s, gesture: :tap)
  expect prompt(tab) == eyes_shut
  wait(100ms)
  expect tab.has_text(role(:status), "Dashing!")
  wait(4.1s)
  expect tab.texts(css(".bin b"))[0] == "0%"
  wait(100ms)
  expect tab.texts(css(".bin b"))[0] == "21%"
  wait(60.3s)
  expect not tab.is_visible("Those were the stairs")
  wait(100ms)
  expect tab.texts(css(".verdict :is(.stars, h2, b)"))
    == ["★★☆", "Those were the stairs", "82% kept, 87% swept."]
  expect tab.is_visible("Best 82%")
  wait(1s)
  tab.click("Try again")
  tap_and_wait(tab, 100ms)
  expect prompt(tab) == eyes_open
  tab.press("t")
  expect tab.is_visible("Best 82%")
}

test "a tap on a rug freezes the robot, and another gets it to the dock in the last tick" {
  set_time_limit(180s)
  tab = deep_clean_until(18.9s, gesture: :tap)
  tap_and_wait(tab, 36.5s)
  expect prompt(tab) == ["Frozen with fright! Tap to go on.", "Tap to shut its eyes"]
  expect squares_swept(tab) == 267 and not says_to_hold(tab)
  tab.set_frame_rate(50)
  wait(20ms)
  tab.set_frame_rate(10)
  tap_and_wait(tab, 32.2s)
  tab.set_frame_rate(100)
  wait(80ms)
  expect ticks_left(tab) == 1
  wait(10ms)
  expect ticks_left(tab) == 3245 and tab.has_text(role(:status), "Dashing!")
}

test "a finger's tap counts while Space is down, and letting go of Space changes nothing" {
  set_time_limit(120s)
  tab = open_game("/?apartment=1&mode=deep")
  tab.press("t")
  tap_and_wait(tab, 6s)
  tab.key_down("space")
  wait(3.5s)
  taps = each(0..=2)
  for _ in 0..taps { tab.tap(board) }
  wait(500ms)
  earlier = prompt(tab)
  tab.key_up("space")
  expect prompt(tab) == earlier
  expect earlier
    == [["Eyes shut. Dashing! Mind the stairs!", eyes_shut[1]], eyes_open, eyes_shut][taps]
  wait(1s)
  expect squares_swept(tab) == (if taps == 0 { 222 } else { 189 })
}

test "switching Tap mode off opens the eyes, and the run goes on by holding" {
  set_time_limit(120s)
  tab = deep_clean_until(9.5s, gesture: :tap)
  tab.press("t")
  expect prompt(tab) == [eyes_open[0], "Hold to shut its eyes"]
  wait(1.5s)
  tab.key_down("space")
  wait(1.5s)
  expect squares_swept(tab) == 222
  wait(600ms)
  expect ticks_left(tab) == 6190
  tab.set_frame_rate(100)
  wait(10ms)
  expect ticks_left(tab) == 7394
}

test "a switch ends a dash, even if the next press comes before any tick" {
  set_time_limit(120s)
  tab = deep_clean_until(7.5s, gesture: :tap)
  expect tab.has_text(role(:status), "Dashing!")
  tab.press("t")
  tab.key_down("space")
  expect tab.texts(role(:status)) == eyes_shut[..1]
}

test "the verdict's advice says to tap" {
  set_time_limit(180s)
  tab = open_game("/?apartment=1")
  tab.press("t")
  tap_and_wait(tab, 75s)
  expect tab.has_text(css(".verdict"), "Tap the button at a door's rug") and not says_to_hold(tab)
  tab.press("t")
  expect tab.has_text(css(".verdict"), "Hold the button at a door's rug")
}

// Plays until the run ends, with the eyes shut and open by turns, and gives the figures as they go.
fn figures_of_run(tab: BrowserTab, seed: Int, taps: Bool) -> List<Text> {
  var rng = random.new(seed), figures = List<Text>(), is_shut = false
  tab.press("space")
  while tab.count(css(".verdict")) == 0 {
    is_shut = not is_shut
    if taps {
      tab.press("space")
    } else if is_shut {
      tab.key_down("space")
    } else {
      tab.key_up("space")
    }

    // Most spells with the eyes shut are long enough to dash, and some glances take no time at all.
    wait(100ms * (if is_shut { rng.below(50) } else { 5 * rng.below(3) }))
    figures += tab.texts(css(".total p, .share b, .bin b")) + ["{ticks_left(tab)}"]
  }

  if is_shut and not taps { tab.key_up("space") }
  figures + tab.texts(css(".verdict :is(.stars, h2)")) + tab.texts(css(".toolbar > b"))
}

test "with the eyes shut on the same ticks, a run plays and scores the same, held or tapped" {
  set_time_limit(300s)
  (address, seed, last_figure) =
    each(("/?apartment=1&mode=deep", 5, "Best 39%"), ("/?apartment=3", 3, "Those were the stairs"))
  var runs = List<List<Text>>()
  for taps in [false, true] {
    tab = open_game(address, browser: "{taps}")
    if taps { tab.press("t") }
    runs.push(figures_of_run(tab, seed, taps))
    tab.close()
  }

  expect runs[0] == runs[1] and runs[0].last() == last_figure
}
