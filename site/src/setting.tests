// Switching Tap mode on and off. Playing with it is tested in tap.tests.
import test_tabs { css, open_tab, role, wait }
import ./hands { Hand, let_go, put_down, red_button, use }
import ./helpers { is_on, open_game }

with test_tabs

test "Tap mode is off at first, is remembered everywhere, and leaves the link and the bests alone" {
  set_time_limit(120s)
  tab = open_tab("/")
  tab.store(:local, "records", `{"bests":[[1,62]]}`)
  tab.visit("/?apartment=1")
  expect not is_on(tab, "Tap mode")
  tab.press("t")
  expect is_on(tab, "Tap mode") and tab.address() == "/?apartment=1"
  tab.reload()
  expect is_on(tab, "Tap mode")
  for address in ["/?apartment=2", "/?apartment=1&mode=deep", "/?apartment=1"] {
    tab.visit(address)
    tab.key_down("space")
    expect is_on(tab, "Tap mode") and tab.has_text(role(:status), "Eyes open.")
    tab.key_up("space")
  }

  expect tab.is_visible("Best 62%") and tab.stored(:local, "records") == `{"bests":[[1,62]]}`
  tab.click("Tap mode")
  tab.reload()
  expect not is_on(tab, "Tap mode")
}

test "Tap mode works even if the browser can't save it" {
  tab = open_tab("/")
  tab.set_storage_full(true)
  tab.press("t")
  for _ in 0..2 { tab.press("space") }
  expect is_on(tab, "Tap mode") and tab.has_text(css(".prompt"), "Eyes shut.")
}

test "a switch, here or in another tab, opens the eyes, and what's down does nothing more" {
  set_time_limit(120s)
  (tab, other) = (open_game("/"), open_game("/"))
  (switcher, hand) =
    each((tab, Hand.key("t")), (tab, Hand.mouse), (tab, Hand.finger), (other, Hand.key("t")))
  for turns_on in [true, false] {
    tab.key_down("space")
    expect tab.has_text(role(:status), "Eyes shut.")
    use(switcher, hand, "Tap mode")
    wait(1s)
    expect tab.has_text(role(:status), "Eyes open.")
    tab.key_repeat("space")
    tab.key_up("space")
    expect tab.has_text(role(:status), "Eyes open.")
    expect is_on(tab, "Tap mode") == turns_on and is_on(other, "Tap mode") == turns_on
  }

  expect tab.texts(css(".battery b")) == ["73 s"]
}

test "Enter that's still down from the red button doesn't switch Tap mode back" {
  tab = open_tab("/")
  put_down(tab, :enter, red_button)
  tab.click("Tap mode")
  tab.key_repeat("enter")
  let_go(tab, :enter)
  expect is_on(tab, "Tap mode") and tab.has_text(role(:status), "Eyes open.")
  tab.press_in("Tap mode", "enter")
  expect not is_on(tab, "Tap mode")
}

test "a second finger can switch Tap mode while the first is on the red button" {
  set_time_limit(120s)
  tab = open_game("/", size: (390, 800), has_touch_screen: true)
  for turns_on in [true, false] {
    put_down(tab, :finger, red_button)
    expect tab.has_text(role(:status), "Eyes shut.")
    put_down(tab, :second_finger, "Tap mode")
    for hand in [Hand.second_finger, :finger] {
      let_go(tab, hand)
      expect is_on(tab, "Tap mode") == turns_on and tab.has_text(role(:status), "Eyes open.")
    }
  }

  tab.press_in("Tap mode", "enter")
  expect is_on(tab, "Tap mode")
  tab.tap("Tap mode")
  expect not is_on(tab, "Tap mode")
}
