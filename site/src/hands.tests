// The ways that a page test can press something.
import test_tabs { BrowserTab, css, wait }
import ./rules/button { Gesture }

pub const red_button = css(".blindfold")
pub const board = css("canvas")

pub type Hand =
  | mouse
  | finger
  // This is for when `finger` is already down.
  | second_finger
  // One rests on the title while the other presses.
  | two_fingers
  // These give their target the focus first. A held key repeats once.
  | enter
  | space
  | held_enter
  | held_space
  // This is pressed wherever the focus is, as the shortcut for its target.
  | key(Text)

pub fn put_down(tab: BrowserTab, hand: Hand, target: Str) {
  match hand {
    :mouse => {
      tab.point_at(target, 15.0, 15.0)
      tab.pointer_down()
    }
    :finger => tab.finger_down(target, 15.0, 15.0, finger: 1)
    :second_finger => tab.finger_down(target, 15.0, 15.0, finger: 2)
    :two_fingers => {
      tab.finger_down(css("main:not(:has(dialog)) h1, dialog h2"), 5.0, 5.0, finger: 1)
      put_down(tab, :second_finger, target)
    }
    :enter | :space | :held_enter | :held_space => {
      key = if hand is :enter | :held_enter { "enter" } else { "space" }
      tab.focus(target)
      tab.key_down(key)
      if hand is :held_enter | :held_space { tab.key_repeat(key) }
    }
    :key(key) => tab.key_down(key)
  }
}

pub fn let_go(tab: BrowserTab, hand: Hand) {
  match hand {
    :mouse => tab.pointer_up()
    :finger => tab.finger_up(finger: 1)
    :second_finger => tab.finger_up(finger: 2)
    :two_fingers => for finger in [2, 1] { tab.finger_up(finger: finger) }
    :enter | :held_enter => tab.key_up("enter")
    :space | :held_space => tab.key_up("space")
    :key(key) => tab.key_up(key)
  }
}

// Presses the target, and lets go at once.
pub fn use(tab: BrowserTab, hand: Hand, target: Str) {
  match hand {
    :mouse => tab.click(target)
    :finger => tab.tap(target)
    else => {
      put_down(tab, hand, target)
      let_go(tab, hand)
    }
  }
}

pub fn shut_eyes(tab: BrowserTab, gesture: Gesture) {
  if gesture == :hold { tab.key_down("space") } else { tab.press("space") }
}

pub fn hold_space(tab: BrowserTab, time: Duration) {
  tab.key_down("space")
  wait(time)
  tab.key_up("space")
}

pub fn leave_and_come_back(tab: BrowserTab) {
  tab.hide()
  tab.show()
}
