import test_tabs { BrowserTab, css, open_blank_tab, open_tab, role, wait }

with test_tabs

const button = "Hold to shut its eyes"

fn is_covered(tab: BrowserTab) -> Bool {
  is_pressed = tab.attribute(button, "aria-pressed") == "true"
  expect tab.has_text(role(:status), "Eyes shut.") == is_pressed
  is_pressed
}

test "Space starts the run, and covers the sensor for as long as it's held" {
  tab = open_tab("/")
  expect tab.has_text(role(:status), "to start") and not is_covered(tab)
  tab.key_down("space")
  tab.key_repeat("space")
  expect is_covered(tab)
  tab.key_up("space")
  expect tab.has_text(role(:status), "Eyes open.") and not is_covered(tab)
}

test "Enter holds the button while that has the focus" {
  tab = open_tab("/")
  tab.focus(button)
  tab.key_down("enter")
  expect is_covered(tab)
  tab.key_up("enter")
  expect not is_covered(tab)
}

test "a pointer that slides off before it's let go still lets go" {
  tab = open_tab("/")
  tab.point_at(each(css(".blindfold"), css("canvas")), 20.0, 20.0)
  tab.pointer_down()
  tab.point_at(css("h1"), 5.0, 5.0)
  expect is_covered(tab)
  tab.pointer_up()
  expect not is_covered(tab)
}

test "with two fingers down, the sensor stays covered until both lift" {
  tab = open_blank_tab()
  tab.add_touch_screen()
  tab.visit("/")
  tab.finger_down(css("canvas"), 50.0, 50.0, finger: 1)
  tab.finger_down(button, 20.0, 20.0, finger: 2)
  tab.finger_up(finger: 1)
  expect is_covered(tab)
  tab.finger_up(finger: 2)
  expect not is_covered(tab)
}

test "leaving the tab pauses the run, and lets go of the button" {
  tab = open_tab("/")
  tab.key_down("space")
  tab.hide()
  tab.show()
  expect tab.has_text(role(:status), "Paused.")
  tab.click(button)
  expect tab.has_text(role(:status), "Eyes open.")
}

test "Space that's held through a pause still covers the sensor" {
  tab = open_tab("/")
  tab.key_down("space")
  tab.click("Pause")
  tab.click("Pause")
  expect is_covered(tab)
}
