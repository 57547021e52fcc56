import test_tabs { css, open_tab, role, wait }

with test_tabs

test "picking an apartment starts it afresh, and gives it an address" {
  tab = open_tab("/")
  tab.set_frame_rate(10)
  tab.press("space")
  wait(1s)
  tab.click("Apartment 1")
  tab.click("Number 8, 0 stars")
  expect tab.texts(css(".total p > *")) == ["0%", "0 of 1,105 squares"]
  expect tab.address() == "/?apartment=8" and tab.has_text(role(:status), "to start")
  tab.reload()
  expect tab.is_visible("Apartment 8")
}

test "looking at the list pauses the run, and Space then resumes it without reopening the list" {
  tab = open_tab("/")
  tab.press("space")
  tab.click("Apartment 1")
  expect tab.is_visible("Pick an apartment")
  tab.click("Close")
  expect tab.has_text(role(:status), "Paused.")
  tab.press("space")
  expect tab.has_text(role(:status), "Eyes open.") and not tab.is_visible("Pick an apartment")
}

test "an address with no such apartment opens the first" {
  tab = open_tab("/?apartment={each("0", "100", "attic")}")
  expect tab.is_visible("Apartment 1")
}

test "a returning player starts at the first apartment that has no star" {
  tab = open_tab("/")
  tab.store(:local, "records", `{"bests":[[1,80],[2,50],[3,20]]}`)
  tab.reload()
  expect tab.is_visible("Best 20%")
  tab.click("Apartment 3")
  expect tab.texts(css(".door > span"))[..4] == ["★★★", "★☆☆", "☆☆☆", "☆☆☆"]
}

test "opening the list with Space held doesn't pick an apartment, but a fresh press does" {
  tab = open_tab("/")
  tab.set_frame_rate(10)
  tab.key_down("space")
  wait(2s)
  tab.click("Apartment 1")
  tab.key_repeat("space")
  tab.key_up("space")
  expect tab.texts(css(".battery b")) == ["73 s"] and tab.is_visible("Pick an apartment")
  tab.press_in("Number 8, 0 stars", "space")
  expect tab.is_visible("Apartment 8")
}
