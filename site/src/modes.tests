// Choosing between the two ways to play, and what each keeps to itself.
import test_tabs { BrowserTab, css, open_tab, role, wait }
import ./hands { Hand, hold_space, use }
import ./helpers { is_on, open_game }

with test_tabs

fn way_on(tab: BrowserTab) -> Str {
  pressed = ["Quick sweep", "Deep clean"].map(label => is_on(tab, label))
  goals = tab.texts(css(".goals small"))
  if pressed == [true, false] and goals == ["45%", "60%", "75%"] { return "quick" }
  if pressed == [false, true] and goals == ["60%", "75%", "90%"] { return "deep" }
  "neither"
}

fn with_old_best(address: Str) -> BrowserTab {
  tab = open_tab("/")
  tab.store(:local, "records", `{"bests":[[1,62]]}`)
  tab.visit(address)
  tab
}

test "any other mode, or none, is a quick sweep, which has the bests that were saved before" {
  tab = with_old_best(each("/", "/?mode=nonsense", "/?mode=Deep", "/?mode="))
  expect way_on(tab) == "quick" and tab.is_visible("Apartment 2")
}

test "a deep clean has none of a quick sweep's bests" {
  tab = with_old_best("/?mode=deep")
  expect way_on(tab) == "deep" and tab.count(css(".toolbar > b")) == 0
  tab.click("Apartment 1")
  expect tab.texts(css(".door > span")) == List.filled(99, "☆☆☆")
  tab.click("Close")
  tab.click("Quick sweep")
  expect way_on(tab) == "quick" and tab.texts(css(".toolbar > b")) == ["Best 62%"]
  expect tab.address() == "/?apartment=1"
}

test "a deep clean's link and its list go by its own stars, and the list stays in it" {
  tab = with_old_best("/")
  tab.store(:local, "deep_records", `{"bests":[[1,90],[2,75],[3,59]]}`)
  tab.visit("/?mode=deep")
  expect tab.is_visible("Best 59%")
  tab.click("Apartment 3")
  expect tab.texts(css(".door > span"))[..4] == ["★★★", "★★☆", "☆☆☆", "☆☆☆"]
  tab.click("Number 12, 0 stars")
  expect way_on(tab) == "deep" and tab.address() == "/?apartment=12&mode=deep"
}

test "switching starts the apartment afresh, and choosing the way that's on does nothing" {
  tab = open_game("/?apartment=12")
  turn = each(0..3)
  for (label, letter, way, address) in [
    ("Deep clean", "d", "deep", "/?apartment=12&mode=deep"),
    ("Quick sweep", "q", "quick", "/?apartment=12"),
  ] {
    tab.press("space")
    for (status, battery) in [("to start", "75 s"), ("Eyes open.", "74 s")] {
      wait(1s)
      use(tab, [Hand.finger, :enter, :key(letter)][turn], label)
      expect way_on(tab) == way and tab.address() == address
      expect tab.has_text(role(:status), status) and tab.texts(css(".battery b")) == [battery]
      tab.press("space")
    }
  }
}

test "Try again and Next apartment stay in a deep clean, and so does a reload" {
  set_time_limit(120s)
  tab = open_game("/?apartment=99&mode=deep")
  for way_forward in ["Try again", "Next apartment"] {
    hold_space(tab, 8s)
    tab.click(way_forward)
    expect way_on(tab) == "deep"
  }

  expect tab.is_visible("Apartment 1") and tab.address() == "/?apartment=1&mode=deep"
  tab.reload()
  expect tab.is_visible("Apartment 1") and way_on(tab) == "deep"
}

test "runs of both kinds that end together each change only their own best" {
  set_time_limit(300s)
  (deep, quick) = (open_game("/?apartment=3&mode=deep"), open_game("/?apartment=2"))
  quick.press("space")
  wait(12.5s)
  deep.press("space")
  wait(25s)
  deep.key_down("space")
  wait(38s)
  expect deep.is_visible("Best 59%") and quick.is_visible("Best 28%")
  expect deep.stored(:local, "deep_records") == `{"bests":[[3,59]]}`
  expect deep.stored(:local, "records") == `{"bests":[[2,28]]}`
}

test "a link with no apartment opens the last if only that has no star, and the first if none" {
  set_time_limit(120s)
  tab = open_tab("/")
  for (starred, address, opened) in [(98, "/", 99), (98, "/?mode=deep", 1), (99, "/", 1)] {
    bests = List.filled_by(starred, i => "[{i + 1},45]").join(",")
    tab.store(:local, "records", "\{\"bests\":[{bests}]}")
    tab.visit(address)
    expect tab.is_visible("Apartment {opened}")
  }
}

test "damaged bests count as none, and the next run's is saved" {
  set_time_limit(180s)
  tab = open_game("/")
  tab.store(:local, "records", "garbage")
  tab.reload()
  expect tab.is_visible("Apartment 1") and tab.count(css(".toolbar > b")) == 0
  tab.press("space")
  wait(75s)
  expect tab.is_visible("Best 27%")
  tab.reload()
  expect tab.is_visible("Best 27%")
}
