import test_tabs { BrowserTab, TestColor, css, open_tab, wait }
import ../generator/apartment { Number }
import ../hands { hold_space }
import ../helpers { color_at, deep_clean_until, open_game }

with test_tabs

type UndrawnTags {}

UndrawnTags is Tags {
  fn draw(self, _pen: Pen, _tag: Tag, _area: Area) {}
}

// What the board is writing now, and where. Any wait draws several frames, so repeats are dropped.
fn next_tags() -> List<(Text, (F64, F64))> {
  earlier = Tags.draw.calls.size
  wait(100ms)
  var tags = List<(Text, (F64, F64))>()
  for call in Tags.draw.calls[earlier..] {
    tag = (call.args.tag.words, call.args.tag.at)
    if not tags.has(tag) { tags.push(tag) }
  }

  tags
}

fn next_words() -> List<Text> { next_tags().map(tag => tag.0) }

test "when the battery dies, each room has its share written on it" with Tags = UndrawnTags {} {
  set_time_limit(180s)
  tab = open_game("/?apartment=17")
  hold_space(tab, 25s)
  wait(49s)
  expect next_tags() == []
  wait(3s)
  expect tab.is_visible("The battery is flat")

  // The robot has swept 263 of 304 squares, 110 of 176, and 101 of 138.
  expect next_tags() == [
    ("Living room 86%", (13.5, 8.0)),
    ("Bedroom 0%", (37.0, 23.5)),
    ("Kitchen 0%", (37.0, 8.0)),
    ("Study 62%", (19.5, 23.5)),
    ("Bathroom 73%", (6.5, 23.5)),
  ]
}

test "the shares are written after a fall too, until the next try" with Tags = UndrawnTags {} {
  set_time_limit(120s)
  tab = open_game("/?apartment=5")
  tab.key_down("space")
  wait(9s)
  expect tab.is_visible("Those were the stairs")

  // The robot has swept 57 of 323 squares, 65 of 226, and 40 of 209.
  expect next_words()
    == ["Living room 17%", "Bedroom 28%", "Kitchen 19%", "Study 0%", "Bathroom 0%"]
  tab.key_up("space")
  tab.click("Try again")
  expect next_words() == ["Stairs!", "Stairs!", "Stairs!"]
}

test "the robot cries out for as long as it's frozen on a rug" with Tags = UndrawnTags {} {
  tab = open_game("/")
  tab.key_down("space")
  wait(3.6s)
  expect next_words() == []
  tab.key_up("space")
  expect next_words() == ["Eek! Keep holding!"]
  tab.key_down("space")
  expect next_words() == []
}

test "in Tap mode, no tag says to hold" with Tags = UndrawnTags {} {
  set_time_limit(120s)
  tab = open_game("/?apartment=1")
  tab.press("t")
  expect next_words() == ["Stairs!", "Tap to cross a rug"]
  tab.press("d")

  // The robot docks just before it freezes, and the last wait lets that tag go.
  for time in [6s, 12.9s, 1.5s] {
    tab.press("space")
    wait(time)
  }

  expect next_words() == ["Eek! Tap again!"]
}

test "a deep clean points out its dock until the first press" with Tags = UndrawnTags {} {
  tab = open_game("/?apartment=1")
  expect next_words() == ["Stairs!", "Hold to cross a rug"]
  tab.click("Deep clean")
  expect next_tags()[..1] == [("Dock", (14.5, 27.5))]
  expect color_at(tab, 13.0, 27.5) == TestColor { r: 18, g: 128, b: 90, a: 255 }
  tab.press("space")
  expect next_words() == []
}

test "a docking shows what the battery really gained, for a moment" with Tags = UndrawnTags {} {
  set_time_limit(120s)
  tab = deep_clean_until(11.5s)
  expect next_words() == []

  // The bin is worth 12.05 s, which is more than the battery has room for.
  expect next_words() == ["+11.61 s"]
  wait(1.3s)
  expect next_words() == ["+11.61 s"]
  wait(100ms)
  expect next_words() == []
}

const pill = TestColor { r: 50, g: 43, b: 77, a: 255 }

test "each room's share reaches the canvas, as light letters on a dark pill" {
  set_time_limit(120s)
  tab = open_game("/?apartment=12")
  tab.key_down("space")
  wait(9s)
  for room in Apartment(12).rooms {
    (x, y) = middle_of(room.area)
    across = List.filled_by(20, i => x - 2.0 + 0.2 * F64(i))
    expect across.all(at => color_at(tab, at, y - 0.5) == pill)
    expect 3 <= across.count(at => color_at(tab, at, y).r > 150) <= 17
  }
}

test "on a small phone, a narrow room's share isn't cut off at either side of the board" {
  set_time_limit(120s)

  // The board is turned, which puts one of these living rooms on the left and one on the right.
  (number, edge, inside) = each((Number(4), 0.05, 1.5), (Number(20), 31.95, 30.5))
  tab = open_game("/?apartment={number}", size: (360, 640), pixel_ratio: 2.0)
  tab.key_down("space")
  wait(10s)
  scale = tab.bounding_box(css("canvas")).width / 32.0
  (middle, _) = middle_of(Apartment(number).rooms[0].area)
  above_the_letters = (middle - 0.9) * scale
  expect tab.color_at(css("canvas"), inside * scale, above_the_letters) == pill
  expect tab.color_at(css("canvas"), edge * scale, above_the_letters) != pill
}

test "on a phone that's on its side, a warning isn't cut off at the top of the board" {
  tab = open_tab("/?apartment=2")
  tab.resize(568, 320, pixel_ratio: 2.0)
  wait(100ms)
  highest = Apartment(2).stairwells.min_by(area => area.top) else panic("it has no stairs")
  (x, _) = middle_of(highest)
  warning = TestColor { r: 229, g: 72, b: 61, a: 255 }
  expect color_at(tab, x, 0.1) != warning and color_at(tab, x, 0.7) == warning
}

test "on a phone that's on its side, one room's share doesn't cover the next one's" {
  set_time_limit(180s)
  tab = open_game("/?apartment=58", size: (667, 375), pixel_ratio: 2.0)
  tab.key_down("space")
  wait(45s)

  // Some of the study's reddish floor shows between its pill and the bathroom's.
  between = List.filled_by(24, i => color_at(tab, 29.5 + 0.25 * F64(i), 8.0))
  expect between[0] == pill and between.any(color => color.r > color.b + 10)
}

fn fall_in_99_on(width: Int, height: Int) -> BrowserTab {
  tab = open_game("/?apartment=99", size: (width, height), pixel_ratio: 2.0)
  tab.key_down("space")
  wait(8s)
  tab
}

test "on a phone, no share covers the fallen robot" {
  set_time_limit(120s)
  (width, height) = each((390, 800), (375, 553))
  tab = fall_in_99_on(width, height)
  scale = tab.bounding_box(css("canvas")).width / 32.0

  // On the turned board it lies 20 squares across and 23.5 down, with the dark all round it.
  var body = List<TestColor>()
  for step in 0..12 {
    (x, y) = ((F64(step) * tau / 12.0).cos(), (F64(step) * tau / 12.0).sin())
    body.push(tab.color_at(css("canvas"), (20.0 + 0.3 * x) * scale, (23.5 + 0.3 * y) * scale))
    beside = tab.color_at(css("canvas"), (20.0 + x) * scale, (23.5 + y) * scale)
    expect beside != pill and beside.r < 100
  }

  expect body.count(color => color.r > 200) >= 4
}

test "on a phone, each share stays in its own room after a fall" with Tags = UndrawnTags {} {
  set_time_limit(120s)
  (width, height, scale) = each((390, 800, 11.0), (375, 553, 7.5))
  _ = fall_in_99_on(width, height)
  expect next_words() == ["Living room 32%", "Bedroom 15%", "Kitchen 0%", "Study 0%", "Bathroom 0%"]
  to_squares = Sheet(scale, true).squares_per_pixel()
  for i, call in Tags.draw.calls[Tags.draw.calls.size - 5..] {
    (across, down) = middle_of(call.args.area)
    room = Apartment(99).rooms[i].area
    expect F64(room.left) < down * to_squares < F64(room.right)
    expect F64(room.top) < 32.0 - across * to_squares < F64(room.bottom)
  }
}
