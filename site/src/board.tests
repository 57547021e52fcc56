import math { tau }
import test_tabs { BrowserTab, TestColor, css, open_tab, wait }
import ./generator/apartment { Apartment, last_number }
import ./helpers { color_at, deep_clean_until, left_alone, open_game }
import ./picture/shapes { in_squares, middle_of, noise }
import ./rules/floor { Area, Ground, Square }
import ./rules/forecast { Forecast }
import ./rules/robot { Point, Robot }
import ./rules/run { Mode }

with test_tabs

const black = TestColor { r: 18, g: 16, b: 22, a: 255 }

test "every rug and stairwell is drawn where it lies, in the same black" {
  tab = open_tab("/")
  wait(100ms)
  apartment = Apartment(1)
  for patch in apartment.rugs + apartment.stairwells {
    (x, y) = middle_of(patch)

    // This point is clear of both a rug's pattern and the steps.
    (across, down) = if patch.is_wide() { (1.1, 0.7) } else { (0.7, 1.1) }
    expect color_at(tab, x + across, y + down) == black
  }
}

const quilt = TestColor { r: 242, g: 181, b: 60, a: 255 }

fn bed_in(apartment: Apartment) -> (F64, F64) {
  bed = apartment.furniture.first_where(piece => piece.kind == :bed) else panic("it has no bed")
  middle_of(bed.area)
}

test "the bed is drawn over the squares that it blocks" {
  tab = open_tab("/")
  wait(100ms)
  (x, y) = bed_in(Apartment(1))
  expect color_at(tab, x, y) == quilt

  tab.click("Apartment 1")
  tab.click("Number 12, 0 stars")
  wait(100ms)
  (new_x, new_y) = bed_in(Apartment(12))
  expect color_at(tab, new_x, new_y) == quilt and color_at(tab, x, y) != quilt
}

test "the floor is bright where the robot has been, gray where it hasn't, and hatched if sealed" {
  set_time_limit(120s)
  tab = open_game("/")
  tab.press("space")
  wait(3s)
  (before, after) = (left_alone(1, 280), left_alone(1, 300))
  forecast = Forecast(after.floor, after.robot)
  dots = (forecast.ahead + forecast.if_open + forecast.if_covered).map(point => point.square())
  var seen = Set<Text>()
  for i, square in Apartment(1).rooms[0].area.squares() {
    if i % 5 != 0 or after.floor.at(square) != :bare { continue }
    if is_near(square, after.robot.at.square()) or is_near(square, Apartment(1).dock) { continue }
    if dots.any(dot => dot.footprint().has(square)) { continue }
    expected = if before.cleaning.cleaned.has(square) {
      "wood"
    } else if after.cleaning.is_dusty(square) {
      "dust"
    } else {
      "hatching"
    }

    expect surface(color_at(tab, F64(square.x) + 0.96, F64(square.y) + 0.06)) == expected
    seen.add(expected)
  }

  expect seen.size == 3
}

fn is_near(a: Square, b: Square) -> Bool { a.footprint().grown(2).has(b) }

// Clean wood is orange, dust is a warm gray, and the hatching is blue.
fn surface(color: TestColor) -> Str {
  if color.r > color.b + 80 { "wood" } else if color.r > color.b { "dust" } else { "hatching" }
}

fn color_under(tab: BrowserTab, point: Point) -> TestColor {
  (x, y) = in_squares(point)
  color_at(tab, x, y)
}

const ink = TestColor { r: 50, g: 43, b: 77, a: 255 }
const red = TestColor { r: 229, g: 72, b: 61, a: 255 }

test "dark dots show the way with its eyes open, and red ones the way with them shut" {
  tab = open_game("/")
  tab.press("space")
  wait(2s)
  run = left_alone(1, 200)
  forecast = Forecast(run.floor, run.robot)

  // There's a dot at every tenth step.
  dot = 40 - forecast.ahead.size % 10
  expect color_under(tab, forecast.ahead[50]) == ink
  expect color_under(tab, forecast.if_open[dot]) == ink
  expect color_under(tab, forecast.if_covered[dot]) == red
}

// Where the robot is after this many steps of the path that it takes if it's held from 6 seconds.
fn after_steps(steps: Int) -> Point {
  var run = left_alone(1, 600)
  for _ in 600..steps { _ = run.tick(true) }
  run.robot.at
}

test "the dots stay still on the floor through a dash and a docking" {
  set_time_limit(120s)
  tab = deep_clean_until(11.5s)

  // The robot has taken 1,550 steps, and docks on its 1,571st. Each of these frames is some seven
  // more.
  tab.set_frame_rate(28)
  for _ in 0..6 {
    wait(36ms)
    expect [ink, red].has(color_under(tab, after_steps(1651)))
    expect not [ink, red].has(color_under(tab, after_steps(1656)))
  }
}

test "the dots stay still while the robot is frozen on a rug" {
  set_time_limit(120s)
  tab = deep_clean_until(18.9s)
  tab.key_up("space")

  // The robot has taken 3,030 steps, and its cry hides the nearest dots.
  tab.set_frame_rate(30)
  for _ in 0..3 {
    wait(34ms)
    expect color_under(tab, after_steps(3091)) == red and color_under(tab, after_steps(3096)) != red
  }
}

const spark = TestColor { r: 92, g: 230, b: 255, a: 255 }

// How many of eight points round the robot are lit, and whether there's a streak behind it.
fn signs_of_dash(tab: BrowserTab, robot: Robot) -> (Int, Bool) {
  (x, y) = in_squares(robot.at)
  (across, down) = robot.heading.stride()
  angles = List.filled_by(8, i => tau * (F64(i) + 0.5) / 8.0)
  (
    angles.count(angle => color_at(tab, x + 1.6 * angle.sin(), y - 1.6 * angle.cos()) == spark),
    color_at(tab, x - F64(across) / 26.0, y - F64(down) / 26.0) == spark,
  )
}

test "in a deep clean, a ring closes round the robot just as it begins to dash" {
  set_time_limit(120s)
  mode = each(Mode.deep, Mode.quick)
  tab = open_game("/?mode={mode.name}", frame_rate: 20)
  tab.key_down("space")
  var run = Apartment(1).start_run(mode)

  // This first dash has to wait until three seconds have passed.
  for (ticks, signs) in [(75, (2, false)), (75, (4, false)), (75, (6, false)), (95, (8, true))] {
    wait(10ms * ticks)
    for _ in 0..ticks { _ = run.tick(true) }
    expect signs_of_dash(tab, run.robot) == (if mode == :deep { signs } else { (0, false) })
  }

  tab.key_up("space")
  wait(50ms)
  for _ in 0..5 { _ = run.tick(false) }
  expect signs_of_dash(tab, run.robot) == (0, false)
}

test "on a phone, the apartment is turned a quarter turn clockwise" {
  tab = open_tab("/")
  tab.resize(390, 800, pixel_ratio: 2.0)
  wait(100ms)
  (x, y) = bed_in(Apartment(1))
  scale = tab.bounding_box(css("canvas")).width / 32.0
  expect tab.color_at(css("canvas"), (32.0 - y) * scale, x * scale) == quilt
}

test "a rug has crumbs on it until it's crossed" {
  set_time_limit(120s)
  tab = open_game("/", size: (1280, 800), pixel_ratio: 2.0)
  wait(200ms)
  square = Square { x: 21, y: 24 }
  (x, y) = (21.14 + 0.7 * noise(square, 2), 24.14 + 0.7 * noise(square, 3))
  expect color_at(tab, x, y).r > 100
  tab.key_down("space")
  wait(5s)
  expect color_at(tab, x, y).r < 60
}

// Hatching is purple, with a stripe across each square's corner that stands out from its middle.
fn is_hatched(tab: BrowserTab, square: Square) -> Bool {
  (x, y) = (F64(square.x), F64(square.y))
  stripe = color_at(tab, x + 0.25, y + 0.25)
  is_purple = stripe.b > 90 and stripe.b - 10 > stripe.r > stripe.g
  is_purple and (color_at(tab, x + 0.5, y + 0.5).g - stripe.g).abs() > 20
}

test "in apartment 92, the rug in the top right corner is hatched, and no other is" {
  set_time_limit(120s)
  tab = open_tab("/?apartment=92")
  tab.resize(1280, 800, pixel_ratio: 2.0)
  wait(100ms)
  hatched = Apartment(92).rugs.flat_map(rug => rug.squares()).filter(at => is_hatched(tab, at))
  expect hatched == Area(43, 2, 3, 4).squares()
}

test "floor and rugs are hatched just where they don't count" {
  set_time_limit(120s)
  number = each(1..=last_number)
  run = Apartment(number).start_run()
  everywhere = Area(0, 0, 48, 32).squares()
  sealed = everywhere.filter(square => not run.cleaning.target.has(square))

  // Reading pixels is slow, so this takes three squares of each kind, and only a tenth of the
  // apartments that have no sealed rug.
  if number % 10 != 0 and not sealed.any(square => run.floor.at(square) == :rug) { return }
  tab = open_tab("/?apartment={number}")
  tab.resize(1280, 800)

  // A paused run has no tags in the way.
  for key in ["space", "p"] { tab.press(key) }
  wait(50ms)
  for (squares, is_sealed) in [(sealed, true), (run.cleaning.target.keys(), false)] {
    for ground in [Ground.bare, Ground.rug] {
      alike = squares.filter(square => run.floor.at(square) == ground)
      for i in 0..alike.size by alike.size / 3 + 1 { expect is_hatched(tab, alike[i]) == is_sealed }
    }
  }
}
