expect Share { cleaned: 999, target: 1000 }.percent() == 99
expect Share { cleaned: 2, target: 3 }.percent() == 66

fn six_by_four() -> Cleaning { Cleaning(Set.of(Area(0, 0, 6, 4).squares())) }

test "a square counts once, however often it's crossed" {
  var cleaning = six_by_four()
  for x in [1, 2, 1, 2, 2] { cleaning.sweep(Square { x, y: 1 }) }
  expect cleaning.share() == Share { cleaned: 12, target: 24 }
}

test "brushing what isn't in the target earns nothing" {
  var cleaning = six_by_four()
  cleaning.sweep(Square { x: 5, y: 3 })
  expect cleaning.share() == Share { cleaned: 4, target: 24 }
}

test "a room's share counts only its own squares" {
  var cleaning = six_by_four()
  cleaning.sweep(Square { x: 2, y: 1 })
  expect cleaning.share_of(Area(0, 0, 2, 4)) == Share { cleaned: 3, target: 8 }
  expect cleaning.share_of(Area(2, 0, 9, 9)) == Share { cleaned: 6, target: 16 }
}
