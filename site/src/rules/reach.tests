import ./floor { Ground }

// A room of 12 by 6 squares, with something laid in it.
fn room_with(area: Area, ground: Ground) -> Floor {
  var floor = Floor()
  floor.lay(Area(1, 1, 12, 6), :bare)
  floor.lay(area, ground)
  floor
}

fn target_size(floor: Floor) -> Int {
  brushed_from(floor, spots_from(floor, Square { x: 2, y: 2 })).size
}

test "a rug seals nothing off, and has to be cleaned too" {
  expect target_size(room_with(Area(6, 1, 2, 6), :rug)) == 12 * 6
}

test "the floor behind a row of furniture is left out" {
  expect target_size(room_with(Area(6, 1, 2, 6), :solid)) == 5 * 6
}

test "a gap that's too narrow for the robot still seals the floor off" {
  expect target_size(room_with(Area(6, 1, 2, 4), :solid)) == 5 * 6
}

test "a gap that's just wide enough lets the robot through" {
  expect target_size(room_with(Area(6, 1, 2, 3), :solid)) == 12 * 6 - 2 * 3
}

test "stairs are left out, and so is floor that's only beyond them" {
  expect target_size(room_with(Area(6, 1, 3, 6), :stairs)) == 5 * 6
}
