test "there are five rooms, none is cramped, and walls keep them apart" (seed: u16) {
  var rng = random.new(seed)
  rooms = divide_into_rooms(edit rng)
  expect rooms.size == 5
  for i, room in rooms {
    expect min(room.area.width(), room.area.height()) >= 11
    expect not rooms[..i].any(other => other.area.overlaps(room.area.grown(1)))
  }
}

test "each door opens fully into two rooms" (seed: u16) {
  var rng = random.new(seed)
  rooms = divide_into_rooms(edit rng)
  doors = place_doors(rooms, edit rng)
  expect not doors.is_empty()
  for square in doors.flat_map(door => door.squares()) {
    expect rooms.count(room => room.area.overlaps(square.footprint())) == 2
  }
}

test "if the largest room is too square to split, the next is split" {
  var rng = random.new(each(21_181, 53_483))
  expect divide_into_rooms(edit rng).size == 5
}
