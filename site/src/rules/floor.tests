expect Area(2, 5, 2, 1).squares() == [Square { x: 2, y: 5 }, Square { x: 3, y: 5 }]

test "areas that only touch don't overlap" {
  expect not Area(0, 0, 3, 3).overlaps(Area(3, 0, 3, 3))
  expect not Area(0, 0, 3, 3).overlaps(Area(0, 3, 3, 3))
  expect Area(0, 0, 3, 3).grown(1).overlaps(Area(3, 3, 3, 3))
}

test "everything beyond the grid is solid" {
  var floor = Floor()
  floor.lay(Area(0, 0, columns, rows), :bare)
  expect floor.at(Square { x: 47, y: 31 }) == :bare
  expect floor.at(Square { x: each(-1, 48), y: 5 }) == :solid
  expect floor.at(Square { x: 5, y: each(-1, 32) }) == :solid
}

test "the robot fits only in the middle of a closet that's three squares each way" {
  var floor = Floor()
  floor.lay(Area(4, 7, 3, 3), each(Ground.bare, Ground.rug, Ground.stairs))
  everywhere = Area(0, 0, columns, rows).squares()
  expect everywhere.filter(square => floor.fits_robot(square)) == [Square { x: 5, y: 8 }]
}
