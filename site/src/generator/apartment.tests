import ../rules/floor { columns, rows }

test "a number always gives the same apartment, and the next gives another" {
  expect Apartment(7) == Apartment(7)
  expect Apartment(7) != Apartment(8)
}

test "later apartments have more stairs" {
  numbers: List<Number> = [1, 2, 4, 7, 12, 99]
  expect numbers.map(number => Apartment(number).stairwells.size) == [1, 2, 3, 4, 5, 5]
}

test "in every apartment, the stairs are near a rug but leave room to let go" {
  apartment = Apartment(each(1..=last_number))
  for stairwell in apartment.stairwells {
    expect apartment.rugs.any(rug => rug.overlaps(stairwell.grown(4)))
    expect not apartment.rugs.any(rug => rug.overlaps(stairwell.grown(2)))
  }
}

test "every apartment starts on bare floor, and has a good part of each room in its target" {
  apartment = Apartment(each(1..=last_number))
  run = apartment.start_run()
  expect apartment.dock.footprint().squares().all(square => run.floor.at(square) == :bare)
  for room in apartment.rooms { expect run.cleaning.share_of(room.area).target >= 60 }
}

test "every apartment has floor behind its sofa that's left out of the target" {
  run = Apartment(each(1..=last_number)).start_run()
  bare = Area(0, 0, columns, rows).squares().filter(square => run.floor.at(square) == :bare)
  expect bare.count(square => not run.cleaning.target.has(square)) >= 10
}

test "in no apartment does holding the first press for three seconds end the run" {
  var run = Apartment(each(1..=last_number)).start_run()
  for _ in 0..300 { expect run.tick(true) is not none }
}

test "every square of the target counts toward exactly one room" {
  apartment = Apartment(each(1..=last_number))
  for square in apartment.start_run().cleaning.target {
    expect apartment.rooms.count(room => room.with_doorways().has(square)) == 1
  }
}
