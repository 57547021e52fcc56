// Where the robot can get to from its dock, and so which floor it can be asked to clean.
import ./floor { Area, Floor, Square, columns, rows }

// Whether the robot can have its middle here, and not be in a wall or down the stairs.
pub fn can_stand(floor: Floor, middle: Square) -> Bool {
  claim result == (floor.has_room_at(middle) and floor.at(middle) is :bare | :rug)

  floor.fits_robot(middle) and floor.at(middle) != :stairs
}

pub spec fn are_adjacent(a: Square, b: Square) -> Bool {
  (a.x == b.x and (a.y == b.y + 1 or b.y == a.y + 1))
    or (a.y == b.y and (a.x == b.x + 1 or b.x == a.x + 1))
}

fn neighbors(square: Square) -> List<Square> {
  Square { x, y } = square
  [Square { x: x - 1, y }, Square { x: x + 1, y }, Square { x, y: y - 1 }, Square { x, y: y + 1 }]
}

// Whether every step that the robot can take from here ends on one of these spots.
pub spec fn leads_only_to(floor: Floor, from: Square, spots: [Square]) -> Bool {
  every next: Square {
    if are_adjacent(from, next) and can_stand(floor, next) { spots.has(next) }
  }
}

// The squares that the robot's middle can get to.
pub fn spots_from(floor: Floor, dock: Square) -> List<Square> {
  claim result.size > 0 and result[0] == dock

  // None is sealed off, since each is a step from an earlier one, and so on back to the dock.
  claim every i in 1..result.size {
    can_stand(floor, result[i]) and any j in 0..i { are_adjacent(result[j], result[i]) }
  }

  // None is missed.
  claim every spot in result { leads_only_to(floor, spot, result) }

  var spots: List<Square> = [dock], seen = Set.of([dock]), explored = 0
  while explored < spots.size {
    around = neighbors(spots[explored])
    for tried, next in around {
      invariant every square: Square { seen.has(square) == spots.has(square) }
      invariant every i in 0..tried {
        if can_stand(floor, around[i]) { seen.has(around[i]) }
      }

      if seen.has(next) or not can_stand(floor, next) { continue }
      seen.add(next)
      spots.push(next)
    }

    explored += 1
  }

  spots
}

// The floor and rugs that the brushes touch from any of these spots.
pub fn brushed_from(floor: Floor, spots: [Square]) -> Set<Square> {
  claim every square: Square {
    result.has(square)
      == (floor.at(square) is :bare | :rug and any spot in spots { spot.is_within_one_of(square) })
  }

  reached = Set.of(spots)
  Set.of(Area(0, 0, columns, rows).squares().filter(square => {
    floor.at(square) is :bare | :rug and is_beside_any(square, reached)
  }))
}

fn is_beside_any(square: Square, spots: Set<Square>) -> Bool {
  claim result == any spot in spots { spot.is_within_one_of(square) }

  square.footprint().squares().any(spot => spots.has(spot))
}
