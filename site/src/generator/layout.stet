// Divides the floor into rooms, and puts doors between them.
import random { Rng }
import ../rules/cleaning { Cleaning }
import ../rules/floor { Area, Square, columns, rows }

// These are in order of size, so the largest room is always the living room.
pub table Purpose | label: Str {
  living_room     | "Living room"
  bedroom         | "Bedroom"
  kitchen         | "Kitchen"
  study           | "Study"
  bathroom        | "Bathroom"
}

pub data Room { purpose: Purpose, area: Area }

// A doorway counts toward the room that's above it or on its left, so the rooms add up to the
// whole.
pub fn Room.with_doorways(self) -> Area {
  Area { ..@area, right: @area.right + 1, bottom: @area.bottom + 1 }
}

pub fn Room.percent_swept(self, cleaning: Cleaning) -> Int {
  spec target = cleaning.target.count(square => @owns(square))
  spec cleaned = cleaning.target.count(square => @owns(square) and cleaning.cleaned.has(square))
  claim if target > 0 { result * target <= 100 * cleaned < (result + 1) * target }
  claim (result == 100) == (cleaned == target)

  cleaning.share_of(@with_doorways()).percent()
}

// The claim uses this in place of `with_doorways`, so that a slip in that can't hide from it.
spec fn Room.owns(self, square: Square) -> Bool {
  @area.left <= square.x <= @area.right and @area.top <= square.y <= @area.bottom
}

const narrowest_room = 11
const door_width = 7

pub fn divide_into_rooms(edit rng: Rng) -> List<Room> {
  var areas: List<Area> = [Area(0, 0, columns, rows).grown(-1)]
  while areas.size < Purpose.all.size {
    position = areas.find_where(can_split) else panic("four small rooms can't fill the floor")
    largest = areas.remove(position)
    areas.append(split(largest, edit rng))
    areas.sort_by(area => -area.width() * area.height())
  }

  List.filled_by(areas.size, i => Room { purpose: Purpose.all[i], area: areas[i] })
}

fn can_split(area: Area) -> Bool { max(area.width(), area.height()) > 2 * narrowest_room }

// Builds a wall across the area, the short way.
fn split(area: Area, edit rng: Rng) -> List<Area> {
  if area.is_wide() {
    wall = rng.between(area.left + narrowest_room, area.right - narrowest_room - 1)
    return [Area { ..area, right: wall }, Area { ..area, left: wall + 1 }]
  }

  wall = rng.between(area.top + narrowest_room, area.bottom - narrowest_room - 1)
  [Area { ..area, bottom: wall }, Area { ..area, top: wall + 1 }]
}

// Two rooms get a door if they share enough wall, so there's usually more than one way round.
pub fn place_doors(rooms: [Room], edit rng: Rng) -> List<Area> {
  var doors = List<Area>()
  for i, room in rooms {
    for other in rooms[..i] {
      if door_between(room.area, other.area, edit rng) is some(door) { doors.push(door) }
    }
  }

  doors
}

fn door_between(a: Area, b: Area, edit rng: Rng) -> Area? {
  wall = a.grown(1).shared_with(b.grown(1))
  if wall.width() < 1 or wall.height() < 1 { return none }

  // The shared wall runs into the corners, which the door stays two squares from.
  spare = max(wall.width(), wall.height()) - door_width
  if spare < 4 { return none }
  offset = rng.between(2, spare - 2)
  if wall.is_wide() {
    Area(wall.left + offset, wall.top, door_width, 1)
  } else {
    Area(wall.left, wall.top + offset, 1, door_width)
  }
}
