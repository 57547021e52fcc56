// The kinds of furniture, and the places in a room where a piece could stand.
import ../rules/floor { Area }
import ./layout { Purpose }

// A piece's length runs along the wall that it has its back to.
pub table Kind | length: Int | depth: Int {
  sofa         | 7           | 3
  television   | 5           | 2
  armchair     | 3           | 3
  plant        | 2           | 2
  bed          | 5           | 6
  dresser      | 4           | 2
  counter      | 7           | 2
  dining_table | 4           | 3
  desk         | 5           | 2
  bookcase     | 4           | 2
  bathtub      | 6           | 3
  basin        | 3           | 2
}

pub type Side = top | right | bottom | left
pub data Piece { kind: Kind, area: Area, back: Side }

pub fn wanted_in(purpose: Purpose) -> List<Kind> {
  match purpose {
    :living_room => [:television, :armchair]
    :bedroom => [:bed, :dresser]
    :kitchen => [:counter, :dining_table]
    :study => [:desk, :bookcase, :plant]
    :bathroom => [:bathtub, :basin]
  }
}

// Every way to stand a piece against one of the room's walls.
pub fn along_walls(kind: Kind, room: Area) -> List<Piece> {
  Side.all.flat_map(back => {
    List.filled_by(
      wall_length(room, back) - kind.length + 1,
      along => stand(kind, room, back, along),
    )
  })
}

// Every way to pull a sofa out from a corner and plug the gap behind it with a plant. That seals
// off some floor.
pub fn sofa_nooks(room: Area) -> List<(Piece, Piece)> {
  gap = Kind.plant.depth
  var nooks = List<(Piece, Piece)>()
  for back in Side.all {
    near_end = Kind.sofa.length - Kind.plant.length
    nooks.push((stand(:sofa, room, back, 0, gap: gap), stand(:plant, room, back, near_end)))
    far_end = wall_length(room, back) - Kind.sofa.length
    nooks.push((stand(:sofa, room, back, far_end, gap: gap), stand(:plant, room, back, far_end)))
  }

  nooks
}

fn wall_length(room: Area, side: Side) -> Int {
  if side is :top | :bottom { room.width() } else { room.height() }
}

fn stand(kind: Kind, room: Area, back: Side, along: Int, gap: Int = 0) -> Piece {
  (length, depth) = (kind.length, kind.depth)
  area = match back {
    :top => Area(room.left + along, room.top + gap, length, depth)
    :bottom => Area(room.left + along, room.bottom - gap - depth, length, depth)
    :left => Area(room.left + gap, room.top + along, depth, length)
    :right => Area(room.right - gap - depth, room.top + along, depth, length)
  }

  Piece { kind, area, back }
}
