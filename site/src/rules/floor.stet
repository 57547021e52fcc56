// An apartment's floor, as a grid of squares.

pub const columns = 48
pub const rows = 32

pub data Square { x: Int, y: Int }

// A rectangle of squares. Its `right` and `bottom` are just outside it.
pub data Area { left: Int, top: Int, right: Int, bottom: Int }

pub fn Area.new(left: Int, top: Int, width: Int, height: Int) -> Area {
  Area { left, top, right: left + width, bottom: top + height }
}

pub fn Area.width(self) -> Int { @right - @left }
pub fn Area.height(self) -> Int { @bottom - @top }

pub fn Area.is_wide(self) -> Bool { @width() >= @height() }

pub fn Area.has(self, square: Square) -> Bool {
  @left <= square.x < @right and @top <= square.y < @bottom
}

pub fn Area.grown(self, margin: Int) -> Area {
  Area {
    left: @left - margin,
    top: @top - margin,
    right: @right + margin,
    bottom: @bottom + margin,
  }
}

pub fn Area.overlaps(self, other: Area) -> Bool {
  @left < other.right and other.left < @right and @top < other.bottom and other.top < @bottom
}

pub fn Area.shared_with(self, other: Area) -> Area {
  Area {
    left: max(@left, other.left),
    top: max(@top, other.top),
    right: min(@right, other.right),
    bottom: min(@bottom, other.bottom),
  }
}

pub fn Area.squares(self) -> List<Square> {
  claim every square: Square { result.has(square) == @has(square) }

  var squares = List<Square>()
  for y in @top..@bottom {
    for x in @left..@right { squares.push(Square { x, y }) }
  }

  squares
}

// The nine squares that the robot and its brushes cover while its middle is on this one.
pub fn Square.footprint(self) -> Area { Area(@x - 1, @y - 1, 3, 3) }

// The claims use this in place of `footprint`, so that a slip in that can't hide from them.
pub spec fn Square.is_within_one_of(self, other: Square) -> Bool {
  -1 <= other.x - @x <= 1 and -1 <= other.y - @y <= 1
}

// Walls and furniture are both solid.
pub type Ground = bare | rug | stairs | solid

// This is all that the robot's sensor can tell, so it takes a rug for a drop.
pub fn Ground.is_dark(self) -> Bool { self is :rug | :stairs }

claim Ground.rug.is_dark() and Ground.stairs.is_dark() and not Ground.bare.is_dark()

pub type Floor { grounds: List<Ground> }
  claim @grounds.size == columns * rows

// A floor begins solid, and has its rooms laid into it.
pub fn Floor.new() -> Floor { Floor { grounds: List.filled(columns * rows, Ground.solid) } }

pub fn Floor.at(self, square: Square) -> Ground {
  is_inside = 0 <= square.x < columns and 0 <= square.y < rows
  if is_inside { @grounds[square.y * columns + square.x] } else { :solid }
}

pub fn Floor.lay(edit self, area: Area, ground: Ground) {
  require 0 <= area.left and area.right <= columns and 0 <= area.top and area.bottom <= rows

  claim every square: Square {
    @at(square) == if area.has(square) { ground } else { (old self).at(square) }
  }

  squares = area.squares()
  for done, square in squares {
    invariant every other: Square {
      @at(other) == if squares[..done].has(other) { ground } else { (old self).at(other) }
    }

    @grounds[square.y * columns + square.x] = ground
  }
}

// Whether there's room for the robot to have its middle on this square.
pub fn Floor.fits_robot(self, middle: Square) -> Bool {
  claim result == @has_room_at(middle)

  middle.footprint().squares().all(square => @at(square) != :solid)
}

pub spec fn Floor.has_room_at(self, middle: Square) -> Bool {
  every square: Square {
    if middle.is_within_one_of(square) { @at(square) != :solid }
  }
}
