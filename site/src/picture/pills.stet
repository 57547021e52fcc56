// Where each tag goes. Lengths here are in a tag's own pixels, in which its letters are 16 high,
// and they run from the top left corner of the board as it's seen.
import ../rules/floor { Area, columns, rows }
import ./colors { ink }
import ./shapes { middle_of }

// Some words to write `lift` squares above the point that they're about. `brief` takes their place
// where there's no space for them. If it has a `room`, in squares, its middle has to stay there.
// One that `goes_beside` takes whichever side of its point is least crowded.
pub data Tag {
  words: Text,
  brief: Text,
  at: (F64, F64),
  color: Text = ink,
  lift: F64 = 0.0,
  room: Area? = none,
  goes_beside: Bool = false,
}

// A tag, and the place that it takes up.
pub data Pill { tag: Tag, area: Area }

const height = 32
const padding = 13

pub type Sheet { pixels_per_square: F64, is_turned: Bool }

// Tags shrink with the board, until their letters are 12 of the screen's pixels high. But none is
// ever over five squares high, since two stairwells' middles can be that close.
pub fn Sheet.new(screen_pixels_per_square: F64, is_turned: Bool) -> Sheet {
  Sheet { pixels_per_square: (screen_pixels_per_square / 0.75).clamp(6.4, 20.0), is_turned }
}

pub fn Sheet.squares_per_pixel(self) -> F64 { 1.0 / @pixels_per_square }

fn whole(pixels: F64) -> Int {
  pixels.floor().to_int() else panic("a length is a small number")
}

fn Sheet.pixels(self, squares: F64) -> Int { whole(squares * @pixels_per_square) }

fn Sheet.board(self) -> Area {
  (across, down) = if @is_turned { (rows, columns) } else { (columns, rows) }
  Area(0, 0, @pixels(F64(across)), @pixels(F64(down)))
}

// Where a point of the floor is on the board as it's seen, still in squares.
fn Sheet.as_seen(self, at: (F64, F64)) -> (F64, F64) {
  if @is_turned { (F64(rows) - at.1, at.0) } else { at }
}

// A fallen robot is small, and needs a square of the dark on each side to stand out. The dock is
// this size too.
fn Sheet.around_robot(self, at: (F64, F64)) -> Area {
  (x, y) = @as_seen(at)
  Area(@pixels(x), @pixels(y), 0, 0).grown(@pixels(1.5))
}

// `fallen` is where the robot lies, if it has fallen.
pub fn Sheet.lay_out(
  self,
  tags: [Tag],
  fallen: (F64, F64)?,
  width_of: fn(Str) -> F64,
) -> List<Pill> {
  // No tag is left out, and none is cut off unless it's larger than the board.
  claim result.size == tags.size
  claim every pill in result { is_whole_if_it_can_be(pill.area, @board()) }

  // None covers a fallen robot, unless there's no room for a tag either above it or below it.
  claim if fallen is some(at) {
    every pill in result {
      is_clear_if_it_can_be(pill.area, @around_robot(at), @board())
    }
  }

  var pills = tags.map(tag => @place(tag, width_of(tag.words), fallen))
  for i, tag in tags {
    others = (pills[..i] + pills[i + 1..]).map(other => other.area)
    if tag.goes_beside {
      side = @clearest_side(pills[i].area, @around_robot(tag.at), others)
      pills[i] = @settle(tag, side, fallen)
    } else if others.any(other => other.overlaps(pills[i].area)) or @is_out_of_its_room(pills[i]) {
      pills[i] = @place(Tag { ..tag, words: tag.brief }, width_of(tag.brief), fallen)
    }
  }

  pills
}

fn Sheet.place(self, tag: Tag, words_width: F64, fallen: (F64, F64)?) -> Pill {
  (x, y) = @as_seen(tag.at)
  width = whole(words_width) + 2 * padding
  wanted = Area(@pixels(x) - width / 2, @pixels(y - tag.lift) - height / 2, width, height)
  @settle(tag, wanted, fallen)
}

fn Sheet.settle(self, tag: Tag, wanted: Area, fallen: (F64, F64)?) -> Pill {
  var area = slid_onto(@board(), wanted)
  if fallen is some(at) { area = slid_off(@around_robot(at), area, @board()) }
  Pill { tag, area }
}

// The best place near `subject` for a pill of this size. On a tiny board, that may be a way off.
fn Sheet.clearest_side(self, size: Area, subject: Area, others: [Area]) -> Area {
  // A crowded tag shrinks to its middle, so that's the part that has to stay clear.
  middles = others.map(other => Area(other.left + other.width() / 2 - 8, other.top + 8, 16, 16))
  needed = middles + [subject]
  places = [0, 16, 32].flat_map(gap => @places_round(subject.grown(gap), size).map(at => (gap, at)))
  clearest = places.min_by(((gap, at)) => (overlap(at, needed), gap, overlap(at, others)))
  clearest?.1 else panic("there are places")
}

fn Sheet.places_round(self, subject: Area, size: Area) -> List<Area> {
  width = size.width()
  lefts = [(subject.left + subject.right - width) / 2, subject.right, subject.left - width]
  tops = [subject.top - height, subject.bottom, (subject.top + subject.bottom - height) / 2]
  lefts.flat_map(left => tops.map(top => slid_onto(@board(), Area(left, top, width, height))))
}

fn overlap(place: Area, others: [Area]) -> Int {
  shared = others.filter(other => other.overlaps(place)).map(other => other.shared_with(place))
  shared.sum(area => area.width() * area.height())
}

// The side of a small board can push a long tag a long way.
fn Sheet.is_out_of_its_room(self, pill: Pill) -> Bool {
  room = pill.tag.room else return false
  (left, right) = if @is_turned {
    (rows - room.bottom, rows - room.top)
  } else {
    (room.left, room.right)
  }

  not (F64(left) < middle_of(pill.area).0 * @squares_per_pixel() < F64(right))
}

fn slid_onto(board: Area, pill: Area) -> Area {
  left = max(board.left, min(pill.left, board.right - pill.width()))
  top = max(board.top, min(pill.top, board.bottom - pill.height()))
  Area(left, top, pill.width(), pill.height())
}

// A pill that's over the robot goes just above it or just below it, whichever is nearer.
fn slid_off(robot: Area, pill: Area, board: Area) -> Area {
  if not pill.overlaps(robot) { return pill }
  tops = [robot.top - height, robot.bottom].filter(top => 0 <= top <= board.bottom - height)
  nearest = tops.min_by(top => (top - pill.top).abs()) else return pill
  Area(pill.left, nearest, pill.width(), height)
}

spec fn is_whole_if_it_can_be(pill: Area, board: Area) -> Bool {
  if pill.right - pill.left <= board.right and pill.bottom - pill.top <= board.bottom {
    0 <= pill.left and pill.right <= board.right and 0 <= pill.top and pill.bottom <= board.bottom
  }
}

spec fn is_clear_if_it_can_be(pill: Area, robot: Area, board: Area) -> Bool {
  if height <= robot.top <= board.bottom or 0 <= robot.bottom <= board.bottom - height {
    pill.right <= robot.left
      or robot.right <= pill.left
      or pill.bottom <= robot.top
      or robot.bottom <= pill.top
  }
}
