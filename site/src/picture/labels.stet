// Words that are written on the picture.
import browser
import math { tau }
import ../generator/apartment { Apartment }
import ../generator/layout { Room }
import ../rules/button { Gesture }
import ../rules/cleaning { Cleaning }
import ../rules/floor { Area, columns, rows }
import ../rules/robot { Point }
import ../rules/run { Run, in_seconds }
import ./colors { dock_green, red }
import ./pills { Pill, Sheet, Tag }
import ./shapes { Pen, box, in_squares, middle_of, placed }

// A canvas keeps only pixels, so tags go through a port, where a test can read them.
pub port Tags {
  draw(pen: Pen, tag: Tag, area: Area)
}

pub data CanvasTags {}

pub CanvasTags is Tags {
  fn draw(self, pen: Pen, tag: Tag, area: Area) {
    fill_pill(pen, "white", area)
    fill_pill(pen, tag.color, area.grown(-2))
    (x, y) = middle_of(area)
    pen.fill_style = "white"
    pen.fill_text(tag.words, x, y + 5.5)
  }
}

fn fill_pill(pen: Pen, color: Str, area: Area) {
  (width, height) = (F64(area.width()), F64(area.height()))
  box(pen, color, F64(area.left), F64(area.top), width, height, radius: height / 2.0)
}

pub fn room_shares(rooms: [Room], cleaning: Cleaning) -> List<Tag> {
  rooms.map(room => {
    share = "{room.percent_swept(cleaning)}%"
    Tag {
      words: "{room.purpose.label} {share}",
      brief: share,
      at: middle_of(room.area),
      room: room.area,
    }
  })
}

// The stairs are pointed out before the run. During it, the player has to remember them.
pub fn warnings(apartment: Apartment) -> List<Tag> {
  apartment.stairwells.map(stairwell => {
    Tag { words: "Stairs!", brief: "!", at: middle_of(stairwell), color: red, lift: 2.2 }
  })
}

pub fn lesson(apartment: Apartment, gesture: Gesture) -> Tag {
  door = apartment.doors.min_by(distance_from_middle) else panic("every apartment has doors")
  Tag {
    words: "{gesture.verb} to cross a rug",
    brief: gesture.verb,
    at: middle_of(door),
    lift: 2.2,
  }
}

fn distance_from_middle(area: Area) -> Int {
  (area.left + area.right - columns).abs() + (area.top + area.bottom - rows).abs()
}

pub fn dock(apartment: Apartment) -> Tag {
  at = middle_of(apartment.dock.footprint())
  Tag { words: "Dock", brief: "Dock", at, color: dock_green, goes_beside: true }
}

const ticks_of_gain = 150

// What a docking has just gained. It's behind the robot, so that it doesn't hide the way ahead.
pub fn gain(run: Run) -> Tag? {
  docking = try run.last_docking
  if run.ticks - docking.tick >= ticks_of_gain { return none }
  (x, y) = middle_of(run.dock.footprint())
  at = (
    x + (if docking.heading.is_rightward { -3.0 } else { 3.0 }),
    y + (if docking.heading.is_downward { -3.0 } else { 3.0 }),
  )
  words = "+{in_seconds(docking.gain)}"
  Tag { words, brief: words, at, color: dock_green }
}

pub fn cry(robot: Point, gesture: Gesture) -> Tag {
  words = if gesture == :hold { "Eek! Keep holding!" } else { "Eek! Tap again!" }
  Tag { words, brief: "Eek!", at: in_squares(robot), lift: 2.0 }
}

pub fn draw(pen: Pen, tags: [Tag], fallen: (F64, F64)?) {
  transform = pen.get_transform()
  is_turned = transform.b != 0.0
  sheet = Sheet(transform.a.hypot(transform.b) / window.device_pixel_ratio, is_turned)

  // Tags stay upright when the apartment is turned.
  (corner, angle) = if is_turned { ((0.0, F64(rows)), -tau / 4.0) } else { ((0.0, 0.0), 0.0) }
  placed(pen, corner, angle, () => {
    pen.scale(sheet.squares_per_pixel(), sheet.squares_per_pixel())
    pen.font = "bold 16px ui-rounded, Arial, sans-serif"
    pen.text_align = :center
    for pill in sheet.lay_out(tags, fallen, words => pen.measure_text(words).width) {
      Tags.draw(pen, pill.tag, pill.area)
    }
  })
}
