// Words that are written on the picture.
import browser
import ../generator/apartment { Apartment }
import ../generator/layout { Room }
import ../rules/cleaning { Cleaning }
import ../rules/floor { Area, columns, rows }
import ../rules/robot { Point }
import ./shapes { Pen, box, in_squares, middle_of, placed }
import ./vacuum { cloth, ink }

// Some words on a colored pill, which is `lift` squares above the point that it's about.
pub data Tag { words: Text, at: (F64, F64), color: Text = ink, lift: F64 = 0.0 }

// A canvas keeps only pixels, so tags go through a port, where a test can read them.
pub port Tags {
  draw(pen: Pen, tag: Tag)
}

pub data CanvasTags {}

pub CanvasTags is Tags {
  fn draw(self, pen: Pen, tag: Tag) { draw_tag(pen, tag) }
}

pub fn draw_room_shares(pen: Pen, rooms: [Room], cleaning: Cleaning) {
  for room in rooms {
    words = "{room.purpose.label} {room.percent_swept(cleaning)}%"
    Tags.draw(pen, Tag { words, at: middle_of(room.area) })
  }
}

// The stairs are pointed out before the run. During it, the player has to remember them.
pub fn point_out_stairs(pen: Pen, apartment: Apartment) {
  for stairwell in apartment.stairwells {
    Tags.draw(pen, Tag { words: "Stairs!", at: middle_of(stairwell), color: cloth, lift: 2.2 })
  }
}

pub fn point_out_a_rug(pen: Pen, apartment: Apartment) {
  door = apartment.doors.min_by(distance_from_middle) else return
  Tags.draw(pen, Tag { words: "Hold to cross a rug", at: middle_of(door), lift: 2.2 })
}

fn distance_from_middle(area: Area) -> Int {
  (area.left + area.right - columns).abs() + (area.top + area.bottom - rows).abs()
}

pub fn draw_speech(pen: Pen, words: Str, robot: Point) {
  Tags.draw(pen, Tag { words, at: in_squares(robot), lift: 2.0 })
}

fn draw_tag(pen: Pen, tag: Tag) {
  Tag { words, at, color, lift } = tag

  // A tag stays upright when the apartment is turned, and stays legible when it's small.
  transform = pen.get_transform()
  pixels_per_square = transform.a.hypot(transform.b) / window.device_pixel_ratio
  size = max(0.05, 0.75 / pixels_per_square)
  placed(pen, at, -transform.b.atan2(transform.a), () => {
    pen.translate(0, -lift)
    pen.scale(size, size)
    pen.font = "bold 16px ui-rounded, Arial, sans-serif"
    pen.text_align = :center
    width = pen.measure_text(words).width + 22.0
    slide_into_view(pen, width / 2.0 + 2.0)
    box(pen, "white", -width / 2.0 - 2.0, -16.0, width + 4.0, 32.0, radius: 16.0)
    box(pen, color, -width / 2.0, -14.0, width, 28.0, radius: 14.0)
    pen.fill_style = "white"
    pen.fill_text(words, 0, 5.5)
  })
}

// Moves an upright pen sideways, if it's nearer than `margin` to the canvas's left or right edge.
fn slide_into_view(pen: Pen, margin: F64) {
  transform = pen.get_transform()
  to_left = transform.e / transform.a
  to_right = (F64(pen.canvas.width) - transform.e) / transform.a
  pen.translate(max(0.0, margin - to_left) - max(0.0, margin - to_right), 0)
}
