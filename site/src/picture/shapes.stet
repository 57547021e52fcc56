// Small drawing helpers. Every length in the picture is in floor squares.
import browser
import math { tau }
import ../rules/floor { Area, Square }
import ../rules/robot { Point, units_per_square }

pub type Pen = CanvasRenderingContext2D

pub fn fill_area(pen: Pen, color: Str, area: Area) {
  pen.fill_style = color
  pen.fill_rect(area.left, area.top, area.width(), area.height())
}

pub fn box(pen: Pen, color: Str, x: F64, y: F64, width: F64, height: F64, radius: F64 = 0.15) {
  pen.fill_style = color
  pen.begin_path()
  pen.round_rect(x, y, width, height, [radius])
  pen.fill()
}

pub fn disc(pen: Pen, color: Str, x: F64, y: F64, radius: F64) {
  pen.fill_style = color
  pen.begin_path()
  pen.arc(x, y, radius, 0, tau)
  pen.fill()
}

pub fn oval(pen: Pen, color: Str, x: F64, y: F64, across: F64, down: F64) {
  placed(pen, (x, y), 0.0, () => {
    pen.scale(across, down)
    disc(pen, color, 0.0, 0.0, 1.0)
  })
}

pub fn line(pen: Pen, color: Str, width: F64, points: [(F64, F64)]) {
  pen.stroke_style = color
  pen.line_width = width
  pen.line_cap = :round
  pen.line_join = :round
  pen.begin_path()
  for (x, y) in points { pen.line_to(x, y) }
  pen.stroke()
}

// Draws with the origin moved and turned, and then puts the pen back as it was.
pub fn placed(pen: Pen, at: (F64, F64), angle: F64, draw: fn()) {
  pen.save()
  pen.translate(at.0, at.1)
  pen.rotate(angle)
  draw()
  pen.restore()
}

pub fn in_squares(point: Point) -> (F64, F64) {
  (F64(point.x) / F64(units_per_square), F64(point.y) / F64(units_per_square))
}

pub fn middle_of(area: Area) -> (F64, F64) {
  (F64(area.left + area.right) / 2.0, F64(area.top + area.bottom) / 2.0)
}

// A number from 0 to 1 that looks random, but is the same in every frame.
pub fn noise(square: Square, salt: Int) -> F64 {
  wave = (F64(square.x) * 12.9898 + F64(square.y) * 78.233 + F64(salt) * 37.719).sin() * 43_758.5453
  wave - wave.floor()
}
