// The robot, whose face shows how it's getting on.
import browser
import math { tau }
import ./colors { ink, red }
import ./shapes { Pen, box, disc, line, oval, placed }

pub type Face = watchful | blindfolded | terrified | asleep

// Draws the robot at the origin, facing right. Its brushes turn, and it shivers, by `seconds`.
pub fn draw(pen: Pen, face: Face, seconds: F64) {
  if face == :terrified { pen.translate(0.0, 0.06 * (seconds * 60.0).sin()) }
  for side in [-1.0, 1.0] { draw_brush(pen, side, seconds) }
  disc(pen, ink, 0.0, 0.0, 1.1)
  disc(pen, "#d5dcec", 0.0, 0.0, 1.0)
  disc(pen, "white", 0.0, 0.0, 0.86)
  disc(pen, if face == :asleep { "#b9bfce" } else { "#2fc48d" }, -0.52, 0.0, 0.16)
  if face == :blindfolded { return draw_blindfold(pen, seconds) }
  for y in [-0.39, 0.39] { draw_eye(pen, face, y) }
}

const spark = "#5ce6ff"

// A ring round the robot, which closes as `charge` goes from 0 to 1.
pub fn draw_dash_ring(pen: Pen, charge: F64) {
  draw_arc(pen, "rgb(50 43 77 / 0.45)", 0.5, 1.0)
  draw_arc(pen, ink, 0.5, charge)
  draw_arc(pen, spark, 0.32, charge)
}

fn draw_arc(pen: Pen, color: Str, width: F64, part: F64) {
  pen.stroke_style = color
  pen.line_width = width
  pen.begin_path()
  pen.arc(0.0, 0.0, 1.55, -tau / 4.0, tau * (part - 0.25))
  pen.stroke()
}

// These trail behind a robot that's dashing to the right.
pub fn draw_streaks(pen: Pen, seconds: F64) {
  for (y, length) in [(-0.85, 3.2), (0.0, 4.0), (0.85, 3.2)] {
    streak = [(-1.3, y), (-length - 0.3 * (seconds * 30.0 + 2.0 * y).sin(), y)]
    line(pen, ink, 0.46, streak)
    line(pen, spark, 0.3, streak)
  }
}

fn draw_brush(pen: Pen, side: F64, seconds: F64) {
  for bristle in 0..5 {
    angle = F64(bristle) * tau / 5.0 - side * seconds * 14.0
    placed(pen, (0.55, 0.85 * side), angle, () => line(pen, ink, 0.07, [(0.0, 0.0), (0.6, 0.0)]))
  }
}

fn draw_eye(pen: Pen, face: Face, y: F64) {
  if face == :asleep {
    return line(pen, ink, 0.1, [(0.25, y - 0.24), (0.4, y), (0.25, y + 0.24)])
  }

  is_wide = face == :terrified
  radius = if is_wide { 0.46 } else { 0.38 }
  disc(pen, ink, 0.3, y, radius)
  disc(pen, "white", 0.3, y, radius - 0.07)
  if is_wide { disc(pen, ink, 0.3, y, 0.09) } else { disc(pen, ink, 0.42, y, 0.19) }
}

fn draw_blindfold(pen: Pen, seconds: F64) {
  flutter = 0.3 * (seconds * 22.0).sin()
  for angle in [2.1 + flutter, 2.8 - flutter] {
    placed(pen, (0.2, 1.05), angle, () => oval(pen, red, 0.45, 0.0, 0.5, 0.16))
  }

  box(pen, red, -0.12, -1.08, 0.78, 2.16, radius: 0.25)
  for y in [-0.7, -0.23, 0.23, 0.7] { disc(pen, "white", 0.27, y, 0.08) }
}
