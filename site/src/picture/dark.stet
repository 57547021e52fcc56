// Rugs and stairwells. They're the same black, and only their trimmings tell them apart.
import browser
import math { tau }
import ../rules/floor { Area }
import ./shapes { Pen, disc, fill_area, line, middle_of, placed }

const black = "#121016"

pub fn draw_rug(pen: Pen, area: Area) {
  draw_patch(pen, area, (end, side) => {
    pen.stroke_style = "#38323f"
    pen.line_width = 0.08
    pen.stroke_rect(0.55 - end, 0.35 - side, 2.0 * end - 1.1, 2.0 * side - 0.7)
    line(pen, "#38323f", 0.08, [(-0.9, 0.0), (0.0, -0.65), (0.9, 0.0), (0.0, 0.65), (-0.9, 0.0)])
    for x in [-end, end] { draw_tassels(pen, x, side) }
  })
}

fn draw_tassels(pen: Pen, x: F64, side: F64) {
  count = 10
  for i in 0..count {
    y = side * (F64(2 * i + 1) / F64(count) - 1.0)
    line(pen, "#fff8e7", 0.11, [(x - 0.22, y), (x + 0.22, y)])
  }
}

pub fn draw_stairwell(pen: Pen, area: Area) {
  draw_patch(pen, area, (end, side) => {
    // The edges of the first few steps catch the light.
    for step in 1..=5 {
      depth = F64(step)
      x = depth * (0.62 - 0.025 * depth) - end
      y = side - 0.1 - 0.11 * depth
      line(pen, "rgb(190 170 160 / {0.5 - 0.085 * depth})", 0.1, [(x, -y), (x, y)])
    }

    corners = [(-end, -side), (end, -side), (end, side), (-end, side)]
    line(pen, "#7a4a30", 0.14, corners)
    for (x, y) in corners { disc(pen, "#7a4a30", x, y, 0.17) }
  })
}

// Blacks out the area, and has its trimmings drawn about its middle, as if it lay left to right.
// They're given half of its length and half of its breadth.
fn draw_patch(pen: Pen, area: Area, trim: fn(F64, F64)) {
  fill_area(pen, black, area)
  length = F64(max(area.width(), area.height()))
  breadth = F64(min(area.width(), area.height()))
  angle = if area.is_wide() { 0.0 } else { tau / 4.0 }
  placed(pen, middle_of(area), angle, () => trim(length / 2.0, breadth / 2.0))
}
