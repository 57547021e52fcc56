// The parts of the picture that never move. They're painted once, in two layers, and the dust goes
// between them.
import browser
import ../generator/apartment { Apartment }
import ../rules/floor { Square, columns, rows }
import ../rules/run { Run }
import ./dark
import ./dust
import ./flooring
import ./furnishings
import ./shapes { Pen, disc, line, middle_of, placed }

pub data Scenery { floors: HTMLCanvasElement, fixtures: HTMLCanvasElement }

// `scale` is how many pixels there are across a square.
pub fn Scenery.new(apartment: Apartment, run: Run, scale: Int) -> Scenery {
  floors = layer(scale, pen => {
    for room in apartment.rooms { flooring.draw(pen, room) }
    dust.hatch_sealed(pen, run, :bare)
    draw_dock(pen, apartment.dock)
  })

  fixtures = layer(scale, pen => {
    draw_walls(pen, apartment, scale)
    for rug in apartment.rugs { dark.draw_rug(pen, rug) }
    dust.hatch_sealed(pen, run, :rug)
    for stairwell in apartment.stairwells { dark.draw_stairwell(pen, stairwell) }
    for piece in apartment.furniture { furnishings.draw(pen, piece, scale) }
  })

  Scenery { floors, fixtures }
}

fn layer(scale: Int, paint: fn(Pen)) -> HTMLCanvasElement {
  canvas = document.create_element("canvas")
  canvas.width = columns * scale
  canvas.height = rows * scale
  if canvas.get_context("2d") is some(pen) {
    pen.scale(scale, scale)
    paint(pen)
  }

  canvas
}

// The walls are one slab, with the rooms and the doors cut out of it.
fn draw_walls(pen: Pen, apartment: Apartment, scale: Int) {
  pen.save()
  pen.begin_path()
  pen.rect(0, 0, columns, rows)
  for hole in apartment.rooms.map(room => room.area) + apartment.doors {
    pen.rect(hole.left, hole.top, hole.width(), hole.height())
  }

  pen.shadow_color = "rgb(40 25 60 / 0.5)"
  pen.shadow_blur = 0.6 * F64(scale)
  pen.fill_style = "#5d5483"
  pen.fill(:evenodd)
  pen.restore()
}

// The dock is a flat pad, which the robot can roll over.
fn draw_dock(pen: Pen, dock: Square) {
  placed(pen, middle_of(dock.footprint()), 0.0, () => {
    disc(pen, "#fffaf0", 0.0, 0.0, 0.95)
    line(pen, "#2fc48d", 0.18, [(0.15, -0.55), (-0.25, 0.05), (0.25, -0.05), (-0.15, 0.55)])
  })
}
