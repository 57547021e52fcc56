// What's left to clean, and what's left out of the target.
import browser
import ../rules/cleaning { Cleaning }
import ../rules/floor { Area, Ground, Square, columns, rows }
import ../rules/run { Run }
import ./shapes { Pen, fill_area, line, noise }

// A gray film, which hides a floor's colors until it's swept.
pub fn draw_film(pen: Pen, cleaning: Cleaning) {
  pen.begin_path()
  for strip in dusty_strips(cleaning) { pen.rect(strip.left, strip.top, strip.width(), 1) }
  pen.fill_style = "rgb(196 189 182 / 0.8)"
  pen.fill()
}

// Joining each row's dusty squares leaves a tenth as many shapes to draw.
fn dusty_strips(cleaning: Cleaning) -> List<Area> {
  var strips = List<Area>()
  for y in 0..rows {
    var start = 0
    for x in 0..=columns {
      if cleaning.is_dusty(Square { x, y }) { continue }
      if start < x { strips.push(Area(start, y, x - start, 1)) }
      start = x + 1
    }
  }

  strips
}

// Crumbs lie on rugs too, where a film would spoil the black.
pub fn draw_crumbs(pen: Pen, cleaning: Cleaning) {
  pen.fill_style = "#877c74"
  for square in cleaning.target {
    if not cleaning.is_dusty(square) { continue }
    size = 0.07 + 0.1 * noise(square, 1)
    x = F64(square.x) + 0.1 + 0.7 * noise(square, 2)
    y = F64(square.y) + 0.1 + 0.7 * noise(square, 3)
    pen.fill_rect(x, y, size, size)
  }
}

pub fn hatch_sealed(pen: Pen, run: Run, ground: Ground) {
  // A rug shows through its tint, and is still so dark that its stripes have to be light.
  tint = if ground == :rug { "rgb(156 148 179 / 0.4)" } else { "#9c94b3" }
  stripe = if ground == :rug { "#c4bcdc" } else { "#756c98" }
  for square in Area(0, 0, columns, rows).squares() {
    if run.floor.at(square) != ground or run.cleaning.target.has(square) { continue }
    (x, y) = (F64(square.x), F64(square.y))
    fill_area(pen, tint, Area(square.x, square.y, 1, 1))
    line(pen, stripe, 0.1, [(x, y + 0.5), (x + 0.5, y)])
    line(pen, stripe, 0.1, [(x + 0.5, y + 1.0), (x + 1.0, y + 0.5)])
  }
}

test "the strips cover each dusty square once, and nothing else" (sweeps: List<(u8, u8)>) {
  everywhere = Area(0, 0, columns, rows).squares()
  var cleaning = Cleaning(Set.of(everywhere))
  for (x, y) in sweeps { cleaning.sweep(Square { x: x % columns, y: y % rows }) }
  covered = dusty_strips(cleaning).flat_map(strip => strip.squares())
  expect covered == everywhere.filter(square => not cleaning.cleaned.has(square))
}
