// Furniture, seen from above. Each piece is drawn from its top left corner with its back at the
// top, and then turned to its wall.
import browser
import math { tau }
import ../generator/furniture { Kind, Piece }
import ./shapes { Pen, box, disc, line, middle_of, oval, placed }

const wood = "#a8693f"
const linen = "#fffaf0"
const water = "#b6e6f7"
const steel = "#8d97a8"

table body_color(kind: Kind) -> Str {
  :sofa                          => "#1f7f86"
  :armchair                      => "#c2453c"
  :plant                         => "#d98252"
  :counter or :bathtub or :basin => linen
  else                           => wood
}

pub fn draw(pen: Pen, piece: Piece, scale: Int) {
  (length, depth) = (F64(piece.kind.length), F64(piece.kind.depth))
  placed(pen, middle_of(piece.area), F64(Int(piece.back)) * tau / 4.0, () => {
    pen.translate(-length / 2.0, -depth / 2.0)
    pen.shadow_color = "rgb(40 25 60 / 0.5)"
    pen.shadow_blur = 0.35 * F64(scale)
    box(pen, body_color(piece.kind), 0.0, 0.0, length, depth, radius: 0.35)
    pen.shadow_color = "transparent"
    draw_details(pen, piece.kind)
  })
}

fn draw_details(pen: Pen, kind: Kind) {
  match kind {
    :sofa => draw_sofa(pen)
    :television => draw_television(pen)
    :armchair => draw_armchair(pen)
    :plant => draw_leaves(pen, 1.0, 1.0, 0.55)
    :bed => draw_bed(pen)
    :dresser => draw_dresser(pen)
    :counter => draw_counter(pen)
    :dining_table => draw_dining_table(pen)
    :desk => draw_desk(pen)
    :bookcase => draw_books(pen)
    :bathtub => draw_bathtub(pen)
    :basin => draw_sink(pen, 1.5)
  }
}

fn draw_sofa(pen: Pen) {
  for i in 0..3 {
    box(pen, "#3aa9ab", 0.65 + 1.92 * F64(i), 0.85, 1.84, 2.05, radius: 0.3)
  }

  placed(pen, (4.9, 1.85), 0.2, () => draw_sleeping_cat(pen))
  placed(pen, (1.1, 0.7), 0.35, () => box(pen, "#ffd166", 0.0, 0.0, 1.1, 1.1, radius: 0.3))
}

fn draw_sleeping_cat(pen: Pen) {
  (fur, stripe) = ("#f7a548", "#cf7420")
  oval(pen, fur, 0.0, 0.0, 0.8, 0.58)
  for x in [-0.05, 0.22, 0.48] { line(pen, stripe, 0.1, [(x, -0.42), (x - 0.05, -0.1)]) }
  line(pen, stripe, 0.22, [(0.72, 0.15), (0.5, 0.52), (0.1, 0.65), (-0.25, 0.6)])
  for x in [-0.85, -0.45] {
    line(pen, stripe, 0.14, [(x - 0.08, -0.2), (x, -0.42), (x + 0.08, -0.2)])
  }

  disc(pen, "#fbbb6b", -0.65, 0.08, 0.4)
  for x in [-0.88, -0.56] { line(pen, "#6b3a12", 0.05, [(x, 0.1), (x + 0.14, 0.1)]) }
}

fn draw_armchair(pen: Pen) {
  box(pen, "#ea6f5e", 0.55, 0.75, 1.9, 2.15, radius: 0.3)
  box(pen, linen, 0.95, 0.7, 1.1, 0.7, radius: 0.25)
}

fn draw_television(pen: Pen) {
  oval(pen, steel, 2.5, 0.95, 0.75, 0.35)
  box(pen, "#494363", 0.5, 0.55, 4.0, 0.35)
  box(pen, linen, 3.7, 1.35, 0.75, 0.25, radius: 0.1)
}

fn draw_leaves(pen: Pen, x: F64, y: F64, size: F64) {
  for i in 0..10 {
    green = if i % 2 == 0 { "#2c8048" } else { "#58b35f" }
    placed(pen, (x, y), F64(i) * 0.3 * tau, () => oval(pen, green, size, 0.0, size, 0.4 * size))
  }
}

fn draw_bed(pen: Pen) {
  box(pen, "#eee4d3", 0.2, 0.4, 4.6, 5.4, radius: 0.3)
  for x in [0.5, 2.65] { box(pen, "white", x, 0.65, 1.85, 1.1, radius: 0.4) }
  box(pen, "#f2b53c", 0.1, 2.1, 4.8, 3.8, radius: 0.3)
  box(pen, "#ffdd8f", 0.1, 2.1, 4.8, 0.7, radius: 0.2)
  for i in 0..15 {
    disc(pen, linen, 0.7 + 0.9 * F64(i % 5), 3.45 + 0.9 * F64(i / 5), 0.13)
  }
}

fn draw_dresser(pen: Pen) {
  disc(pen, "#ffe9a8", 1.0, 1.0, 0.65)
  disc(pen, "white", 1.0, 1.0, 0.25)
  box(pen, "#3f78b5", 2.3, 0.55, 1.2, 0.9, radius: 0.06)
  box(pen, "#ea6f5e", 2.45, 0.65, 0.9, 0.65, radius: 0.06)
}

fn draw_counter(pen: Pen) {
  draw_sink(pen, 1.4)
  box(pen, "#e3b578", 3.0, 0.55, 1.2, 0.9)
  disc(pen, "#e0483c", 3.6, 1.0, 0.22)
  box(pen, "#d3d7de", 4.7, 0.2, 2.0, 1.6)
  for i in 0..4 {
    disc(pen, "#666d80", 5.25 + 0.9 * F64(i % 2), 0.62 + 0.76 * F64(i / 2), 0.3)
  }
}

fn draw_sink(pen: Pen, x: F64) {
  box(pen, water, x - 1.0, 0.45, 2.0, 1.25, radius: 0.5)
  line(pen, steel, 0.18, [(x, 0.2), (x, 0.75)])
  disc(pen, steel, x, 1.2, 0.1)
}

fn draw_dining_table(pen: Pen) {
  box(pen, "#ea6f5e", 1.55, 0.0, 0.9, 3.0, radius: 0.0)
  for x in [0.8, 3.2] {
    disc(pen, linen, x, 1.5, 0.55)
    disc(pen, "#ffc53d", x, 1.5, 0.2)
  }

  draw_leaves(pen, 2.0, 1.5, 0.22)
}

fn draw_desk(pen: Pen) {
  box(pen, "#d3d7de", 1.7, 0.4, 1.7, 1.25, radius: 0.1)
  box(pen, steel, 1.85, 0.6, 1.4, 0.55, radius: 0.05)
  placed(pen, (0.5, 0.35), 0.15, () => box(pen, linen, 0.0, 0.0, 0.9, 1.2, radius: 0.02))
  disc(pen, linen, 4.2, 1.1, 0.32)
  disc(pen, "#6b3a12", 4.2, 1.1, 0.22)
}

fn draw_books(pen: Pen) {
  box(pen, "#7a4a30", 0.2, 0.2, 3.6, 1.6)
  for i in 0..9 {
    height = 1.0 + 0.13 * F64(i * 7 % 4)
    box(pen, "hsl({i * 83} 60% 64%)", 0.3 + 0.38 * F64(i), 0.3, 0.33, height, radius: 0.04)
  }
}

fn draw_bathtub(pen: Pen) {
  box(pen, water, 0.4, 0.35, 5.2, 2.3, radius: 1.0)
  line(pen, steel, 0.2, [(0.2, 1.5), (0.8, 1.5)])
  for i in 0..5 {
    disc(pen, "white", 4.3 + 0.3 * F64(i % 3), 0.9 + 0.3 * F64(i), 0.24)
  }

  oval(pen, "#ffd23d", 2.4, 1.5, 0.42, 0.3)
  disc(pen, "#f27b2b", 2.95, 1.5, 0.11)
  disc(pen, "#ffe070", 2.7, 1.5, 0.22)
}
