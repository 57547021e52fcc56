// Each room's floor, as it looks once it's clean.
import browser
import ../generator/layout { Purpose, Room }
import ../rules/floor { Area, Square }
import ./shapes { Pen, fill_area, noise }

pub fn draw(pen: Pen, room: Room) {
  match room.purpose {
    :living_room => draw_planks(pen, room.area, 34)
    :study => draw_planks(pen, room.area, 16)
    :bedroom => draw_checks(pen, room.area, "#d7a0dc", "#cf93d6")
    :kitchen => draw_checks(pen, room.area, "#a9e3b0", "#62c295")
    :bathroom => draw_checks(pen, room.area, "#86d0f2", "#63b8ea")
  }
}

fn draw_checks(pen: Pen, area: Area, light: Str, dark: Str) {
  fill_area(pen, light, area)
  pen.fill_style = dark
  for square in area.squares() {
    if (square.x + square.y) % 2 == 0 { pen.fill_rect(square.x, square.y, 1, 1) }
  }
}

fn draw_planks(pen: Pen, area: Area, hue: Int) {
  length = 5
  fill_area(pen, "hsl({hue} 62% 50%)", area)
  for y in area.top..area.bottom {
    stagger = 2 * y % length
    for x in (area.left - stagger)..area.right by length {
      plank = Area(x, y, length, 1).shared_with(area)
      pen.fill_style = "hsl({hue} 80% {61.0 + 7.0 * noise(Square { x, y }, 0)}%)"
      pen.fill_rect(plank.left, y, F64(plank.width()) - 0.05, 0.95)
    }
  }
}
