import ../generator/apartment { Apartment, last_number }
import ./labels

// This is a little wider than bold Arial.
fn width_of(words: Str) -> F64 {
  F64(words.bytes.sum(letter => match letter {
    '%' | 'm' => 15
    'A'..='Z' => 12
    ' ' | '!' | 'i' | 'l' | 'r' | 't' => 6
    else => 10
  }))
}

fn letters_of(pill: Pill) -> Area {
  Area(pill.area.left + padding, pill.area.top + 8, pill.area.width() - 2 * padding, 16)
}

test "in every apartment, on a board of any size, each tag's letters are all in view" {
  number = each(1..=last_number)
  apartment = Apartment(number)
  dusty = apartment.start_run().cleaning
  var spotless = copy dusty, opening = labels.warnings(apartment)
  for square in dusty.target { spotless.sweep(square) }
  if number == 1 { opening.push(labels.lesson(apartment)) }
  closings = [dusty, spotless].map(cleaning => labels.room_shares(apartment.rooms, cleaning))

  sheets = [1.0, 4.25, 5.0, 6.5, 7.5, 9.0, 12.0, 15.0, 30.0].flat_map(scale => [
    Sheet(scale, false),
    Sheet(scale, true),
  ])
  for sheet in sheets {
    for tags in closings + [opening] {
      pills = sheet.lay_out(tags, width_of)
      for i, pill in pills {
        expect pill.area.shared_with(sheet.board()) == pill.area
        expect not pills[..i].any(earlier => pill.area.overlaps(letters_of(earlier)))
      }
    }
  }
}
