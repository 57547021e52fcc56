import ../generator/apartment { Apartment, last_number }
import ../rules/button { Gesture }
import ./labels
import ./shapes { middle_of }

// This is a little wider than bold Arial.
fn width_of(words: Str) -> F64 {
  F64(words.bytes.sum(letter => match letter {
    '%' | 'm' => 15
    'A'..='Z' => 12
    ' ' | '!' | 'i' | 'l' | 'r' | 't' => 6
    else => 10
  }))
}

fn letters_of(pill: Pill) -> Area {
  Area(pill.area.left + padding, pill.area.top + 8, pill.area.width() - 2 * padding, 16)
}

fn sheets() -> List<Sheet> {
  [1.0, 4.25, 5.0, 6.5, 7.5, 9.0, 12.0, 15.0, 30.0].flat_map(scale => [
    Sheet(scale, false),
    Sheet(scale, true),
  ])
}

// The rooms' tags at their narrowest, and at their widest.
fn closings_of(apartment: Apartment) -> List<List<Tag>> {
  dusty = apartment.start_run().cleaning
  var spotless = copy dusty
  for square in dusty.target { spotless.sweep(square) }
  [dusty, spotless].map(cleaning => labels.room_shares(apartment.rooms, cleaning))
}

fn expect_readable(sheet: Sheet, pills: [Pill]) {
  for i, pill in pills {
    expect pill.area.shared_with(sheet.board()) == pill.area
    expect not pills[..i].any(earlier => pill.area.overlaps(letters_of(earlier)))
  }
}

test "in every apartment, on a board of any size, each tag's letters are all in view" {
  number = each(1..=last_number)
  apartment = Apartment(number)
  var groups = closings_of(apartment)
  for gesture in Gesture.all {
    var opening = labels.warnings(apartment)
    if number == 1 { opening.push(labels.lesson(apartment, gesture)) }
    groups += [opening, [labels.dock(apartment)] + opening]
  }

  for tags in groups {
    for sheet in sheets() { expect_readable(sheet, sheet.lay_out(tags, none, width_of)) }
  }
}

// The middle of a pill, and how far it reaches each way from there, in the floor's own squares.
fn on_floor(sheet: Sheet, area: Area) -> ((F64, F64), (F64, F64)) {
  unit = sheet.squares_per_pixel()
  (x, y) = (middle_of(area).0 * unit, middle_of(area).1 * unit)
  (across, down) = (F64(area.width()) * unit / 2.0, F64(area.height()) * unit / 2.0)
  if sheet.is_turned { ((y, 32.0 - x), (down, across)) } else { ((x, y), (across, down)) }
}

test "after a fall down any stairwell, the robot is in sight, and each share is in its room" {
  apartment = Apartment(each(1..=last_number))
  for tags in closings_of(apartment) {
    for robot in apartment.stairwells.map(middle_of) {
      for sheet in sheets() {
        pills = sheet.lay_out(tags, robot, width_of)
        expect_readable(sheet, pills)
        for i, pill in pills {
          ((x, y), (across, down)) = on_floor(sheet, pill.area)
          room = apartment.rooms[i].area
          expect (x - robot.0).abs() > across + 1.0 or (y - robot.1).abs() > down + 1.0
          expect F64(room.left) < x < F64(room.right) and F64(room.top) < y < F64(room.bottom)
          expect pill.tag.words.ends_with(tags[i].brief)
        }
      }
    }
  }
}

test "in every apartment, the dock's tag is beside the dock, and hides no warning" {
  apartment = Apartment(each(1..=last_number))
  dock = labels.dock(apartment)
  for sheet in sheets() {
    pills = sheet.lay_out([dock] + labels.warnings(apartment), none, width_of)
    ((x, y), (across, down)) = on_floor(sheet, pills[0].area)
    distance = max((x - dock.at.0).abs() - across, (y - dock.at.1).abs() - down)
    expect not pills[1..].any(warning => pills[0].area.overlaps(letters_of(warning)))

    // The smallest of the six screens has 6.3 pixels to a square, which is 8.4 of a tag's.
    expect 1.2 < distance < (if sheet.pixels_per_square < 8.4 { 6.8 } else { 1.8 })
  }
}
