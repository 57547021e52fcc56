import test_tabs { TestColor, open_tab, wait }
import ./generator/apartment { Apartment }
import ./helpers { color_at }
import ./picture/shapes { middle_of }

with test_tabs

const black = TestColor { r: 18, g: 16, b: 22, a: 255 }

test "every rug and stairwell is drawn where it lies, in the same black" {
  tab = open_tab("/")
  wait(100ms)
  apartment = Apartment(1)
  for patch in apartment.rugs + apartment.stairwells {
    (x, y) = middle_of(patch)

    // This point is clear of both a rug's pattern and the steps.
    (across, down) = if patch.is_wide() { (1.1, 0.7) } else { (0.7, 1.1) }
    expect color_at(tab, x + across, y + down) == black
  }
}

test "the bed is drawn over the squares that it blocks" {
  tab = open_tab("/")
  wait(100ms)
  bed = Apartment(1).furniture.first_where(piece => piece.kind == :bed) else panic("it has no bed")
  (x, y) = middle_of(bed.area)
  expect color_at(tab, x, y) == TestColor { r: 242, g: 181, b: 60, a: 255 }
}
