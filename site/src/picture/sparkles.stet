// Floor twinkles for a moment when it's first cleaned, which shows when the robot is earning.
import browser
import math { pi }
import ../rules/floor { Square }
import ./shapes { Pen, noise, oval }

const lifetime_seconds = 0.7

type Sparkle { square: Square, age: F64 = 0.0 }
pub type Sparkles { shining: List<Sparkle> = [], cleaned_count: Int = 0 }

pub fn Sparkles.new() -> Sparkles { Sparkles {} }

pub fn Sparkles.follow(edit self, cleaned: Set<Square>, seconds: F64) {
  for edit sparkle in @shining { sparkle.age += seconds }
  @shining.retain(sparkle => sparkle.age < lifetime_seconds)

  // A set keeps its order, so the newest squares are its last.
  var position = 0
  for square in cleaned {
    if position >= @cleaned_count { @shining.push(Sparkle { square }) }
    position += 1
  }

  @cleaned_count = cleaned.size
}

pub fn Sparkles.draw(self, pen: Pen) {
  for sparkle in @shining {
    square = sparkle.square
    size = 0.45 * noise(square, 1) * (pi * sparkle.age / lifetime_seconds).sin()
    x = F64(square.x) + 0.25 + 0.5 * noise(square, 2)
    y = F64(square.y) + 0.25 + 0.5 * noise(square, 3)
    oval(pen, "white", x, y, size, 0.2 * size)
    oval(pen, "white", x, y, 0.2 * size, size)
  }
}

test "a square twinkles once, when it's new" {
  (first, second) = (Square { x: 1, y: 1 }, Square { x: 2, y: 1 })
  var sparkles = Sparkles()
  sparkles.follow(Set.of([first]), 0.1)
  sparkles.follow(Set.of([first, second]), 1.0)
  expect sparkles.shining.map(sparkle => sparkle.square) == [second]
}
