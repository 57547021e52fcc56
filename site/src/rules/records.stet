// The player's best percent in each apartment, by its number. This is what the browser saves.
import json { Json }
import ./run { Mode }
import ./stars

// Other files can change a best only by `note`.
pub type Records { pub readonly bests: Map<Int, Int> = Map() }
pub Records is Json

pub fn Records.new() -> Records { Records {} }

pub fn Records.note(edit self, number: Int, percent: Int) {
  claim @bests.get(number) == max(percent, (old @bests).get(number) else percent)
  claim every other: Int {
    if other != number { @bests.get(other) == (old @bests).get(other) }
  }

  @bests[number] = max(percent, @bests.get(number) else percent)
}

pub fn Records.stars_in(self, number: Int, mode: Mode) -> Int {
  stars.for_percent(mode, @bests.get(number) else 0)
}

test "a worse run leaves the best alone" {
  var records = Records {}
  for percent in [50, 62, 20] { records.note(3, percent) }
  expect records.bests.get(3) == 62 and records.stars_in(3, :quick) == 2
  expect records.stars_in(3, :deep) == 1 and records.stars_in(4, :quick) == 0
}
