// How a finished run is rated.
import ./run { Run }

// The percent of the floor that earns each star. generator/balance.tests tries them in play.
pub const goals: List<Int> = [45, 60, 75]

pub fn for_percent(percent: Int) -> Int {
  claim result == Int(percent >= 45) + Int(percent >= 60) + Int(percent >= 75)

  goals.count(goal => percent >= goal)
}

// A fall loses them all.
pub fn so_far(run: Run) -> Int {
  claim if run.ending() == :fell { result == 0 }
  claim if run.ending() is none { result == for_percent(run.cleaning.share().percent()) }

  // The stars that a run ends with are those that its score earns on record.
  claim if score(run) is some(percent) { result == for_percent(percent) }

  if run.ending() == :fell { 0 } else { for_percent(run.cleaning.share().percent()) }
}

// The percent that a run goes on record with. One that's unfinished, or that fell, has none.
pub fn score(run: Run) -> Int? {
  claim (result is none) == (run.ending() is none or run.ending() == :fell)
  claim if result is some(percent) { percent == run.cleaning.share().percent() }
  claim (result == 100) == (run.ending() == :spotless)

  if run.ending() is some(:drained | :spotless) { run.cleaning.share().percent() } else { none }
}

expect [0, 44, 45, 59, 60, 74, 75, 100].map(for_percent) == [0, 0, 1, 1, 2, 2, 3, 3]
