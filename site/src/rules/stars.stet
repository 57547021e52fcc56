// How a finished run is rated.
import ./run { Mode, Run }

// The percent of the floor that earns each star. generator/balance.tests tries them in play.
pub fn goals(mode: Mode) -> List<Int> {
  match mode {
    :quick => [45, 60, 75]
    :deep => [60, 75, 90]
  }
}

pub fn for_percent(mode: Mode, percent: Int) -> Int {
  claim if mode == :quick {
    result == Int(percent >= 45) + Int(percent >= 60) + Int(percent >= 75)
  }

  claim if mode == :deep {
    result == Int(percent >= 60) + Int(percent >= 75) + Int(percent >= 90)
  }

  goals(mode).count(goal => percent >= goal)
}

// A fall loses all but those for what's kept, and in a quick sweep nothing is.
pub fn so_far(run: Run) -> Int {
  claim if run.ending() == :fell and (run.mode == :quick or run.last_docking is none) {
    result == 0
  }

  claim if run.ending() is none {
    result == for_percent(run.mode, run.cleaning.share().percent())
  }

  // The stars that a run ends with are those that its score earns on record.
  claim if score(run) is some(percent) { result == for_percent(run.mode, percent) }

  percent = if run.ending() == :fell { score(run) else 0 } else { run.cleaning.share().percent() }
  for_percent(run.mode, percent)
}

// The percent that a run goes on record with. One that's unfinished has none, and nor does one that
// fell before any docking.
pub fn score(run: Run) -> Int? {
  spec has_docked = run.mode == :deep and run.last_docking is not none
  claim (result is none) == (run.ending() is none or (run.ending() == :fell and not has_docked))
  claim if result is some(percent) {
    percent == (if run.ending() == :fell { run.kept() } else { run.cleaning.share() }).percent()
  }

  // No fall scores more than was swept, and only a spotless floor scores 100.
  claim if result is some(percent) { percent <= run.cleaning.share().percent() }
  claim (result == 100) == (run.ending() == :spotless)

  match try run.ending() {
    :drained | :spotless => run.cleaning.share().percent()
    :fell if run.last_docking is none => none
    :fell => run.kept().percent()
  }
}

expect [0, 44, 45, 59, 60, 74, 75, 100].map(n => for_percent(:quick, n)) == [0, 0, 1, 1, 2, 2, 3, 3]
expect [0, 59, 60, 74, 75, 89, 90, 100].map(n => for_percent(:deep, n)) == [0, 0, 1, 1, 2, 2, 3, 3]
