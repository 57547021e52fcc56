// The one button, and which presses of it shut the robot's eyes.
import ./run { Run }

// Several things can hold the button down at once.
pub type Holder = key(Text) | pointer(Int)

// Each holder that's down, and whether its press shuts the eyes.
pub type Button { presses: Map<Holder, Bool> }

pub fn Button.new() -> Button {
  claim not result.shuts_eyes()

  Button { presses: Map() }
}

pub fn Button.shuts_eyes(self) -> Bool {
  claim result == any holder: Holder { @presses.get(holder) == true }

  @presses.any((_, shuts) => shuts)
}

// A press that ends a pause leaves the eyes open, except on a rug, where the robot would freeze.
pub fn Button.press(edit self, holder: Holder, run: Run, ends_pause: Bool) {
  spec ground = run.floor.at(run.robot.at.square())
  claim if ends_pause and ground == :bare { @presses.get(holder) == false }
  claim if not ends_pause or ground == :rug { @presses.get(holder) == true }
  claim @keeps_other_presses(old self, holder)

  @presses[holder] = not ends_pause or run.is_on_rug()
}

// Returns whether this was holding the button.
pub fn Button.release(edit self, holder: Holder) -> Bool {
  claim result == (old @presses).has(holder) and not @presses.has(holder)
  claim @keeps_other_presses(old self, holder)

  @presses.swap_remove(holder) is not none
}

// What a press does is settled when it's made, and stays so for as long as it's held.
spec fn Button.keeps_other_presses(self, earlier: Button, holder: Holder) -> Bool {
  every other: Holder {
    other == holder or @presses.get(other) == earlier.presses.get(other)
  }
}

// The press that ends a pause on bare floor never makes the robot fall, wherever it has got to
// since. Only another press can.
pub proof fn going_on_is_safe(button: Button, holder: Holder, paused: Run, later: Run) {
  require paused.floor.at(paused.robot.at.square()) == :bare
  require not button.shuts_eyes() and later.ending() is none

  claim tick_after_going_on(button, holder, paused, later).ending() != :fell
}

fn tick_after_going_on(take button: Button, holder: Holder, paused: Run, take later: Run) -> Run {
  button.press(holder, paused, true)
  _ = later.tick(button.shuts_eyes())
  later
}
