// The one button, and which presses of it shut the robot's eyes.
import ./run { Phase, Run }

// Several things can hold the button down at once.
pub type Holder = key(Text) | pointer(Int) | touch(Int)

// The eyes are shut for as long as the button is held, or in Tap mode from one press to the next.
pub table Gesture | verb: Str {
  hold            | "Hold"
  tap             | "Tap"
}

pub type Button {
  pub readonly gesture: Gesture,
  // Each holder that's down, and whether it's holding the eyes shut.
  presses: Map<Holder, Bool> = Map(),
  // Whether a tap has left the eyes shut.
  pub readonly is_latched: Bool = false,
}
  // Neither gesture leaves anything behind that could shut the eyes in the other.
  claim if @gesture == :hold { not @is_latched }
  claim if @gesture == :tap {
    every holder: Holder { @presses.get(holder) != true }
  }

pub fn Button.new(gesture: Gesture) -> Button {
  claim result.gesture == gesture and not result.shuts_eyes()

  Button { gesture }
}

pub fn Button.shuts_eyes(self) -> Bool {
  claim if @gesture == :hold {
    result == any holder: Holder { @presses.get(holder) == true }
  }

  claim if @gesture == :tap { result == @is_latched }

  @is_latched or @presses.any((_, shuts) => shuts)
}

// A press that ends a pause leaves the eyes open, except on a rug, where the robot would freeze.
pub fn Button.press(edit self, holder: Holder, run: Run, phase: Phase) {
  spec ground = run.floor.at(run.robot.at.square())
  claim if @gesture == :hold {
    if phase == :paused and ground == :bare { @presses.get(holder) == false }
  }

  claim if @gesture == :hold {
    if phase != :paused or ground == :rug { @presses.get(holder) == true }
  }

  // A tap does the same whatever else is down.
  claim if @gesture == :tap {
    match phase {
      :ready | :over => not @shuts_eyes()
      :rolling => @shuts_eyes() != (old self).shuts_eyes()
      :paused => @shuts_eyes() == (ground == :rug)
    }
  }

  claim @presses.has(holder) and @keeps_other_presses(old self, holder)

  if @gesture == :tap { @is_latched = @would_tap_shut(run, phase) }
  @presses[holder] = @gesture == :hold and (phase != :paused or run.is_on_rug())
}

pub fn Button.would_tap_shut(self, run: Run, phase: Phase) -> Bool {
  match phase {
    :ready | :over => false
    :rolling => not @is_latched
    :paused => run.is_on_rug()
  }
}

// Returns whether this was holding the button.
pub fn Button.release(edit self, holder: Holder) -> Bool {
  claim result == (old @presses).has(holder) and not @presses.has(holder)
  claim @keeps_other_presses(old self, holder)
  claim if @gesture == :tap { @shuts_eyes() == (old self).shuts_eyes() }

  @presses.swap_remove(holder) is not none
}

pub fn Button.release_all(edit self) {
  claim @presses.is_empty() and @gesture == old @gesture
  claim @shuts_eyes() == (@gesture == :tap and (old self).shuts_eyes())

  @presses.clear()
}

// This opens the eyes. Whatever is down is still known to be, so that its release clicks nothing.
pub fn Button.switch_to(edit self, gesture: Gesture) {
  claim @gesture == gesture and not @shuts_eyes()
  claim every holder: Holder { @presses.has(holder) == (old @presses).has(holder) }

  @presses = Map.of(@presses.keys(), holder => (holder, false))
  @is_latched = false
  @gesture = gesture
}

// What a press does is settled when it's made, and no other press or release changes it.
spec fn Button.keeps_other_presses(self, earlier: Button, holder: Holder) -> Bool {
  @gesture == earlier.gesture and every other: Holder {
    other == holder or @presses.get(other) == earlier.presses.get(other)
  }
}

// The press that ends a pause on bare floor never makes the robot fall, wherever it has got to
// since. Only another press can. In Tap mode, that's so even if the eyes were shut.
pub proof fn going_on_is_safe(button: Button, holder: Holder, paused: Run, later: Run) {
  require paused.floor.at(paused.robot.at.square()) == :bare
  require (button.gesture == :tap or not button.shuts_eyes()) and later.ending() is none

  claim tick_after_going_on(button, holder, paused, later).ending() != :fell
}

fn tick_after_going_on(take button: Button, holder: Holder, paused: Run, take later: Run) -> Run {
  button.press(holder, paused, :paused)
  _ = later.tick(button.shuts_eyes())
  later
}
