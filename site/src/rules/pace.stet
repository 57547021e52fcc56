// Turns the time between a screen's frames into ticks, so that any screen plays at the same speed.
import ./run { ticks_per_second }

// After a longer gap than this between frames, the robot doesn't leap ahead unseen.
const longest_frame_ms = 100.0

// `leftover` is the part of a tick that has passed, and is still to be played.
pub type Pace { pub readonly leftover: F64 }
  claim 0.0 <= @leftover < 1.0

pub fn Pace.new() -> Pace { Pace { leftover: 0.0 } }

// Returns how many ticks to play in a frame that comes this long after the last.
pub fn Pace.advance(edit self, gap_ms: F64) -> Int {
  // Every 10 ms is a tick, which is played now or carried over, so no time is lost or gained.
  claim if 0.0 <= gap_ms <= 100.0 {
    (F64(result) + @leftover - old @leftover - gap_ms / 10.0).abs() <= 1e-12
  }

  claim if gap_ms > 100.0 {
    (F64(result) + @leftover - old @leftover - 10.0).abs() <= 1e-12
  }

  // Whatever the clock says, the robot goes on by no more than a tenth of a second.
  claim result >= 0 and F64(result) + @leftover - old @leftover <= 10.0 + 1e-12

  counted_ms = if gap_ms > 0.0 { min(gap_ms, longest_frame_ms) } else { 0.0 }
  due = @leftover + counted_ms * F64(ticks_per_second) / 1000.0
  prove 0.0 <= counted_ms <= 100.0
  prove 0.0 <= due <= 12.0
  prove (due - @leftover - counted_ms / 10.0).abs() <= 1e-13
  var ticks = 0, leftover = due
  while leftover >= 1.0 {
    invariant 0 <= ticks <= 13 and 0.0 <= leftover <= 12.0
    invariant (F64(ticks) + leftover - due).abs() <= F64(ticks) * 5e-14

    leftover -= 1.0
    ticks += 1
  }

  @leftover = leftover
  ticks
}
