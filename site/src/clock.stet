// The run's clock.
import ./rules/pace { Pace }

// While it's running, `on.frame` hears how many ticks are due in each frame.
pub helper run_clock(is_running: Bool, on.frame: Int) {
  pub var pace = Pace()

  pub fn reset() { @pace = Pace() }

  task count_ticks {
    run while is_running

    var last_frame = await Window.next_frame()
    loop {
      now = await Window.next_frame()
      on.frame(@pace.advance(now - last_frame))
      last_frame = now
    }
  }
}
