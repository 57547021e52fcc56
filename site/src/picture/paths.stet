// The lines that show where the robot is going, and where it has been.
import browser
import ../rules/forecast { Forecast }
import ../rules/robot { Point }
import ../rules/run { Run }
import ./colors { ink, red }
import ./shapes { Pen, disc, in_squares, line }

const steps_between_dots = 10

pub fn draw_forecast(pen: Pen, run: Run, is_covered: Bool) {
  forecast = Forecast(run.floor, run.robot)
  (open_range, covered_range) =
    (forecast.range(run, is_covered, false), forecast.range(run, is_covered, true))
  to_edge = forecast.ahead.size
  draw_dots(pen, ink, forecast.ahead + forecast.if_open, run.steps, open_range)
  draw_dots(pen, red, forecast.if_covered, run.steps + to_edge, covered_range - to_edge)
}

// Counting from the run's first step keeps the dots still on the floor while the robot rolls over
// them, at any speed.
fn draw_dots(pen: Pen, color: Str, points: [Point], steps_before: Int, range: Int) {
  for step in (-steps_before).floor_mod(steps_between_dots)..range by steps_between_dots {
    (x, y) = in_squares(points[step])
    radius = min(0.16, 0.06 + F64(points.size - step) / 600.0)
    disc(pen, "white", x, y, radius + 0.05)
    disc(pen, color, x, y, radius)
  }
}

// Retraces the run from the dock. `progress` goes from 0 to 1.
pub fn draw_trail(pen: Pen, run: Run, progress: F64) {
  points = (run.trail + [run.robot.at]).map(in_squares)
  traced = points[..(progress * F64(points.size)).to_int_clamped(0, points.size)]
  line(pen, "rgb(50 43 77 / 0.3)", 0.22, traced)
  line(pen, "white", 0.11, traced)
  for (x, y) in traced { disc(pen, "white", x, y, 0.15) }
}
