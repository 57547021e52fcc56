// The lines that show where the robot is going.
import browser
import ../rules/forecast { Forecast }
import ../rules/robot { Point }
import ../rules/run { Run }
import ./shapes { Pen, disc, in_squares }
import ./vacuum { cloth, ink }

const ticks_between_dots = 10

pub fn draw_forecast(pen: Pen, run: Run) {
  forecast = Forecast(run.floor, run.robot)
  battery_at_edge = run.battery - forecast.ahead.size
  draw_dots(pen, ink, forecast.ahead + forecast.if_open, run.battery)
  draw_dots(pen, cloth, forecast.if_covered, battery_at_edge)
}

// Spacing the dots by the battery keeps them still on the floor while the robot rolls over them.
fn draw_dots(pen: Pen, color: Str, points: [Point], battery: Int) {
  for tick in battery.floor_mod(ticks_between_dots)..min(
    points.size, battery,
  ) by ticks_between_dots {
    (x, y) = in_squares(points[tick])
    radius = min(0.16, 0.06 + F64(points.size - tick) / 600.0)
    disc(pen, "white", x, y, radius + 0.05)
    disc(pen, color, x, y, radius)
  }
}
