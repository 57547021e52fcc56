// Puts one frame of the picture together.
import browser
import math { tau }
import ../rules/floor { Square, columns, rows }
import ../rules/robot { Heading }
import ../rules/run { Run, ticks_per_second }
import ./colors { dock_green }
import ./dust
import ./paths
import ./scenery { Scenery }
import ./shapes { Pen, box, in_squares, placed }
import ./sparkles { Sparkles }
import ./vacuum { Face }

// What the picture carries from one frame to the next, so that it moves smoothly.
pub type Scene { angle: F64, seconds_since_end: F64 = 0.0, sparkles: Sparkles = Sparkles() }

pub fn Scene.new(run: Run) -> Scene { Scene { angle: angle_of(run.robot.heading) } }

fn angle_of(heading: Heading) -> F64 {
  (across, down) = heading.stride()
  F64(down).atan2(F64(across))
}

pub fn Scene.follow(edit self, run: Run, seconds: F64) {
  @sparkles.follow(run.cleaning.cleaned, seconds)
  @seconds_since_end = if run.ending() is none { 0.0 } else { @seconds_since_end + seconds }

  // The robot turns at once, but its picture takes a moment to swing round the shorter way.
  turn = angle_of(run.robot.heading) - @angle
  @angle += (turn - tau * (turn / tau).round()) * min(1.0, 18.0 * seconds)
}

pub fn Scene.draw_apartment(self, pen: Pen, scenery: Scenery, run: Run, is_covered: Bool) {
  pen.draw_image(scenery.floors, 0, 0, columns, rows)
  dust.draw_film(pen, run.cleaning)
  pen.draw_image(scenery.fixtures, 0, 0, columns, rows)
  dust.draw_crumbs(pen, run.cleaning)
  if run.mode == :deep { outline_dock(pen, run.dock) }
  @sparkles.draw(pen)
  if run.ending() is none {
    paths.draw_forecast(pen, run, is_covered)
  } else {
    paths.draw_trail(pen, run, min(1.0, @seconds_since_end / 2.0))
  }
}

// This shows all nine squares that the robot can dock on.
fn outline_dock(pen: Pen, dock: Square) {
  box(pen, "rgb(47 196 141 / 0.4)", F64(dock.x - 1), F64(dock.y - 1), 3.0, 3.0)
  pen.stroke_style = dock_green
  pen.line_width = 0.24
  pen.stroke()
}

pub fn Scene.draw_robot(self, pen: Pen, run: Run, is_covered: Bool, ticks_due: F64) {
  at = between_ticks(run, is_covered, ticks_due)
  seconds = F64(run.battery) / F64(ticks_per_second)
  if run.dashes(is_covered) {
    placed(pen, at, @angle, () => vacuum.draw_streaks(pen, seconds))
  }

  placed(pen, at, @angle, () => vacuum.draw(pen, face_for(run, is_covered), seconds))
  if is_covered and dash_charge(run) is some(charge) {
    placed(pen, at, 0.0, () => vacuum.draw_dash_ring(pen, charge))
  }
}

// How much of the wait for a dash is over. Early in a run, that wait is longer than 1.5 seconds.
fn dash_charge(run: Run) -> F64? {
  ticks_to_go = try run.ticks_until_dash()
  F64(run.shut_ticks) / F64(run.shut_ticks + ticks_to_go)
}

const tumble_seconds = 1.2

pub fn Scene.has_settled(self) -> Bool { @seconds_since_end >= tumble_seconds }

// The robot spins and shrinks, and ends up looking back from the foot of the stairs.
pub fn Scene.draw_tumble(self, pen: Pen, run: Run, foot: (F64, F64)) {
  depth = min(1.0, @seconds_since_end / tumble_seconds).sqrt()
  (top_x, top_y) = in_squares(run.robot.at)
  (foot_x, foot_y) = foot
  at = (top_x + (foot_x - top_x) * depth, top_y + (foot_y - top_y) * depth)
  placed(pen, at, @angle + 2.5 * tau * depth, () => {
    size = 1.0 - 0.55 * depth
    pen.scale(size, size)
    vacuum.draw(pen, :terrified, 0.0)
  })
}

// Frames don't line up with ticks, so the robot is drawn part of the way to its next place.
fn between_ticks(run: Run, is_covered: Bool, part: F64) -> (F64, F64) {
  (x, y) = in_squares(run.robot.at)
  if run.ending() is not none { return (x, y) }
  var next = run.robot.after_step(run.floor, is_covered)
  if run.dashes(is_covered) { next = next.after_step(run.floor, is_covered) }
  (next_x, next_y) = in_squares(next.at)
  (x + (next_x - x) * part, y + (next_y - y) * part)
}

fn face_for(run: Run, is_covered: Bool) -> Face {
  if run.ending() is not none { return :asleep }
  if is_covered { return :blindfolded }
  if run.is_on_rug() { :terrified } else { :watchful }
}
