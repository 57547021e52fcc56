// The state of the game, and everything that the player can do to it.
import ./bests
import ./clock { run_clock }
import ./generator/apartment { Apartment, Number, all_numbers }
import ./link
import ./rules/button { Button, Holder }
import ./rules/run { Ending, Mode, Phase }
import ./rules/stars
import ./scrolling
import ./sound
import ./tap_mode

live tap_setting = tap_mode.setting(on.change: follow_tap_mode())
pub live gesture = @tap_setting.gesture

pub var mode = link.mode()
pub live records = bests.of(@mode)
pub var number = first_number()
pub var apartment = Apartment(@number)
pub var run = @apartment.start_run(@mode)
pub var phase = Phase.ready
var button = Button(@gesture)

live clock = run_clock(@phase == :rolling, on.frame: play(value))
pub live part_of_tick = @clock.pace.leftover

// Every page test checks these after each event.
tested claim (@phase == :over) == (@run.ending() is not none)
tested claim @run.trail[0].square() == @apartment.dock
tested claim @run.mode == @mode
tested claim @button.gesture == @gesture
tested claim @button.shuts_eyes() or @run.shut_ticks == 0

// Eyes that a tap has shut are shown shut in a pause too, since no hand is there as a reminder.
pub live is_covered = match @phase {
  :rolling => @button.shuts_eyes()
  :paused => @button.is_latched
  :ready | :over => false
}

pub live next_tap_opens = @button.is_latched and not @button.would_tap_shut(@run, @phase)
pub live is_dashing = @run.dashes(@is_covered)
pub live is_frozen = @phase == :rolling and not @is_covered and @run.is_on_rug()
pub live stars_earned = stars.so_far(@run)

// A link names its apartment. Otherwise the player goes on from the first that has no star.
fn first_number() -> Number {
  link.number()
    else all_numbers().first_where(number => @records.stars_in(number, @mode) == 0)
    else 1
}

// A paused run goes on waiting if its own apartment is picked.
pub fn pick(number: Number) {
  if @phase != :paused or number != @number { visit(number) }
}

fn visit(number: Number) {
  @number = number
  @apartment = Apartment(number)
  restart()
  link.show(number, @mode)
}

pub fn switch_to(mode: Mode) {
  if mode == @mode { return }
  @mode = mode
  visit(@number)
}

// After the last apartment comes the first again.
pub fn visit_next() { visit(Number.of(@number + 1) else 1) }

// A press also starts the run, or takes it up again after a pause.
pub fn press(holder: Holder) {
  if @phase == :over { return }
  sound.wake()
  change_button(it => it.press(holder, @run, @phase))
  @phase = :rolling
}

// Returns whether this was holding the button.
pub fn release(holder: Holder) -> Bool {
  was_holding = change_button(it => it.release(holder))
  if was_holding { sound.wake() }
  was_holding
}

// Every change to a run's button comes through here. One that opens the eyes ends a dash at once,
// since the next press may come before any tick has seen that they were open.
fn change_button<R>(change: fn(edit Button) -> R) -> R {
  var changed = @button
  answer = change(edit changed)
  @button = changed
  if not @button.shuts_eyes() { @run.break_dash() }
  answer
}

pub fn toggle_tap_mode() { @tap_setting.toggle() }

fn follow_tap_mode() {
  if @button.gesture != @gesture { change_button(it => it.switch_to(@gesture)) }
}

// A key that's let go somewhere else may never be reported, which would leave the robot blind.
pub fn step_away() {
  change_button(it => it.release_all())
  if @phase == :rolling { pause() }
}

pub fn toggle_pause() {
  match @phase {
    :rolling => pause()
    :paused => @phase = :rolling
    :ready | :over => {}
  }
}

fn pause() {
  @phase = :paused
  @run.break_dash()
}

pub fn restart() {
  @run = @apartment.start_run(@mode)
  @phase = :ready
  @button = Button(@gesture)
  @clock.reset()
  scrolling.show_new_run()
}

task pause_when_away {
  loop {
    await Window.wait_for(["blur", "visibilitychange"])
    step_away()
  }
}

fn play(ticks: Int) {
  before = progress()
  for _ in 0..ticks {
    moves = @run.tick(@is_covered) else break
    sound.for_moves(moves)
  }

  sound.for_progress(before, progress())
  if @run.ending() is some(ending) { finish(ending) }
}

fn progress() -> sound.Progress {
  sound.Progress { stars: @stars_earned, docking: @run.last_docking }
}

fn finish(ending: Ending) {
  @phase = :over
  scrolling.show_ending()
  sound.for_ending(ending)
  if stars.score(@run) is some(percent) { bests.note(@run.mode, @number, percent) }
}
