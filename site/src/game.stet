// The state of the game, and everything that the player can do to it.
import router
import storage
import ./generator/apartment { Apartment, Number, all_numbers }
import ./rules/button { Button, Gesture, Holder }
import ./rules/pace { Pace }
import ./rules/records { Records }
import ./rules/run { Mode, Phase }
import ./rules/stars
import ./sound

// Each way to play has a slot of its own, so a tab from before there were two can't drop any bests.
live saved_quick = storage.slot("records", Records())
live saved_deep = storage.slot("deep_records", Records())
pub live records = if @mode == :deep { @saved_deep.value } else { @saved_quick.value }

live tap_mode = storage.slot("tap_mode", false, on.outside_change: follow_tap_mode())
pub live gesture = if @tap_mode.value { Gesture.tap } else { Gesture.hold }

pub var mode = linked_mode()
pub var number = first_number()
pub var apartment = Apartment(@number)
pub var run = @apartment.start_run(@mode)
pub var phase = Phase.ready
pub var pace = Pace()
var button = Button(@gesture)

// Every page test checks these after each event.
tested claim (@phase == :over) == (@run.ending() is not none)
tested claim @run.trail[0].square() == @apartment.dock
tested claim @run.mode == @mode
tested claim @button.gesture == @gesture

// Eyes that a tap has shut are shown shut in a pause too, since no hand is there as a reminder.
pub live is_covered = match @phase {
  :rolling => @button.shuts_eyes()
  :paused => @button.is_latched
  :ready | :over => false
}

pub live next_tap_opens = @button.is_latched and not @button.would_tap_shut(@run, @phase)
pub live is_dashing = @run.dashes(@is_covered)
pub live is_frozen = @phase == :rolling and not @is_covered and @run.is_on_rug()
pub live stars_earned = stars.so_far(@run)

// A link names its apartment. Otherwise the player goes on from the first that has no star.
fn first_number() -> Number {
  linked_number()
    else all_numbers().first_where(number => @records.stars_in(number, @mode) == 0)
    else 1
}

fn linked_number() -> Number? { Number.of(try router.query("apartment")?.to_int()) }

fn linked_mode() -> Mode {
  if router.query("mode") == "deep" { :deep } else { :quick }
}

// A paused run goes on waiting if its own apartment is picked.
pub fn pick(number: Number) {
  if @phase != :paused or number != @number { visit(number) }
}

fn visit(number: Number) {
  @number = number
  @apartment = Apartment(number)
  restart()
  router.replace(
    if @mode == :deep { "?apartment={number}&mode=deep" } else { "?apartment={number}" }
  )
}

pub fn switch_to(mode: Mode) {
  if mode == @mode { return }
  @mode = mode
  visit(@number)
}

// After the last apartment comes the first again.
pub fn visit_next() { visit(Number.of(@number + 1) else 1) }

// A press also starts the run, or takes it up again after a pause.
pub fn press(holder: Holder) {
  if @phase == :over { return }
  sound.wake()
  @button.press(holder, @run, @phase)
  @phase = :rolling
  break_dash_if_open()
}

// Returns whether this was holding the button.
pub fn release(holder: Holder) -> Bool {
  was_holding = @button.release(holder)
  if was_holding { sound.wake() }
  break_dash_if_open()
  was_holding
}

// The next press may come before any tick has seen that the eyes were open.
fn break_dash_if_open() {
  if not @button.shuts_eyes() { @run.break_dash() }
}

pub fn toggle_tap_mode() {
  @tap_mode.set(not @tap_mode.value)
  follow_tap_mode()
}

fn follow_tap_mode() {
  if @button.gesture == @gesture { return }
  @button.switch_to(@gesture)
  break_dash_if_open()
}

// A key that's let go somewhere else may never be reported, which would leave the robot blind.
pub fn step_away() {
  @button.release_all()
  if @phase == :rolling { pause() }
}

pub fn toggle_pause() {
  match @phase {
    :rolling => pause()
    :paused => @phase = :rolling
    :ready | :over => {}
  }
}

fn pause() {
  @phase = :paused
  @run.break_dash()
}

pub fn restart() {
  @run = @apartment.start_run(@mode)
  @phase = :ready
  @pace = Pace()
  @button = Button(@gesture)

  // On a small screen, the player may have scrolled down.
  Window.scroll("html", 0, 0)
}

task pause_when_away {
  loop {
    await Window.wait_for(["blur", "visibilitychange"])
    step_away()
  }
}

task roll {
  run while @phase == :rolling

  var last_frame = await Window.next_frame()
  while @run.ending() is none {
    now = await Window.next_frame()
    play(@pace.advance(now - last_frame))
    last_frame = now
  }

  finish()
}

fn play(ticks: Int) {
  (stars_before, docking_before) = (@stars_earned, @run.last_docking)
  for _ in 0..ticks {
    moves = @run.tick(@is_covered) else break
    if moves.has(:bumped) { sound.bump() }
    if moves.has(:shied) { sound.squeak() }
  }

  if @run.last_docking != docking_before { sound.recharge() }
  if @stars_earned > stars_before { sound.chime() }
}

fn finish() {
  @phase = :over

  // The gauges are at the top of the board.
  Window.scroll_into_view("gauges")
  if @run.ending() == :fell { sound.tumble() } else { sound.wind_down() }
  percent = stars.score(@run) else return
  played = @number
  match @run.mode {
    :quick => @saved_quick.change(it => it.note(played, percent))
    :deep => @saved_deep.change(it => it.note(played, percent))
  }
}
