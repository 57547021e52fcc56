// The robot's beeps and bumps, and what each is for.
import browser
import storage
import ./rules/robot { Move }
import ./rules/run { Docking, Ending }

live muted = storage.slot("muted", false)
pub live is_muted = @muted.value

pub fn toggle() {
  @muted.set(not @is_muted)
  wake()
}

var audio: AudioContext? = none

// A browser allows sound only when it's asked just after a key, a click or a finger that lifts.
pub action wake() {
  restart if running

  if @is_muted or not window.supports("AudioContext") { return }
  context = @audio else AudioContext()
  @audio = context

  // If the browser refuses, the game is silent until a later press.
  await context.resume() catch _ {}
}

pub fn for_moves(moves: [Move]) {
  if moves.has(:bumped) { bump() }
  if moves.has(:shied) { squeak() }
}

pub data Progress { stars: Int, docking: Docking? }

pub fn for_progress(before: Progress, after: Progress) {
  if after.docking != before.docking { recharge() }
  if after.stars > before.stars { chime() }
}

pub fn for_ending(ending: Ending) {
  if ending == :fell { tumble() } else { wind_down() }
}

fn bump() { play(150.0, 70.0, 0.09) }
fn squeak() { play(700.0, 1250.0, 0.11) }

fn chime() {
  for i, pitch in [659.0, 784.0, 1047.0] { play(pitch, pitch, 0.35, delay: 0.09 * F64(i)) }
}

// Two swoops upward, as the bin is sucked out.
fn recharge() {
  play(220.0, 660.0, 0.25)
  play(440.0, 1320.0, 0.4, delay: 0.15)
}

fn wind_down() { play(520.0, 90.0, 1.3) }

// There's a wail, and then a thud for each step.
fn tumble() {
  play(1100.0, 250.0, 0.9)
  for step in 1..=6 {
    play(230.0 - 20.0 * F64(step), 50.0, 0.14, delay: 0.17 * F64(step))
  }
}

// Plays a note that slides from one pitch to another as it fades.
fn play(from: F64, to: F64, seconds: F64, delay: F64 = 0.0) {
  if @is_muted { return }
  context = @audio else return

  // Until sound is allowed, the browser would save up the notes, and then play them all at once.
  if context.state != :running { return }
  start = context.current_time + delay
  tone = OscillatorNode(context, type: :triangle)
  tone.frequency.set_value_at_time(from, start)
  tone.frequency.exponential_ramp_to_value_at_time(to, start + seconds)
  volume = GainNode(context)
  volume.gain.set_value_at_time(0.16, start)
  volume.gain.exponential_ramp_to_value_at_time(0.002, start + seconds)
  tone.connect(volume)
  volume.connect(context.destination)
  tone.start(start)
  tone.stop(start + seconds)
}
