// What each key does. Space is the red button, and so is Enter while that has the focus.
import widgets/shortcuts { Command }
import ../game
import ../rules/run { Mode }
import ../sound

pub type Choice = pause | restart | mute | tap_mode | play(Mode)

pub const commands: List<Command<Choice>> = [
  Command { id: Choice.pause, label: "Pause", keys: "p" },
  Command { id: Choice.restart, label: "Start over", keys: "r" },
  Command { id: Choice.mute, label: "Mute", keys: "m" },
  Command { id: Choice.tap_mode, label: "Tap mode", keys: "t" },
  Command { id: Choice.play(:quick), label: Mode.quick.label, keys: "q" },
  Command { id: Choice.play(:deep), label: Mode.deep.label, keys: "d" },
]

var listener = shortcuts.Listener()

pub fn down(event: KeyEvent) {
  if drop_if_repeat(event) { return }
  if event.key == " " { hold(event) } else { run_shortcut(event) }
}

pub fn down_on_red_button(event: KeyEvent) {
  if drop_if_repeat(event) { return }
  if event.key == "Enter" { hold(event) }
}

// A key never leaves a dialog, so there it's left to the button that has the focus.
pub fn down_in_dialog(event: KeyEvent) { _ = drop_if_repeat(event) }

// Some browsers click the focused button when Space comes up, even if its press was prevented.
pub fn up(event: KeyEvent) {
  if game.release(:key(event.key)) { event.prevent_default() }
}

// A key's repeats aren't presses. The focus may have moved since it went down, so the browser
// mustn't click or scroll for them either. Returns whether this was one.
fn drop_if_repeat(event: KeyEvent) -> Bool {
  if event.repeat and event.key is " " | "Enter" { event.prevent_default() }
  event.repeat
}

// Once a run is over, a press is left to whichever button has the focus.
fn hold(event: KeyEvent) {
  if game.phase != :over { event.prevent_default() }
  game.press(:key(event.key))
}

fn run_shortcut(event: KeyEvent) {
  match @listener.press(event, commands) else return {
    :pause => game.toggle_pause()
    :restart => game.restart()
    :mute => sound.toggle()
    :tap_mode => game.toggle_tap_mode()
    :play(mode) => game.switch_to(mode)
  }
}
