// The buttons above the board, and their keys. None of them steers the robot.
import icons { Icon }
import widgets/shortcuts { Command }
import widgets/tooltips
import ./directory { Directory }
import ./game
import ./rules/run { Mode }
import ./sound

type Choice = pause | restart | mute | tap_mode | play(Mode)

const commands: List<Command<Choice>> = [
  Command { id: Choice.pause, label: "Pause", keys: "p" },
  Command { id: Choice.restart, label: "Start over", keys: "r" },
  Command { id: Choice.mute, label: "Mute", keys: "m" },
  Command { id: Choice.tap_mode, label: "Tap mode", keys: "t" },
  Command { id: Choice.play(:quick), label: Mode.quick.label, keys: "q" },
  Command { id: Choice.play(:deep), label: Mode.deep.label, keys: "d" },
]

var listener = shortcuts.Listener()

pub fn press_key(event: KeyEvent) {
  // Enter may still be down from play or the list, and would click whatever now has the focus.
  if event.repeat and event.key == "Enter" { event.prevent_default() }
  if event.repeat { return }
  match @listener.press(event, commands) else return {
    :pause => game.toggle_pause()
    :restart => game.restart()
    :mute => sound.toggle()
    :tap_mode => game.toggle_tap_mode()
    :play(mode) => game.switch_to(mode)
  }
}

pub view Modes() {
  <div class="modes segmented" role="group" aria-label="Way to play">
    for command in commands key command.keys {
      if command.id is :play(mode) {
        <button
          aria-label={command.label}
          aria-keyshortcuts={command.keys}
          aria-pressed={game.mode == mode}
          on.click={game.switch_to(mode)}
        >
          {command.label}
          <kbd>{command.keys.upper_ascii()}</kbd>
        </button>
      }
    }
  </div>
}

pub view TapMode() {
  <button
    class="tap-mode"
    aria-label="Tap mode"
    aria-keyshortcuts="t"
    aria-pressed={game.gesture == :tap}
    data-tip="Tap to shut its eyes, and again to open them"
    data-tip-keys="T"
    on.click={game.toggle_tap_mode()}
  >
    "Tap mode"
  </button>
}

pub view Toolbar() {
  <div class="row toolbar">
    if game.records.bests.get(game.number) is some(best) { <b>"Best {best}%"</b> }
    <Directory/>
    <Tool
      label="Pause"
      shortcut="P"
      aria-pressed={game.phase == :paused}
      disabled={game.phase is :ready | :over}
      on.click={game.toggle_pause()}
    >
      <Icon name={icons.pause}/>
    </Tool>
    <Tool label="Start over" shortcut="R" on.click={game.restart()}>
      <Icon name={icons.rotate_ccw}/>
    </Tool>
    <Tool label="Mute" shortcut="M" aria-pressed={sound.is_muted} on.click={sound.toggle()}>
      <Icon name={if sound.is_muted { icons.volume_x } else { icons.volume_2 }}/>
    </Tool>
    <tooltips.Tooltips/>
  </div>
}

view Tool(label: Str, shortcut: Str, children: view(), ...button) {
  <button class="icon ghost" aria-label={label} data-tip={label} data-tip-keys={shortcut} ...>
    children()
  </button>
}
