// The buttons above the board. None of them steers the robot.
import icons { Icon }
import widgets/tooltips
import ./directory { Directory }
import ./game
import ./input/keys { commands }
import ./sound

pub view Modes() {
  <div class="modes segmented" role="group" aria-label="Way to play">
    for command in commands key command.keys {
      if command.id is :play(mode) {
        <button
          aria-label={command.label}
          aria-keyshortcuts={command.keys}
          aria-pressed={game.mode == mode}
          on.click={game.switch_to(mode)}
        >
          {command.label}
          <kbd>{command.keys.upper_ascii()}</kbd>
        </button>
      }
    }
  </div>
}

pub view TapMode() {
  <button
    class="tap-mode"
    aria-label="Tap mode"
    aria-keyshortcuts="t"
    aria-pressed={game.gesture == :tap}
    data-tip="Tap to shut its eyes, and again to open them"
    data-tip-keys="T"
    on.click={game.toggle_tap_mode()}
  >
    "Tap mode"
  </button>
}

pub view Toolbar() {
  <div class="row toolbar">
    if game.records.bests.get(game.number) is some(best) { <b>"Best {best}%"</b> }
    <Directory/>
    <Tool
      label="Pause"
      shortcut="P"
      aria-pressed={game.phase == :paused}
      disabled={game.phase is :ready | :over}
      on.click={game.toggle_pause()}
    >
      <Icon name={icons.pause}/>
    </Tool>
    <Tool label="Start over" shortcut="R" on.click={game.restart()}>
      <Icon name={icons.rotate_ccw}/>
    </Tool>
    <Tool label="Mute" shortcut="M" aria-pressed={sound.is_muted} on.click={sound.toggle()}>
      <Icon name={if sound.is_muted { icons.volume_x } else { icons.volume_2 }}/>
    </Tool>
    <tooltips.Tooltips/>
  </div>
}

view Tool(label: Str, shortcut: Str, children: view(), ...button) {
  <button class="icon ghost" aria-label={label} data-tip={label} data-tip-keys={shortcut} ...>
    children()
  </button>
}
