// The red button, and the areas that press it: the button itself, and the board.
import browser
import icons { Icon }
import ./game
import ./input/keys
import ./input/pointers

pub view BlindfoldButton() {
  <HoldArea>
    <button
      id="blindfold"
      class="blindfold plain"
      aria-pressed={game.is_covered}
      on.keydown={keys.down_on_red_button(event)}
    >
      <Icon name={if game.is_covered { icons.eye_closed } else { icons.eye }}/>
      if game.next_tap_opens {
        "Tap to open its eyes"
      } else {
        "{game.gesture.verb} to shut its eyes"
      }
    </button>
  </HoldArea>
}

pub view HoldArea(children: view()) {
  <div class="hold-area" on.mount={pointers.listen(element)} on.contextmenu.prevent={}>
    children()
  </div>
}
