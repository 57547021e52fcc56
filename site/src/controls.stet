// The one button, which is also the space bar and the board itself.
import icons { Icon }
import ./fingers
import ./game

pub view BlindfoldButton() {
  <HoldArea>
    <button
      id="blindfold"
      class="blindfold plain"
      aria-pressed={game.is_covered}
      on.keydown={if event.key == "Enter" { hold_key(event) }}
    >
      <Icon name={if game.is_covered { icons.eye_closed } else { icons.eye }}/>
      if game.next_tap_opens {
        "Tap to open its eyes"
      } else {
        "{game.gesture.verb} to shut its eyes"
      }
    </button>
  </HoldArea>
}

// Having an on.pointermove makes this hear a pointer that's let go somewhere else.
pub view HoldArea(children: view()) {
  <div
    class="hold-area"
    on.pointerdown={if event.button == 0 { game.press(:pointer(event.id)) }}
    on.pointermove={}
    on.pointerup={_ = game.release(:pointer(event.id))}
    on.pointercancel={_ = game.release(:pointer(event.id))}
    on.touchstart={if fingers.lack_pointer_events { land(event.handle) }}
    on.touchend={lift(event.handle)}
    on.touchcancel={lift(event.handle)}
    on.contextmenu.prevent={}
  >
    children()
  </div>
}

fn land(touches: EventHandle) {
  for finger in fingers.changed_in(touches) { game.press(:touch(finger)) }
}

fn lift(touches: EventHandle) {
  for finger in fingers.changed_in(touches) { _ = game.release(:touch(finger)) }
}

// Once a run is over, a fresh press is left to whichever button has the focus.
pub fn hold_key(event: KeyEvent) {
  if event.repeat or game.phase != :over { event.prevent_default() }
  if not event.repeat { game.press(:key(event.key)) }
}

// Some browsers click the focused button when Space comes up, even if its press was prevented.
pub fn release_key(event: KeyEvent) {
  if game.release(:key(event.key)) { event.prevent_default() }
}
