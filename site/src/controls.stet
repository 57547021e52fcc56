// The one button, which is also the space bar and the board itself.
import browser
import icons { Icon }
import ./fingers
import ./game

pub view BlindfoldButton() {
  <HoldArea>
    <button
      id="blindfold"
      class="blindfold plain"
      aria-pressed={game.is_covered}
      on.keydown={if event.key == "Enter" { hold_key(event) }}
    >
      <Icon name={if game.is_covered { icons.eye_closed } else { icons.eye }}/>
      if game.next_tap_opens {
        "Tap to open its eyes"
      } else {
        "{game.gesture.verb} to shut its eyes"
      }
    </button>
  </HoldArea>
}

pub view HoldArea(children: view()) {
  <div class="hold-area" on.mount={listen(element)} on.contextmenu.prevent={}>children()</div>
}

// In markup, these would capture the mouse for any of its buttons, and keep it from other controls.
fn listen(area: HTMLElement) {
  area.on_pointerdown(event => if event.button == 0 { hold_pointer(area, event.pointer_id) })
  area.on_pointerup(event => release_pointer(area, event.pointer_id))
  area.on_pointercancel(event => release_pointer(area, event.pointer_id))

  // While another mouse button is down, the left one's press or release comes as a move.
  area.on_pointermove(event => {
    (is_left_down, is_other_down) = (event.buttons & 1 != 0, event.buttons > 1)
    if event.button != 0 or not is_other_down { return }
    if is_left_down {
      hold_pointer(area, event.pointer_id)
    } else {
      release_pointer(area, event.pointer_id)
    }
  })

  area.on_touchstart(event => if fingers.lack_pointer_events { hold_touches(event) })
  area.on_touchend(event => release_touches(event))
  area.on_touchcancel(event => release_touches(event))
}

fn hold_pointer(area: HTMLElement, id: Int) {
  game.press(:pointer(id))

  // This is to hear it if it's let go somewhere else. A browser refuses a pointer that isn't real.
  area.set_pointer_capture(id) catch _ {}
}

fn release_pointer(area: HTMLElement, id: Int) {
  _ = game.release(:pointer(id))
  if area.has_pointer_capture(id) { area.release_pointer_capture(id) }
}

fn hold_touches(event: TouchEvent) {
  for touch in event.changed_touches { game.press(:touch(touch.identifier)) }
}

fn release_touches(event: TouchEvent) {
  for touch in event.changed_touches { _ = game.release(:touch(touch.identifier)) }
}

// Once a run is over, a fresh press is left to whichever button has the focus.
pub fn hold_key(event: KeyEvent) {
  if event.repeat or game.phase != :over { event.prevent_default() }
  if not event.repeat { game.press(:key(event.key)) }
}

// Some browsers click the focused button when Space comes up, even if its press was prevented.
pub fn release_key(event: KeyEvent) {
  if game.release(:key(event.key)) { event.prevent_default() }
}
