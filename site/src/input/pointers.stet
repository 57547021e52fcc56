// How a mouse or a finger presses the red button. mouse.stet and fingers.stet say when a browser
// reports that in some other way than by a pointer going down or up.
import browser
import ../game
import ./fingers
import ./mouse

// In markup, these would capture the mouse for any of its buttons, and keep it from other controls.
pub fn listen(area: HTMLElement) {
  area.on_pointerdown(event => if event.button == mouse.left_button {
    hold(area, event.pointer_id)
  })

  area.on_pointerup(event => release(area, event.pointer_id))
  area.on_pointercancel(event => release(area, event.pointer_id))
  area.on_pointermove(event => match mouse.change_within_move(event.button, event.buttons) {
    :pressed => hold(area, event.pointer_id)
    :released => release(area, event.pointer_id)
    :unchanged => {}
  })

  area.on_touchstart(event => {
    for finger in fingers.without_pointers(event) { game.press(:touch(finger)) }
  })

  area.on_touchend(event => release_touches(event))
  area.on_touchcancel(event => release_touches(event))
}

fn hold(area: HTMLElement, id: Int) {
  game.press(:pointer(id))

  // This is to hear it if it's let go somewhere else. A browser refuses a pointer that isn't real.
  area.set_pointer_capture(id) catch _ {}
}

fn release(area: HTMLElement, id: Int) {
  _ = game.release(:pointer(id))
  if area.has_pointer_capture(id) { area.release_pointer_capture(id) }
}

fn release_touches(event: TouchEvent) {
  for touch in event.changed_touches { _ = game.release(:touch(touch.identifier)) }
}
