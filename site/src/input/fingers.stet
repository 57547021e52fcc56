// What a browser leaves out when several fingers are down, made good for the whole page.
import browser
import ./touches { Touches }

var touches = Touches()

// Once a finger has scrolled the page, Chromium sends no pointer events for any, until all lift.
var lack_pointer_events = false

// The fingers that land in this event, if no pointer event has told of them.
pub fn without_pointers(landing: TouchEvent) -> List<Int> {
  var fingers = List<Int>()
  if @lack_pointer_events {
    for touch in landing.changed_touches { fingers.push(touch.identifier) }
  }

  fingers
}

pub fn listen() {
  document.on_pointerdown(event => {
    if event.pointer_type != "mouse" { @lack_pointer_events = false }
  })

  document.on_pointercancel(_ => {
    @lack_pointer_events = true
    @touches.cancel()
  })

  document.on_touchstart(event => land(event))
  document.on_touchend(event => lift(event))
}

fn land(event: TouchEvent) {
  for touch in event.changed_touches {
    @touches.land(touch.identifier, touch.client_x, touch.client_y, event.touches.size)
  }
}

fn lift(event: TouchEvent) {
  for touch in event.changed_touches {
    if not @touches.lift(touch.identifier, touch.client_x, touch.client_y) { continue }

    // In case some browser would make a click after all.
    if event.cancelable { event.prevent_default() }
    click(touch)
  }
}

action click(touch: Touch) {
  overlap if running

  if touch.target.as<Element>()?.closest(":disabled") is not none { return }
  event = MouseEvent(
    "click",
    bubbles: true,
    cancelable: true,
    client_x: touch.client_x,
    client_y: touch.client_y,
  )
  _ = await touch.target.dispatch_event(event)
}
