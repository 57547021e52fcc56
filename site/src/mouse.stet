// If another mouse button goes down or up in the middle of a left click, Chromium loses the click,
// or gives it to the wrong element. So the page makes that click itself.
import browser

var pressed: HTMLElement? = none
var was_interrupted = false

pub fn listen() {
  document.on_mousedown(event => {
    @was_interrupted = event.button != 0
    if event.button == 0 { @pressed = button_under(event) }
  })

  document.on_mouseup(event => {
    if event.button == 0 { release(event) } else { @was_interrupted = true }
  })

  document.on_click(event => drop_if_interrupted(event), capture: true)
}

// A click that comes from a key or from the page has a `detail` of 0.
fn drop_if_interrupted(click: MouseEvent) {
  if @was_interrupted and click.detail > 0 { click.stop_propagation() }
}

fn button_under(event: MouseEvent) -> HTMLElement? {
  event.target?.as<Element>()?.closest("button")?.as<HTMLElement>()
}

action release(event: MouseEvent) {
  overlap if running

  button = @pressed.take() else return
  if @was_interrupted and button.is_same_node(button_under(event)) { await button.click() }
}
