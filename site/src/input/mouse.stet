// Only the left mouse button counts, but a browser reports it differently while another is down.
import browser

// An event's `button` is the one that changed, and its `buttons` has a bit for each that's down.
pub const left_button = 0
const left_bit = 1

pub type Change = pressed | released | unchanged

// While another button is down, the left one's press or release comes as a move of the pointer.
pub fn change_within_move(button: Int, buttons: Int) -> Change {
  (is_left_down, is_other_down) = (buttons & left_bit != 0, buttons & ~left_bit != 0)
  if button != left_button or not is_other_down { return :unchanged }
  if is_left_down { :pressed } else { :released }
}

// The right button is number 2 and has bit 2. A plain move has the number -1.
test change_within_move {
  0, 3  => :pressed
  0, 2  => :released
  0, 1  => :unchanged
  2, 3  => :unchanged
  -1, 3 => :unchanged
}

var pressed: HTMLElement? = none
var was_interrupted = false

// If another button goes down or up in the middle of a left click, Chromium loses the click, or
// gives it to the wrong element. So the page makes that click itself.
pub fn listen() {
  document.on_mousedown(event => {
    @was_interrupted = event.button != left_button
    if event.button == left_button { @pressed = button_under(event) }
  })

  document.on_mouseup(event => {
    if event.button == left_button { release(event) } else { @was_interrupted = true }
  })

  document.on_click(event => drop_if_interrupted(event), capture: true)
}

// A click that comes from a key or from the page has a `detail` of 0.
fn drop_if_interrupted(click: MouseEvent) {
  if @was_interrupted and click.detail > 0 { click.stop_propagation() }
}

fn button_under(event: MouseEvent) -> HTMLElement? {
  event.target?.as<Element>()?.closest("button")?.as<HTMLElement>()
}

action release(event: MouseEvent) {
  overlap if running

  button = @pressed.take() else return
  if @was_interrupted and button.is_same_node(button_under(event)) { await button.click() }
}
