// Decides which of the browser's clicks reach a button, before any button hears of them.
import browser
import ./doubles
import ./presses { is_finger }

// Whether the click that the browser is about to send comes from a second half.
var drops_click = false

pub fn pointer_down(event: PointerEvent) {
  if is_finger(event) { return }
  @drops_click = doubles.last_opener.is_doubled_by(event)
  if @drops_click { event.prevent_default() }
}

pub fn pointer_up(event: PointerEvent) {
  if is_finger(event) { @drops_click = doubles.last_opener.is_doubled_by(event) }
}

// Preventing the default of a pointerdown or a touchend keeps the focus where the first half left
// it.
task drop_second_halves {
  document.on_pointerdown(_ => @drops_click = false, capture: true)
  document.on_touchend(event => if @drops_click { event.prevent_default() }, capture: true)
  document.on_click(event => drop_click(event), capture: true)
  await sleep(forever)
}

fn drop_click(click: MouseEvent) {
  if @drops_click and click.detail > 0 { click.stop_propagation() }
  @drops_click = false
}
