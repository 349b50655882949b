// The second half of a double click or tap does nothing, whatever the first half has put there.
import browser
import ./presses { Press, is_by_key, is_finger }

pub var first_half: Press? = none

// Whether the click that the browser is about to send comes from a second half.
var drops_click = false

// Call this with each click that hurries, starts or carries on a show, or closes the help.
pub fn begin(click: PointerEvent) {
  if not is_by_key(click) { @first_half = Press(click) }
}

pub fn is_second_half(event: PointerEvent) -> Bool {
  @first_half is some(first) and Press(event).is_second_half_of(first)
}

pub fn pointer_down(event: PointerEvent) {
  if is_finger(event) { return }
  @drops_click = is_second_half(event)
  if @drops_click { event.prevent_default() }
}

pub fn pointer_up(event: PointerEvent) {
  if is_finger(event) { @drops_click = is_second_half(event) }
}

// These hear an event before any element does, so no button has to ask. Preventing the default of a
// pointerdown or a touchend keeps the focus where the first half left it.
task drop_second_halves {
  document.on_pointerdown(_ => @drops_click = false, capture: true)
  document.on_touchend(event => if @drops_click { event.prevent_default() }, capture: true)
  document.on_click(event => drop_click(event), capture: true)
  await sleep(forever)
}

fn drop_click(click: MouseEvent) {
  if @drops_click and click.detail > 0 { click.stop_propagation() }
  @drops_click = false
}
