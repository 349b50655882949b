// A browser sends no click for a tap while another finger is down. So when that other finger is on
// the stage, the page sends the click itself, and the button takes it like any other.
import browser
import ./layout { Point }
import ./presses { is_swipe }

// A finger that has landed on a button, and hasn't swiped.
data Tap {
  finger: Int,
  button: HTMLButtonElement,
  place: Point,
  // Whether a finger has been on the stage at any time since it landed.
  needs_click: Bool,
}

var fingers_on_stage: List<Int> = []
var taps: List<Tap> = []

// Whether the latest tap has had the page's click, in case a browser sends its own after all.
var has_sent_click = false

task follow_fingers {
  document.on_pointerdown(event => land(event), capture: true)
  document.on_pointermove(event => slide(event), capture: true)
  document.on_pointercancel(event => forget(event.pointer_id), capture: true)
  document.on_click(event => drop_spare_click(event), capture: true)

  // This one doesn't capture, since a click has to come after the page has heard the finger lift.
  document.on_pointerup(event => lift(event))
  await sleep(forever)
}

fn place_of(event: MouseEvent) -> Point { Point { x: event.client_x, y: event.client_y } }

fn land(event: browser.PointerEvent) {
  @has_sent_click = false
  if event.pointer_type == "mouse" { return }
  target = event.target_element else return
  if target.closest("#stage") is not none {
    @fingers_on_stage.push(event.pointer_id)
    for edit tap in @taps { tap.needs_click = true }
  } else if target.closest("button") is some(button) {
    needs_click = not @fingers_on_stage.is_empty()
    @taps.push(Tap { finger: event.pointer_id, button, place: place_of(event), needs_click })
  }
}

fn slide(event: browser.PointerEvent) {
  @taps.retain(tap => tap.finger != event.pointer_id or not is_swipe(tap.place, place_of(event)))
}

fn lift(event: browser.PointerEvent) {
  lifted = @taps.first_where(tap => tap.finger == event.pointer_id)
  if lifted is some(tap) and tap.needs_click and not tap.button.disabled {
    @has_sent_click = true
    send_click(tap.button, place_of(event))
  }

  forget(event.pointer_id)
}

fn forget(finger: Int) {
  @fingers_on_stage.retain(other => other != finger)
  @taps.retain(tap => tap.finger != finger)
}

action send_click(button: HTMLButtonElement, place: Point) {
  overlap if running

  click = MouseEvent("click", bubbles: true, detail: 1, client_x: place.x, client_y: place.y)
  _ = await button.dispatch_event(click)
}

fn drop_spare_click(click: MouseEvent) {
  if @has_sent_click and click.is_trusted and click.detail > 0 { click.stop_propagation() }
}
