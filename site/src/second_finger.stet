// A browser sends no click for a tap while another finger is down. So when that other finger is on
// the stage, the page sends the click itself, and the button takes it like any other.
import browser
import ./clicks
import ./presses { tap_reach }

// A finger that has landed on a button, and hasn't swiped.
data ButtonTouch {
  landing: browser.PointerEvent,
  button: HTMLButtonElement,
  // Whether a finger has been on the stage at any time since it landed.
  needs_click: Bool,
}

var fingers_on_stage: List<Int> = []
var touches: List<ButtonTouch> = []

task follow_fingers {
  document.on_pointerdown(event => land(event), capture: true)
  document.on_pointermove(event => slide(event), capture: true)
  document.on_pointercancel(event => forget(event.pointer_id), capture: true)

  // This one doesn't capture, since a click has to come after the page has heard the finger lift.
  document.on_pointerup(event => lift(event))
  await sleep(forever)
}

fn land(event: browser.PointerEvent) {
  if event.pointer_type == "mouse" { return }
  target = event.target_element else return
  if target.closest("#stage") is not none {
    @fingers_on_stage.push(event.pointer_id)
    for edit touch in @touches { touch.needs_click = true }
  } else if target.closest("button") is some(button) {
    needs_click = not @fingers_on_stage.is_empty()
    @touches.push(ButtonTouch { landing: event, button, needs_click })
  }
}

fn touch_of(finger: Int) -> ButtonTouch? {
  @touches.first_where(touch => touch.landing.pointer_id == finger)
}

fn slide(event: browser.PointerEvent) {
  landing = touch_of(event.pointer_id)?.landing else return
  strayed = (event.client_x - landing.client_x).hypot(event.client_y - landing.client_y)
  if strayed > tap_reach { forget(event.pointer_id) }
}

fn lift(event: browser.PointerEvent) {
  if touch_of(event.pointer_id) is some(touch) and touch.needs_click and not touch.button.disabled {
    clicks.send(touch.button, event)
  }

  forget(event.pointer_id)
}

fn forget(finger: Int) {
  @fingers_on_stage.retain(other => other != finger)
  @touches.retain(touch => touch.landing.pointer_id != finger)
}
