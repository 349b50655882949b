// Decides which clicks reach a button, before any button hears of them.
import browser
import ./doubles
import ./presses { is_finger }

// What the browser's next click is, if it sends one for the latest press. Only a wanted one is let
// through, and a spare one repeats a click that the page has sent.
type NextClick = wanted | second_half | spare

var next_click = NextClick.wanted

// Preventing the default of a pointerdown or a touchend keeps the focus where the opener left it.
task screen_clicks {
  document.on_pointerdown(_ => @next_click = :wanted, capture: true)
  document.on_touchend(
    event => if @next_click is :second_half { event.prevent_default() },
    capture: true,
  )
  document.on_click(event => screen(event), capture: true)
  await sleep(forever)
}

pub fn pointer_down(event: PointerEvent) {
  if not is_finger(event) and doubles.last_opener.is_doubled_by(event) {
    @next_click = :second_half
    event.prevent_default()
  }
}

pub fn pointer_up(event: PointerEvent) {
  if not is_finger(event) { return }
  if doubles.last_opener.is_doubled_by(event) {
    @next_click = :second_half
  } else if @next_click is :second_half {
    // That was another finger's, which the browser sent no click for.
    @next_click = :wanted
  }
}

// Clicks a button for a finger that `pointer_up` has just judged, in place of the browser.
pub action send(button: HTMLButtonElement, lift: MouseEvent) {
  overlap if running

  if @next_click is :second_half { return }
  @next_click = :spare
  (x, y) = (lift.client_x, lift.client_y)
  click = MouseEvent("click", bubbles: true, detail: 1, client_x: x, client_y: y)
  _ = await button.dispatch_event(click)
}

// A click that the page sent isn't trusted, and one that a key caused has no count.
fn screen(click: MouseEvent) {
  if not click.is_trusted { return }
  if @next_click is not :wanted and click.detail > 0 { click.stop_propagation() }
  @next_click = :wanted
}
