// Whether a press is the second half of a double click or tap, which does nothing. There are three
// rules, which differ on purpose. On any other button, such as Mute, a double is two presses.
// Stet itself also drops a second half that lands on a button which the first half put there.
import ./presses { Press, double_reach, doubt_ms, entry_double_tap_ms, is_by_key }

// The first rule is for an opener, which is a click or tap that hurries, starts or carries on a
// show, or closes the help. Its second half may land on anything, so it's known by time and place.
pub type OpenerPress { press: Press? = none }

pub var last_opener = OpenerPress {}

pub fn note_opener(click: PointerEvent) {
  if not is_by_key(click) { @last_opener = OpenerPress { press: Press(click) } }
}

// A button that hurries, starts or carries on a show.
pub view OpenerButton(on.press, children: view(), ...button) {
  <button
    on.click={
      note_opener(event)
      on.press()
    }
    ...
  >
    children()
  </button>
}

pub fn OpenerPress.is_doubled_by(self, event: PointerEvent) -> Bool {
  first = @press else return false
  second = Press(event)
  second.at - first.at <= doubt_ms and second.distance_to(first) <= double_reach
}

// The second is for a button that calls or keeps a ball, and goes by the browser's count. A second
// click would undo the first, or call a ball that has moved there.
pub fn is_second_click(click: PointerEvent) -> Bool { click.click_count >= 2 }

// The third is for a finger on a ball's entry, since a browser may count both of its taps as first
// clicks. `was_called` is whether the ball was on its way back just before the tap.
pub data EntryTap { at: F64, was_called: Bool }

// A quick tap is a press of its own unless it would undo the last, as it wouldn't after K.
pub fn EntryTap.is_doubled_by(self, second: EntryTap) -> Bool {
  second.at - @at < entry_double_tap_ms and second.was_called != @was_called
}
