// Remembers the entries that have just left the list, so that a late try to keep does nothing.
import page { Rect }
import ./presses { Press, doubt_ms }

// Where a ball's entry was in the list, and when the ball came back and left it.
pub data Vacancy { since: F64, box: Rect }

// On a busy page, a press can be heard after a return that it came before. That one is late too.
fn Vacancy.is_fresh(self, at: F64) -> Bool { at - @since <= doubt_ms }

fn Vacancy.covers(self, press: Press) -> Bool {
  @is_fresh(press.at)
    and @box.x <= press.place.x <= @box.x + @box.width
    and @box.y <= press.place.y <= @box.y + @box.height
}

// Two balls can come back within half a second.
var recent: List<Vacancy> = []

// The last one that had the focus, unless the keyboard has left the list since.
var focused: Vacancy? = none

pub fn note(vacancy: Vacancy, had_focus: Bool) {
  @recent.retain(other => other.is_fresh(vacancy.since))
  @recent.push(vacancy)
  if had_focus { @focused = vacancy }
}

pub fn is_late_press(event: PointerEvent) -> Bool {
  @recent.any(vacancy => vacancy.covers(Press(event)))
}

pub fn is_late_space(event: KeyEvent) -> Bool {
  event.key == " " and @focused is some(vacancy) and vacancy.is_fresh(event.time_stamp)
}

pub fn forget_focus() { @focused = none }
