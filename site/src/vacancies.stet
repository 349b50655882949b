// Remembers the entries that have just left the list, so that a late try to keep does nothing.
import page
import ./presses { Press, Vacancy }

const called_entry = ".roster .called"

// Two balls can come back within half a second.
var recent: List<Vacancy> = []

// The last one that had the focus, unless the keyboard has left the list since.
var focused: Vacancy? = none

// Call this as a ball comes back, while its entry is still drawn.
pub fn note_return(frame: F64) {
  box = page.rect(called_entry) else return
  vacancy = Vacancy { since: frame, box }
  @recent.retain(other => other.is_fresh(frame))
  @recent.push(vacancy)
  if page.exists("{called_entry}:focus") { @focused = vacancy }
}

pub fn is_late_press(event: PointerEvent) -> Bool {
  @recent.any(vacancy => vacancy.covers(Press(event)))
}

pub fn is_late_space(event: KeyEvent) -> Bool {
  event.key == " " and @focused is some(vacancy) and vacancy.is_fresh(event.time_stamp)
}

pub fn forget_focus() { @focused = none }
