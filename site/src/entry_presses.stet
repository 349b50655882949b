// Whether a click on a ball's entry in the list is meant. It may be late, or half of a double.
import ./doubles { EntryTap }
import ./presses { is_by_key, is_finger }
import ./vacancies

// Each entry has its own. A click doesn't say how its press was made, so that's noted beforehand.
pub helper entry_presses() {
  var is_touched = false
  var is_late = false
  var last_tap: EntryTap? = none

  pub fn pointer_down(event: PointerEvent) { note(event) }

  pub fn pointer_up(event: PointerEvent) {
    if is_finger(event) { note(event) }
  }

  fn note(event: PointerEvent) {
    @is_touched = is_finger(event)
    @is_late = vacancies.is_late_press(event)
  }

  // `was_called` is whether the entry's ball is on its way back as the click comes.
  pub fn take_click(click: PointerEvent, was_called: Bool) -> Bool {
    if is_by_key(click) { return true }

    // A browser moves a tap that's a little off onto the nearest button, so both places count.
    if @is_late or vacancies.is_late_press(click) { return false }
    if doubles.is_second_click(click) { return false }
    if not @is_touched { return true }

    tap = EntryTap { at: click.time_stamp, was_called }
    if @last_tap is some(last) and last.is_doubled_by(tap) { return false }
    @last_tap = tap
    true
  }
}
