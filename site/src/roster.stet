// The list of the balls in the air, from which one can be called back, and then kept.
import ./doubles { EntryTap }
import ./game
import ./keys
import ./presses { is_by_key, is_finger }
import ./throws { Throw }
import ./vacancies
import ./words { name_of }

pub view Roster() {
  <div class="roster">
    <h2 id="roster-title">"Call a ball back"</h2>
    if game.pattern.throws.is_empty() { <p>"The balls that you throw will be listed here."</p> }
    <ol aria-labelledby="roster-title">
      for throw in game.pattern.throws key throw.start { <li><Entry throw={throw}/></li> }
    </ol>
  </div>
}

// This isn't `disabled` when there's no calling, so that the keyboard can still reach it.
view Entry(throw: Throw) {
  var is_touched = false
  var is_late = false
  var last_tap: EntryTap? = none

  live keeps = throw.is_called() and game.can_keep

  fn note_pointer(event: PointerEvent) {
    @is_touched = is_finger(event)
    @is_late = vacancies.is_late_press(event)
  }

  fn press(click: PointerEvent) {
    // A browser moves a tap that's a little off onto the nearest button, so both places count.
    if not is_by_key(click) and (@is_late or vacancies.is_late_press(click)) { return }

    if doubles.is_second_click(click) { return }
    if @is_touched and not is_by_key(click) {
      tap = EntryTap { at: click.time_stamp, was_called: throw.is_called() }
      if @last_tap is some(last) and last.is_doubled_by(tap) { return }
      @last_tap = tap
    }

    if @keeps { game.keep() } else { game.call(throw) }
  }

  <button
    class="plain tone-{throw.drum.name}"
    class.called={throw.is_called()}
    class.marked={game.marked == throw}
    class.keeps={@keeps}
    aria-label="{if @keeps { "Keep" } else { "Call back" }} {name_of(throw)}"
    aria-disabled={not (game.can_call or @keeps)}
    on.pointerenter={game.single_out(throw)}
    on.pointerleave={game.stop_singling_out(throw)}
    on.focus={game.single_out(throw)}
    on.blur={game.stop_singling_out(throw)}
    on.pointerdown={note_pointer(event)}
    on.pointerup={if is_finger(event) { note_pointer(event) }}
    on.click={press(event)}
    // A pointer leaves the focus where it is, so that the space bar still throws.
    on.mousedown={event.prevent_default()}
    on.keydown={keys.press_on_call_button(event)}
  >
    if @keeps { <span class="offer">"Keep"</span> }
    <span class="name">"{throw.drum.label} "<b>"{throw.height}"</b></span>
    if @keeps { <kbd>"K"</kbd> }
    if game.marked == throw { <kbd>"B"</kbd> }
  </button>
}
