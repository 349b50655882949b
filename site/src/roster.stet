// The list of the balls in the air, from which one can be called back, and then kept.
import page
import ./entry_presses { entry_presses }
import ./game
import ./keys
import ./throws { Throw }
import ./vacancies { Vacancy }
import ./words { name_of }

const called_entry = ".roster .called"

// A file's task runs before the page is drawn again, so the entry is still there to be measured.
task note_vacancy {
  run while game.landing_frame is some(frame)

  box = page.rect(called_entry) else return
  vacancies.note(Vacancy { since: frame, box }, page.exists("{called_entry}:focus"))
}

pub view Roster() {
  <div class="roster">
    <h2 id="roster-title">"Call a ball back"</h2>
    if game.pattern.throws.is_empty() { <p>"The balls that you throw will be listed here."</p> }
    <ol aria-labelledby="roster-title">
      for throw in game.pattern.throws key throw.id() { <li><Entry throw={throw}/></li> }
    </ol>
  </div>
}

// This isn't `disabled` when there's no calling, so that the keyboard can still reach it.
view Entry(throw: Throw) {
  live presses = entry_presses()
  live keeps = throw.is_called() and game.can_keep

  fn press(click: PointerEvent) {
    if not @presses.take_click(click, throw.is_called()) { return }
    if @keeps { game.keep() } else { game.call(throw.id()) }
  }

  <button
    class="plain tone-{throw.drum.name}"
    class.called={throw.is_called()}
    class.marked={game.marked == throw.id()}
    class.keeps={@keeps}
    aria-label="{if @keeps { "Keep" } else { "Call back" }} {name_of(throw)}"
    aria-disabled={not (game.can_call or @keeps)}
    on.pointerenter={game.single_out(throw.id())}
    on.pointerleave={game.stop_singling_out(throw.id())}
    on.focus={game.single_out(throw.id())}
    on.blur={game.stop_singling_out(throw.id())}
    on.pointerdown={@presses.pointer_down(event)}
    on.pointerup={@presses.pointer_up(event)}
    on.click={press(event)}
    // A pointer leaves the focus where it is, so that the space bar still throws.
    on.mousedown={event.prevent_default()}
    on.keydown={keys.press_on_call_button(event)}
  >
    if @keeps { <span class="offer">"Keep"</span> }
    <span class="name">"{throw.drum.label} "<b>"{throw.height}"</b></span>
    if @keeps { <kbd>"K"</kbd> }
    if game.marked == throw.id() { <kbd>"B"</kbd> }
  </button>
}
