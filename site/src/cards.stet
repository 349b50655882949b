// The cards that hang over the stage when the show has ended or is paused.
import icons { Icon }
import ./doubles { OpenerButton }
import ./game
import ./share { ShareButton }
import ./show { Ending }
import ./words { spelled }

fn reason(ending: Ending, waiting: Int) -> Text {
  match ending {
    :too_many_drops => "Three drops, and down it all came."
    :too_many_waiting => "The chorus ended with {spelled(waiting)} balls still waiting."
  }
}

pub view Finale(ending: Ending) {
  show = game.performance

  <section aria-label="The end of the show">
    <p>{reason(ending, show.waiting)}</p>
    <h2>"{show.applause.with_commas()} applause"</h2>
    <p class="tally">
      "{show.chorus.with_noun("chorus", "choruses")}, {show.arms} arms and "
      "{show.pattern.throws.size.with_noun("ball", "balls")} in the air"
    </p>
    <p class.record={game.is_new_best}>
      if game.is_new_best {
        "★ Your best show yet ★"
      } else {
        "Your best is {game.best.value.with_commas()}."
      }
    </p>
    <div class="row">
      <OpenerButton class="primary" autofocus on.press={game.start()}>"Play again"</OpenerButton>
      <button on.click={game.play_encore()}><Icon name={icons.ear}/>"Encore"</button>
      <ShareButton/>
    </div>
  </section>
}

pub view Intermission() {
  <section aria-label="Paused">
    <h2>"Intermission"</h2>
    <p>"The balls will wait."</p>
    <div class="row">
      <OpenerButton class="primary" autofocus on.press={game.resume()}>"Carry on"</OpenerButton>
      <OpenerButton on.press={game.start()}>"Start over"</OpenerButton>
    </div>
  </section>
}
