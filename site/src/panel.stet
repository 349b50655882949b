// The column beside the stage: a playbill in the lobby, and the figures during a show.
import icons { Icon }
import ./doubles { OpenerButton }
import ./game
import ./ladder { Ladder }
import ./share { ShareButton }
import ./show { max_drops, tempo }
import ./toolbar { Toolbar }

pub view Panel() {
  <aside>
    <header>
      <h1><small>"The "</small>"Juggling Drummer"</h1>
      <Toolbar/>
    </header>
    if game.is_in_lobby { <Playbill/> } else { <Figures/> }
    <Ladder/>
  </aside>
}

view Playbill() {
  <div class="playbill">
    <p>
      "Throw a ball at a drum, and the drummer keeps it going. Every chorus he grows an arm "
      "and wants another ball. But no hand can catch two at once."
    </p>
    <OpenerButton class="primary" autofocus on.press={game.start()}>"Start the show"</OpenerButton>
    <button on.click={game.set_listening(not game.is_listening)}>
      <Icon name={icons.ear}/>
      if game.is_listening { "Stop listening" } else { "Listen to this pattern" }
    </button>
    if game.lobby.source is :encore { <ShareButton/> }
  </div>
}

view Figures() {
  show = game.performance

  <dl>
    <div class="applause">
      <dt>"Applause"</dt>
      <dd>{show.applause.with_commas()}</dd>
    </div>
    <div class="rate">
      <dt>"Per strike"</dt>
      <dd>"+{show.pattern.variety()}"</dd>
    </div>
    <div><dt>"Chorus"</dt><dd>"{show.chorus}"</dd></div>
    <div><dt>"Beat"</dt><dd>"{show.beat}"</dd></div>
    <div><dt>"Tempo"</dt><dd>"{tempo(show.arms)}"</dd></div>
    <div class.alarming={show.drops > 0}>
      <dt>"Drops"</dt><dd>"{show.drops} of {max_drops}"</dd>
    </div>
  </dl>
}
