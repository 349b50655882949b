// The strip under the stage, which says what's just happened and what to do next.
import ./game { Attempt }
import ./show { Show }

pub view Prompter() {
  <div class="prompter">
    <div role="status">
      if game.is_in_lobby {
        <p class="news">{game.lobby.source.caption}</p>
        <p class="advice">"Every sound in it is a ball landing on a drum."</p>
      } else {
        if game.attempt is some(attempt) {
          <p class="news" class.refused={attempt.refusal is not none}>
            {news(attempt, game.performance)}
          </p>
        } else {
          <p class="news">
            "Point above a drum, and click to throw. On a touch screen, drag and let go."
          </p>
        }
        <p class="advice">{advice(game.performance)}</p>
      }
    </div>
    if game.is_playing {
      <button disabled={not game.can_hurry} on.click={game.hurry()}>"Next chorus"</button>
    }
  </div>
}

fn news(attempt: Attempt, show: Show) -> Text {
  if attempt.refusal is some(refusal) {
    rival = refusal.drum.label.lower_ascii()
    return "Refused! On beat {refusal.beat}, hand {refusal.hand + 1} already catches a {rival} ball."
  }

  if show.ending is not none { return "The curtain falls." }
  throw = attempt.throw
  "{throw.drum.label} joins in, every {throw.height} beats."
}

fn advice(show: Show) -> Text {
  if show.ending is not none { return "The show is over." }
  if not show.is_under_way() { return "The higher you throw, the more beats it takes." }
  match (show.waiting, show.is_stuck()) {
    (0, _) => "The next chorus brings another arm and another ball."
    (1, false) => "Throw as a light reaches the ring. A height with a ★ earns more applause."
    (1, true) => "Nothing fits in this chorus. Hold the ball, and another arm may make room."
    (_, false) => "Two balls are waiting! Throw one as a light reaches the ring."
    (_, true) => "Two balls are waiting, and nothing fits. This is the finale!"
  }
}
