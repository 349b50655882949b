// The strip under the stage, which says what's just happened and what to do next.
import ./game { Attempt }
import ./pattern { Pattern }
import ./show { Show, max_waiting }

pub view Prompter() {
  <div class="prompter">
    <div role="status">
      if game.is_in_lobby {
        <p class="news">"This is the house pattern."</p>
        <p class="advice">"Every sound in it is a ball landing on a drum."</p>
      } else {
        if game.attempt is some(attempt) {
          <p class="news" class.refused={attempt.refusal is not none}>
            {news(attempt, game.pattern)}
          </p>
        } else {
          <p class="news">
            "Point above a drum, and click to throw. On a touch screen, drag and let go."
          </p>
        }
        <p class="advice">{advice(game.performance)}</p>
      }
    </div>
  </div>
}

fn news(attempt: Attempt, pattern: Pattern) -> Text {
  throw = attempt.throw
  refusal = attempt.refusal else return "{throw.drum.label} joins in, every {throw.height} beats."
  rival = pattern.throws[refusal.ball].drum.label.lower_ascii()
  "Refused! On beat {refusal.beat}, hand {refusal.hand + 1} already catches a {rival} ball."
}

fn advice(show: Show) -> Text {
  if show.ending is not none { return "The show is over." }
  if not show.is_under_way() {
    return "The higher you throw, the more beats the ball takes to come round."
  }

  if show.waiting == 0 {
    return "Enjoy it. The next chorus brings another arm and another ball."
  }

  if show.waiting == max_waiting {
    return "Two balls are waiting. Throw one in this chorus, or the show ends."
  }

  "Hand {show.arms} has a ball."
}
