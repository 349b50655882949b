// The strip under the stage, which says what's just happened and what to do next.
import ./doubles { OpenerButton }
import ./game { Attempt }
import ./keys
import ./show { Show, curtain_waiting }
import ./throws { BallId }
import ./words { capitalized, name_of, spelled }

pub view Prompter() {
  <div class="prompter">
    <div role="status">
      if game.is_in_lobby {
        <p class="news">{game.lobby.source.caption}</p>
        <p class="advice">"Every sound in it is a ball landing on a drum."</p>
      } else {
        if game.attempt is some(attempt) {
          <p class="news" class.refused={attempt.refusal is not none}>
            {news(attempt, game.performance)}
          </p>
        } else {
          <p class="news">
            "Point above a drum, and click to throw. On a touch screen, drag and let go."
          </p>
        }
        <p class="advice">{advice(game.performance, game.marked)}</p>
      }
    </div>
    if game.is_playing { <Corner/> }
  </div>
}

// There's no hurrying while a ball is marked or on its way back, so they take the button's place.
view Corner() {
  <div class="corner" aria-live="polite">
    if game.performance.returning() is some(throw) and throw.last_catch is some(beat) {
      <p class="returning tone-{throw.drum.name}">
        <b>"{throw.drum.label} {throw.height}"</b>" is coming back on beat {beat}."
      </p>
    } else if game.marked is not none {
      <button
        class="primary"
        data-tip="Call the marked ball"
        data-tip-keys="B"
        on.click={if not doubles.is_second_click(event) { game.call_marked() }}
        on.keydown={keys.press_on_call_button(event)}
      >
        "Call it back"
      </button>
    } else {
      <OpenerButton disabled={not game.can_hurry} on.press={game.hurry()}>
        "Next chorus"
      </OpenerButton>
    }
  </div>
}

fn news(attempt: Attempt, show: Show) -> Text {
  if attempt.refusal is some(refusal) {
    rival = refusal.drum.label.lower_ascii()
    return "Refused! On beat {refusal.beat}, hand {refusal.hand + 1} already catches a {rival} ball."
  }

  if show.ending is not none { return "The curtain falls." }
  throw = attempt.throw
  if not show.pattern.throws.has(throw) { return "{throw.drum.label} was called back." }
  "{throw.drum.label} joins in, every {throw.height} beats."
}

fn advice(show: Show, marked: BallId?) -> Text {
  if show.ending is not none { return "The show is over." }
  if not show.is_under_way() { return "The higher you throw, the more beats it takes." }
  match (show.waiting_at_chorus_end(), show.is_stuck()) {
    (0, _) => "The next chorus brings another arm and another ball."
    (1, false) => "Throw as a light reaches the ring. A height with a ★ earns more applause."
    (1, true) => "Nothing fits in this chorus. Hold the ball, and another arm may make room."
    (2, false) => "{backlog(show)}! Throw one as a light reaches the ring."
    (balls, false) => "{backlog(show)}! Throw {spelled(balls - 1)} as lights reach the ring."

    // It's too soon to announce the finale, since the ball may be kept, or another called after it.
    (_, true) if show.returning() is not none => "{backlog(show)}, and nothing fits."
    (_, true) => "{backlog(show)}, and nothing fits. {last_resort(show, marked)}"
  }
}

fn last_resort(show: Show, marked: BallId?) -> Text {
  if marked is some(id) and show.place_of(id) is some(ball) {
    return "Call back {name_of(show.pattern.throws[ball])}."
  }

  // A pause hides the mark, but the show can still be saved.
  if show.can_call() { "Carry on, and call one back." } else { "This is the finale!" }
}

// A ball on its way back isn't waiting yet, though it may be the one that overloads the chorus.
fn backlog(show: Show) -> Text {
  if show.waiting < curtain_waiting { return "Two balls will be waiting" }
  "{capitalized(spelled(show.waiting))} balls are waiting"
}
