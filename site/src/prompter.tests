import ./rehearsing { play_to }
import ./show { Aim }

// Tries a throw at every height on every beat that's left of the chorus, without asking the lights.
fn could_still_join(take show: Show) -> Bool {
  for _ in show.beat..show.next_chorus_on {
    for height in 2..=8 {
      var trial = copy show
      if trial.throw(Aim { drum: :bell, height }) is :joined { return true }
    }

    show.tick()
  }

  false
}

type Pause = Int where 2 <= it <= 40

test "the advice says that nothing fits just when no throw would join" (moves: List<(Aim, Pause)>) {
  var show = Show()
  for (aim, pause) in moves {
    if show.is_open(aim.height, show.beat) { _ = show.throw(aim) }
    for _ in 0..pause { show.tick() }
    is_hopeless = show.ending is none and show.waiting > 0 and not could_still_join(show)
    expect advice(show, none).lower_ascii().contains("nothing fits") == is_hopeless
  }
}

test "a ball is worth holding up to the last beat on which it fits" {
  var show = Show()
  _ = show.throw(Aim { drum: :hat, height: 2 })
  play_to(edit show, 32)
  expect advice(show, none).starts_with("Throw as a light reaches the ring.")

  // After this refusal, the ball isn't back in the hand until the next chorus.
  expect show.throw(Aim { drum: :hat, height: 3 }) is :refused(_)
  expect advice(show, none).starts_with("Nothing fits in this chorus.")
}

test "the advice allows for a ball that will be back in this chorus" {
  var show = Show()
  _ = show.throw(Aim { drum: :kick, height: 4 })
  play_to(edit show, 4)
  _ = show.throw(Aim { drum: :hat, height: 2 })
  play_to(edit show, 30)

  // The kick would be back on beat 33, and the hi-hat on 32.
  (ball, words) = each((0, "The next chorus brings"), (1, "Throw as a light reaches the ring."))
  show.call(ball)
  expect advice(show, none).starts_with(words)
}

test "the finale isn't announced while a ball is on its way back" {
  var show = Show()
  for (aim, until) in [
    (Aim { drum: :kick, height: 4 }, 4),
    (Aim { drum: :hat, height: 2 }, 35),
    (Aim { drum: :snare, height: 4 }, 126),
  ] {
    expect show.throw(aim) is :joined
    play_to(edit show, until)
  }

  show.call(0)
  for _ in 126..=128 {
    expect advice(show, none) == "Two balls are waiting, and nothing fits."
    show.tick()
  }

  expect advice(show, none) == "The show is over."
}

test "the finale is announced when nothing fits and no ball can be called" {
  var show = Show()
  _ = show.throw(Aim { drum: :hat, height: 2 })
  play_to(edit show, 64)
  expect show.throw(Aim { drum: :hat, height: 3 }) is :refused(_)
  expect advice(show, none) == "Two balls are waiting, and nothing fits. This is the finale!"
}
