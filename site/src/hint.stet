// Which ball to call back when nothing fits and the show is about to end.
import ./show { Aim, Show, curtain_waiting }
import ./throws { Height, Throw, highest, lowest }

// A place for a light.
data Spot { beat: Int, height: Height }

// The ball whose call would leave the most lights in this chorus, and the oldest on a tie.
pub fn best_call(show: Show) -> Int? {
  // The 2 is written out, so that a change to `curtain_waiting` breaks this claim.
  claim (result is not none) == (show.waiting >= 2 and show.is_stuck() and show.can_call())
  claim if result is some(best) {
    0 <= best < show.pattern.throws.size and every ball in 0..show.pattern.throws.size {
      lights_after_call(show, ball) <= lights_after_call(show, best)
        and (ball >= best or lights_after_call(show, ball) < lights_after_call(show, best))
    }
  }

  if show.waiting < curtain_waiting or not show.can_call() or not show.is_stuck() { return none }

  // Trying every call on every spot would hold up a long show for several frames on each beat.
  var lights = List.filled(show.pattern.throws.size, 0)
  spots = spots_left(show)
  for done, spot in spots {
    invariant every ball in 0..lights.size {
      lights[ball] == spots[..done].count(other => is_lit_by_call(show, ball, other))
    }

    if call_that_lights(show, spot) is some(ball) { lights[ball] += 1 }
  }

  var best = 0
  for ball in 1..lights.size {
    invariant 0 <= best < ball

    if lights[ball] > lights[best] { best = ball }
  }

  best
}

spec fn lights_after_call(show: Show, ball: Int) -> Int {
  spots_left(show).count(spot => is_lit_by_call(show, ball, spot))
}

// A light is the same for every drum, as `Show.is_open` claims, so the kick stands for them all.
spec fn is_lit_by_call(show: Show, ball: Int, spot: Spot) -> Bool {
  var called = show
  called.call(ball)
  called.fits(Aim { drum: :kick, height: spot.height }, spot.beat)
}

// Every height, on every beat that's left of the chorus.
fn spots_left(show: Show) -> List<Spot> {
  claim every spot: Spot {
    result.has(spot) == (show.beat <= spot.beat < show.next_chorus_on)
  }

  // The 7 is written out, so that a change to `lowest` or `highest` breaks this claim.
  claim result.size == (show.next_chorus_on - show.beat) * 7

  heights = highest - lowest + 1
  spots = List.filled_by((show.next_chorus_on - show.beat) * heights, place => Spot {
    beat: show.beat + place / heights,
    height: lowest + place % heights,
  })

  prove every spot: Spot {
    if show.beat <= spot.beat < show.next_chorus_on {
      spots[(spot.beat - show.beat) * heights + spot.height - lowest] == spot
    }
  }

  spots
}

// Only the first ball that's in a throw's way is worth trying, since no other call would move it.
fn call_that_lights(show: Show, spot: Spot) -> Int? {
  require show.beat <= spot.beat < show.next_chorus_on
  require show.waiting > 0 and not show.is_open(spot.height, spot.beat)
  claim if result is some(ball) { 0 <= ball < show.pattern.throws.size }
  claim every ball in 0..show.pattern.throws.size {
    (result == ball) == is_lit_by_call(show, ball, spot)
  }

  // Any drum would do, since it makes no difference to the catches.
  throw = Throw { ..show.planned(Aim { drum: :kick, height: spot.height }), start: spot.beat }
  ball = try show.pattern.throws.find_where(other => throw.clashes_with(other))
  var trial = copy show
  trial.call(ball)
  if trial.is_open(spot.height, spot.beat) { ball } else { none }
}
