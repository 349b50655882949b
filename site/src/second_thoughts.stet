// A show in which a ball is called and then kept is the same as one in which it was never called.
// Keeping undoes a call, and it makes no difference whether that's before or after any other move.
import ./show { Aim, Show }

pub proof fn keeping_undoes_a_call(show: Show, ball: Int) {
  require show.can_call() and 0 <= ball < show.pattern.throws.size
  claim called(show, ball).can_keep()
  claim kept(called(show, ball)) == show
}

// So a kept ball misses no strike, and waiting never loses the chance to keep it before it's back.
pub proof fn keeping_can_wait_for_a_beat(show: Show) {
  require show.can_keep()
  claim ticked(show).can_keep()
    == (ticked(show).ending is none and show.returning()?.last_catch != ticked(show).beat)
  claim if ticked(show).can_keep() { kept(ticked(show)) == ticked(kept(show)) }

  // The same balls strike on the next beat, and the same heights are in the air.
  if ticked(show).can_keep() {
    next = show.beat + 1
    prove kept(show).pattern.throws.count(throw => throw.is_on_drum(next))
      == show.pattern.throws.count(throw => throw.is_on_drum(next))
    prove kept(show).pattern.heights_in_air() == show.pattern.heights_in_air()
  }
}

pub proof fn keeping_can_wait_for_a_throw(show: Show, aim: Aim) {
  require show.can_keep()
  claim if thrown(show, aim).can_keep() { kept(thrown(show, aim)) == thrown(kept(show), aim) }
}

// Each of these gives the show after one move, since a claim can't edit a value.
spec fn called(show: Show, ball: Int) -> Show {
  var after = show
  after.call(ball)
  after
}

spec fn kept(show: Show) -> Show {
  var after = show
  after.keep()
  after
}

// These two can't be spec functions, which have to be known to return. A beat or a throw could stop
// on an overflow, so what's proved of them covers the ones that don't.
fn ticked(show: Show) -> Show {
  var after = show
  after.tick()
  after
}

fn thrown(show: Show, aim: Aim) -> Show {
  var after = show
  _ = after.throw(aim)
  after
}
