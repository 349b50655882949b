// The rules of a performance, a whole beat at a time.
import ./kit { Drum }
import ./pattern { Pattern, Refusal, could_go_on, is_call, is_first_clash }
import ./throws { BallId, HandCount, Height, Throw, highest, lowest, never_clash }

pub const chorus_beats = 32
pub const bar_beats = 4

// The show ends at this many refused throws, or if a chorus ends with this many balls unthrown.
pub const max_drops = 3
pub const curtain_waiting = 2

// No ball can be called back while this many are waiting.
const max_waiting = 4

// The next ball takes this long to reach the hand, so a double click throws only one.
const reload_beats = 2

pub data Aim { drum: Drum, height: Height }
pub type Ending = too_many_drops | too_many_waiting
pub type Outcome = joined | refused(Refusal) | no_ball

pub type Show {
  pub readonly pattern: Pattern,
  pub readonly beat: Int = 1,
  pub readonly chorus: Int = 1,
  pub readonly next_chorus_on: Int = 1 + chorus_beats,
  pub readonly arms: HandCount = 2,
  pub readonly waiting: Int = 2,
  // The ball that's on its way back. It's still in the pattern, and isn't waiting yet.
  called: Int? = none,
  pub readonly ready_on: Int = 1,
  pub readonly drops: Int = 0,
  pub readonly applause: Int = 0,
  pub readonly ending: Ending? = none,
}
  // Every chorus adds an arm and a ball, and no ball is ever lost.
  claim @arms == @chorus + 1 and @pattern.throws.size + @waiting == @chorus + 1
  // No ball is bound for a hand that the drummer hasn't got.
  claim every throw in @pattern.throws { throw.hands <= @arms }
  claim 0 <= @waiting <= max_waiting and 0 <= @drops <= max_drops
  // Only the called ball has a last catch. That's still to come, and leaves a ball in the air.
  claim every ball in 0..@pattern.throws.size {
    @pattern.throws[ball].is_called() == (@called == ball)
  }
  claim if @called is some(ball) {
    @pattern.throws.get(ball) is some(throw)
      and throw.last_catch is some(last)
      and @beat < last
      and @pattern.throws.size >= 2
      and @waiting < max_waiting
  }
  // The oldest ball comes first.
  claim every later in 0..@pattern.throws.size {
    every earlier in 0..later {
      @pattern.throws[earlier].start < @pattern.throws[later].start
    }
  }
  claim every throw in @pattern.throws { throw.start < @ready_on }
  claim (@drops == max_drops) == (@ending is some(:too_many_drops))
  claim @beat < @next_chorus_on <= @beat + chorus_beats
  // A chorus begins with a bar, even after one that was hurried.
  claim @beat >= 1 and @next_chorus_on % bar_beats == 1
  // No ball starts later than the choruses so far could have lasted, which a link relies on.
  claim every throw in @pattern.throws { 1 <= throw.start <= @beat }
  claim @next_chorus_on <= 1 + @chorus * chorus_beats

pub fn Show.new() -> Show { Show { pattern: Pattern() } }

// The count begins with the first throw, so there's time to aim it.
pub fn Show.is_under_way(self) -> Bool {
  // There are as many balls as arms, so this says that one has been thrown.
  claim result == (@ending is none and @waiting < @arms)

  @ending is none and not @pattern.throws.is_empty()
}

pub fn Show.has_ball_ready(self) -> Bool { @ending is none and @waiting > 0 and @beat >= @ready_on }

// This is none once the ball has come back.
pub fn Show.place_of(self, id: BallId) -> Int? {
  claim if result is some(ball) { 0 <= ball < @pattern.throws.size }
  claim every ball in 0..@pattern.throws.size {
    (result == ball) == (@pattern.throws[ball].id() == id)
  }

  @pattern.throws.find_where(throw => throw.id() == id)
}

// The ball that's on its way back.
pub fn Show.returning(self) -> Throw? { @pattern.throws[try @called] }

// What an encore or a link plays, which leaves out a ball that's on its way back.
pub fn Show.lasting_pattern(self) -> Pattern {
  claim result.throws == @pattern.throws.filter(throw => not throw.is_called())

  var pattern = copy @pattern
  if @called is some(ball) { pattern.remove(ball) }
  pattern
}

// How many balls will be waiting on a beat, apart from any that a new chorus brings, if none is
// thrown, called or kept before then.
pub fn Show.waiting_on(self, beat: Int) -> Int {
  is_back = @returning() is some(throw) and throw.last_catch is some(last) and last <= beat
  if is_back { @waiting + 1 } else { @waiting }
}

pub fn Show.waiting_at_chorus_end(self) -> Int { @waiting_on(@next_chorus_on - 1) }

// The show will end with this chorus unless a ball is thrown.
pub fn Show.is_overloaded(self) -> Bool { @waiting_at_chorus_end() >= curtain_waiting }

// What would be thrown if the ball were let go now.
pub fn Show.planned(self, aim: Aim) -> Throw {
  Throw { start: @beat, height: aim.height, drum: aim.drum, hands: @arms }
}

pub fn Show.throw(edit self, aim: Aim) -> Outcome {
  spec planned = Throw { start: old @beat, height: aim.height, drum: aim.drum, hands: old @arms }
  claim (result is :no_ball) == not old @has_ball_ready()

  // A throw joins on an open beat, and on no other.
  claim (result is :joined) == old @fits(aim, old @beat)
  claim match result {
    :joined => @pattern.throws == old @pattern.throws + [planned] and @drops == old @drops
    :refused(refusal) => @pattern.throws == old @pattern.throws
      and @drops == old @drops + 1
      and is_first_clash(@pattern.throws, planned, refusal)
    :no_ball => identical(self, old self)
  }

  // A throw takes no time and earns nothing, and only the last drop ends the show.
  claim @beat == old @beat and @next_chorus_on == old @next_chorus_on and @chorus == old @chorus
  claim @applause == old @applause
  claim @ending == old @ending or @drops == max_drops

  // It never keeps the player from a waiting ball for more than two beats. The 2 is written out,
  // so that a longer `reload_beats` breaks this claim.
  claim result is :no_ball or @beat < @ready_on <= @beat + 2

  if not @has_ball_ready() { return :no_ball }
  throw = @planned(aim)
  @ready_on = @beat + reload_beats
  if @pattern.add(throw) is some(refusal) {
    @drops += 1
    if @drops == max_drops { @ending = :too_many_drops }
    return :refused(refusal)
  }

  @waiting -= 1
  :joined
}

pub fn Show.can_call(self) -> Bool {
  // The 4 is written out, so that a change to `max_waiting` breaks this claim.
  claim result
    == (@ending is none
      and not @pattern.throws.any(throw => throw.is_called())
      and @pattern.throws.size > 1
      and @waiting != 4)

  @ending is none and @called is none and @pattern.throws.size > 1 and @waiting < max_waiting
}

// Has a ball come back at its next catch, if a call is allowed.
pub fn Show.call(edit self, ball: Int) {
  require 0 <= ball < @pattern.throws.size
  claim if old @can_call() {
    is_call(old @pattern.throws, @pattern.throws, ball, @beat)
  } else {
    identical(self, old self)
  }

  // It costs no drop, earns nothing, takes no time and doesn't hold up the next throw.
  claim identical(self, Show { ..old self, pattern: @pattern, called: @called })

  // It never puts out a light in this chorus.
  claim every aim: Aim {
    every beat: Int {
      if @beat <= beat < @next_chorus_on and old @fits(aim, beat) { @fits(aim, beat) }
    }
  }

  if not @can_call() { return }
  @pattern.call(ball, @beat)
  @called = ball
}

pub fn Show.can_keep(self) -> Bool {
  claim result
    == (@ending is none and any ball in 0..@pattern.throws.size {
      @pattern.throws[ball].is_called() and could_go_on(@pattern.throws, ball)
    })

  @ending is none and @called is some(ball) and @pattern.has_room_to_keep(ball)
}

// Takes back the call of the ball that's on its way back, if it can be kept.
pub fn Show.keep(edit self) {
  // Every ball has the drum, beats, hands and place that it had, and none has a last catch.
  claim if old @can_keep() {
    @pattern.throws.size == old @pattern.throws.size and every ball in 0..@pattern.throws.size {
      @pattern.throws[ball] == Throw { ..(old @pattern.throws)[ball], last_catch: none }
    }
  } else {
    identical(self, old self)
  }

  // It gives back no drop, earns nothing, takes no time and doesn't hold up the next throw.
  claim identical(self, Show { ..old self, pattern: @pattern, called: @called })

  // Any ball can then be called, and keeping never brings the curtain.
  claim if old @can_keep() { @can_call() }
  claim if @is_overloaded() { old @is_overloaded() }

  ball = @called else return
  if not @can_keep() { return }
  @pattern.keep(ball)
  @called = none
}

// Moves on to the next beat, takes in a called ball that's caught on it, and applauds its strikes.
pub fn Show.tick(edit self) {
  // A ball leaves the pattern on the beat of its last catch, and no other ball changes.
  spec earlier = old @pattern.throws
  claim if old @called is some(ball) and earlier[ball].last_catch == @beat {
    @pattern.throws == earlier[..ball] + earlier[ball + 1..]
  } else {
    @pattern.throws == earlier
  }

  claim @beat == old @beat + (if @is_under_way() { 1 } else { 0 })
  claim @chorus == old @chorus + (if @beat == old @next_chorus_on { 1 } else { 0 })
  claim @next_chorus_on == old @next_chorus_on + (@chorus - old @chorus) * chorus_beats

  // Each strike earns a point for each different height, and a show that's still earns nothing.
  spec struck = (old @pattern).throws.count(throw => throw.is_on_drum(old @beat + 1))
  claim @applause
    == old @applause + (if @beat > old @beat { struck * @pattern.heights_in_air() } else { 0 })

  // Time never costs a drop or any applause, and never holds up the next ball.
  claim @drops == old @drops and @applause >= old @applause and @ready_on == old @ready_on

  // A player who keeps up is never stopped by the clock, and one who doesn't always is.
  claim @ending == old @ending or (@waiting >= curtain_waiting and @beat + 1 == @next_chorus_on)
  claim if old (@is_under_way() and @waiting >= curtain_waiting and @beat + 1 == @next_chorus_on) {
    @ending is some(:too_many_waiting)
  }

  // Waiting never changes whether the curtain is due, even as a ball comes back.
  claim if @chorus == old @chorus { @is_overloaded() == old @is_overloaded() }

  // A light for a coming beat stays as it is until that beat has passed.
  claim every aim: Aim {
    every beat: Int {
      if old @beat < beat < old @next_chorus_on + chorus_beats {
        @fits(aim, beat) == old @fits(aim, beat)
      }
    }
  }

  if not @is_under_way() { return }
  if @beat + 1 == @next_chorus_on {
    if @is_overloaded() {
      @ending = :too_many_waiting
      return
    }

    @next_chorus_on += chorus_beats
    @chorus += 1
    @arms += 1
    @waiting += 1
  }

  @beat += 1
  if @called is some(ball) and @pattern.throws[ball].last_catch == @beat {
    @pattern.remove(ball)
    @called = none
    @waiting += 1
  }

  @applause += @pattern.strikes(@beat).size * @pattern.variety()
}

// Cuts the chorus short at the end of this bar.
pub fn Show.hurry(edit self) {
  claim @beat < @next_chorus_on <= @beat + bar_beats and @next_chorus_on % bar_beats == 1

  // It never buys time, and costs nothing else.
  claim @next_chorus_on <= old @next_chorus_on
  claim identical(self, Show { ..old self, next_chorus_on: @next_chorus_on })

  @next_chorus_on = @beat + 1 + (@next_chorus_on - @beat - 1) % bar_beats
}

// Whether a throw on a beat of this chorus or the next would join, if nothing is thrown, called or
// kept before then. The claims of `throw` and `tick` hold this definition to what really happens.
pub spec fn Show.fits(self, aim: Aim, beat: Int) -> Bool {
  added = if beat < @next_chorus_on { 0 } else { 1 }
  hands = HandCount.of(@arms + added) else return false
  throw = Throw { start: beat, height: aim.height, drum: aim.drum, hands }
  @ending is none
    and beat >= @ready_on
    and @waiting_on(beat) + added >= 1
    and (added == 0 or @waiting_at_chorus_end() < curtain_waiting)
    and every other in @pattern.throws { never_clash(throw, other) }
}

// Whether to light this beat, on this height's line.
pub fn Show.is_open(self, height: Height, beat: Int) -> Bool {
  claim every drum: Drum { result == @fits(Aim { drum, height }, beat) }

  if @ending is not none or beat < @ready_on { return false }
  is_this_chorus = beat < @next_chorus_on
  has_ball = if is_this_chorus { @waiting_on(beat) > 0 } else { not @is_overloaded() }
  hands = if is_this_chorus { @arms } else { @arms + 1 }

  // The drum makes no difference to the catches.
  has_ball and @pattern.has_room_for(Throw { start: beat, height, drum: :kick, hands })
}

// Whether a ball is waiting, or will be back, that can't be thrown at any height in what's left of
// this chorus.
pub fn Show.is_stuck(self) -> Bool {
  spec has_chance = any beat in @beat..@next_chorus_on {
    any aim: Aim { @fits(aim, beat) }
  }

  claim result == (@waiting_at_chorus_end() > 0 and not has_chance)

  for beat in @beat..@next_chorus_on {
    for height in lowest..=highest {
      if @is_open(height, beat) { return false }
    }
  }

  @waiting_at_chorus_end() > 0
}

// The beats in a minute, for a drummer with this many arms.
pub fn tempo(arms: Int) -> Int { min(150 + 8 * (arms - 2), 270) }
