// The balls that are in the air, and the rules for adding one and taking one out.
import ./kit { Drum }
import ./pulse { Beat }
import ./throws { Throw, clash_at, highest, is_called_on, lowest, never_clash }

// In the rules, a `ball` is a place in `throws`. See `BallId` for how the page knows one.
pub type Pattern { pub readonly throws: List<Throw> }
  // A hand catches at most one ball on any beat, however long the pattern runs.
  claim every later in 0..@throws.size {
    every earlier in 0..later { never_clash(@throws[later], @throws[earlier]) }
  }

// Why a throw can't join: on `beat`, `hand` would have to catch both it and a ball on `drum`. Only
// claims and tests read `ball`, to check the refusal against that very ball.
pub data Refusal { beat: Int, hand: Int, ball: Int, drum: Drum }

// A ball on a drum, about to bounce on to `hand`. Only claims and tests read `ball`, to check that
// each ball sounds once.
pub data Strike { ball: Int, drum: Drum, hand: Int }

pub fn Pattern.new() -> Pattern { Pattern { throws: [] } }

pub fn Pattern.has_room_for(self, throw: Throw) -> Bool {
  claim result == every other in @throws { never_clash(throw, other) }

  not @throws.any(other => throw.clashes_with(other))
}

// Adds the throw, or else says why not.
pub fn Pattern.add(edit self, throw: Throw) -> Refusal? {
  claim (result is none) == every other in old @throws { never_clash(throw, other) }
  claim @throws == if result is none { old @throws + [throw] } else { old @throws }
  claim if result is some(refusal) { is_first_clash(@throws, throw, refusal) }

  refusal = first_clash(@throws, throw)
  if refusal is none { @throws.push(throw) }
  refusal
}

// Gives a ball its last catch, which is its first after this beat.
pub fn Pattern.call(edit self, ball: Int, beat: Int) {
  require 0 <= ball < @throws.size and beat >= @throws[ball].start and not @throws[ball].is_called()
  claim is_call(old @throws, @throws, ball, beat)

  @throws[ball] = @throws[ball].called_on(beat)
}

// One ball has been called on this beat, and no other has changed.
pub spec fn is_call(earlier: [Throw], later: [Throw], ball: Int, beat: Int) -> Bool {
  later.size == earlier.size
    and 0 <= ball < later.size
    and is_called_on(earlier[ball], later[ball], beat)
    and every other in 0..later.size { other == ball or later[other] == earlier[other] }
}

// Whether a ball's round could be endless. One that was thrown after a call may have taken its
// room.
pub fn Pattern.has_room_to_keep(self, ball: Int) -> Bool {
  require 0 <= ball < @throws.size
  claim result == could_go_on(@throws, ball)

  kept = @throws[ball].kept()
  for place, other in @throws {
    if place != ball and kept.clashes_with(other) { return false }
  }

  true
}

// With no last catch, this ball would never clash with another.
pub spec fn could_go_on(throws: [Throw], ball: Int) -> Bool {
  every other in 0..throws.size {
    other == ball or never_clash(Throw { ..throws[ball], last_catch: none }, throws[other])
  }
}

// Takes away a ball's last catch.
pub fn Pattern.keep(edit self, ball: Int) {
  require 0 <= ball < @throws.size and @has_room_to_keep(ball)

  @throws[ball] = @throws[ball].kept()
}

pub fn Pattern.remove(edit self, ball: Int) {
  require 0 <= ball < @throws.size
  claim @throws == (old @throws)[..ball] + (old @throws)[ball + 1..]

  _ = @throws.remove(ball)
}

// The clash is a real one, and no ball clashes in any hand on an earlier beat.
pub spec fn is_first_clash(others: [Throw], throw: Throw, refusal: Refusal) -> Bool {
  0 <= refusal.ball < others.size
    and others[refusal.ball].drum == refusal.drum
    and clash_at(throw, others[refusal.ball], refusal.hand, refusal.beat)
    and every other in others { is_clear_before(throw, other, refusal.beat) }
}

spec fn is_clear_before(a: Throw, b: Throw, limit: Int) -> Bool {
  every hand: Int {
    every beat: Beat {
      beat.number >= limit or not clash_at(a, b, hand, beat.number)
    }
  }
}

fn first_clash(others: [Throw], throw: Throw) -> Refusal? {
  claim match result {
    some(refusal) => is_first_clash(others, throw, refusal)
    none => every other in others { never_clash(throw, other) }
  }

  var first: Refusal? = none
  for ball, other in others {
    invariant match first {
      some(refusal) => is_first_clash(others[..ball], throw, refusal)
      none => every done in others[..ball] { never_clash(throw, done) }
    }

    clash = throw.first_clash(other) else continue
    if first is some(refusal) and refusal.beat <= clash.beat { continue }
    first = Refusal { beat: clash.beat, hand: clash.hand, ball, drum: other.drum }
  }

  first
}

// The balls that come down on a drum on this beat.
pub fn Pattern.strikes(self, beat: Int) -> List<Strike> {
  claim every strike in result { @is_strike(strike, beat) }
  claim result.size == @throws.count(throw => throw.is_on_drum(beat))

  // Each of them is there just once.
  claim result.map(strike => strike.ball) == @balls_on_drums(beat)

  var strikes = List<Strike>()
  for ball, throw in @throws {
    hand = throw.catcher(beat + 1) else continue
    strikes.push(Strike { ball, drum: throw.drum, hand })
  }

  strikes
}

pub spec fn Pattern.is_strike(self, strike: Strike, beat: Int) -> Bool {
  @throws.get(strike.ball) is some(throw)
    and throw.drum == strike.drum
    and throw.is_on_drum(beat)
    and throw.is_caught(strike.hand, beat + 1)
}

pub spec fn Pattern.balls_on_drums(self, beat: Int) -> [Int] {
  range_list(0, @throws.size).filter(ball => @throws[ball].is_on_drum(beat))
}

// How many different heights are in the air.
pub fn Pattern.variety(self) -> Int {
  claim result == @heights_in_air()

  var count = 0
  for height in lowest..=highest {
    if @throws.any(throw => throw.height == height) { count += 1 }
  }

  count
}

pub spec fn Pattern.heights_in_air(self) -> Int {
  range_list(lowest, highest + 1).count(height => @throws.any(throw => throw.height == height))
}

pub fn Pattern.hands_needed(self) -> Int {
  claim every throw in @throws { throw.hands <= result }

  @throws.map(throw => throw.hands).max() else 2
}

// The beat by which every ball is in the air.
pub fn Pattern.last_start(self) -> Int {
  claim every throw in @throws { throw.start <= result }

  @throws.map(throw => throw.start).max() else 1
}
