// One ball's round: from a hand, up, down on to a drum, and on to the next hand.
import ./kit { Drum }
import ./pulse { Beat, Pulse }

pub const lowest = 2
pub const highest = 8

// The beats that a ball takes from one hand to the next. It strikes its drum one beat before it's
// caught, and spends the last beat bouncing.
pub type Height = Int where lowest <= it <= highest

pub type HandCount = Int where it >= 2

// Hands are numbered from 0. A ball leaves the last of its `hands` on the beat `start`, and is then
// passed round all of them in order. Hands that grow later take no part in its round. The
// round is endless, unless the ball is called back, which gives it a last catch.
pub data Throw { start: Int, height: Height, drum: Drum, hands: HandCount, last_catch: Int? = none }

// The page always knows a ball by this. It's the beat of its throw, which no other ball of a show
// has, and which no move changes. The rules use a ball's place in the pattern's `throws`, which
// holds only until an older ball comes back. `Show.place_of` goes from the one to the other.
pub type BallId = distinct Int

pub fn Throw.id(self) -> BallId { BallId(@start) }

// Two balls that would land in one hand on one beat.
pub data Clash { beat: Int, hand: Int }

// What a catch is. Every claim about clashes rests on this definition.
pub spec fn Throw.is_caught(self, hand: Int, beat: Int) -> Bool {
  @is_on_round(hand, beat) and not (@last_catch is some(last) and beat > last)
}

// The catches that a ball makes if it's never called back.
pub spec fn Throw.is_on_round(self, hand: Int, beat: Int) -> Bool {
  elapsed = beat - @start
  elapsed > 0 and elapsed % @height == 0 and (elapsed / @height - 1) % @hands == hand
}

// What a strike is.
pub spec fn Throw.is_on_drum(self, beat: Int) -> Bool {
  beat > @start
    and (beat - @start) % @height == @height - 1
    and not (@last_catch is some(last) and beat >= last)
}

pub spec fn clash_at(a: Throw, b: Throw, hand: Int, beat: Int) -> Bool {
  a.is_caught(hand, beat) and b.is_caught(hand, beat)
}

pub spec fn never_clash(a: Throw, b: Throw) -> Bool {
  every hand: Int {
    every beat: Beat { not clash_at(a, b, hand, beat.number) }
  }
}

// The hand that catches the ball on this beat, if any does.
pub fn Throw.catcher(self, beat: Int) -> Int? {
  claim every hand: Int {
    (result is some(catcher) and catcher == hand) == @is_caught(hand, beat)
  }

  elapsed = beat - @start
  if elapsed <= 0 or elapsed % @height != 0 or @is_gone_on(beat) { return none }
  (elapsed / @height - 1) % @hands
}

pub fn Throw.is_called(self) -> Bool { @last_catch is not none }

fn Throw.is_gone_on(self, beat: Int) -> Bool { @last_catch is some(last) and beat > last }

// The same throw, cut short at its first catch after this beat.
pub fn Throw.called_on(self, beat: Int) -> Throw {
  require beat >= @start and not @is_called()
  claim is_called_on(self, result, beat)

  Throw { ..self, last_catch: beat + @height - (beat - @start) % @height }
}

// The same throw, with its round endless again.
pub fn Throw.kept(self) -> Throw { Throw { ..self, last_catch: none } }

// `called` is caught just as `throw` is up to its first catch after `beat`, and never again.
pub spec fn is_called_on(throw: Throw, called: Throw, beat: Int) -> Bool {
  last = called.last_catch else return false
  called == Throw { ..throw, last_catch: last }
    and beat < last <= beat + throw.height
    and (last - throw.start) % throw.height == 0
}

// After a call there's just one more catch, by the hand that was due to make it, and no strike but
// the one before that.
pub proof fn is_caught_once_more(throw: Throw, called: Throw, beat: Int, later: Beat) {
  require not throw.is_called() and throw.start <= beat and is_called_on(throw, called, beat)
  claim called.last_catch is some(last) and last > beat and throw.catcher(last) is not none
  claim every hand: Int {
    if later.number > beat {
      called.is_caught(hand, later.number)
        == (called.last_catch is some(last)
          and later.number == last
          and throw.is_caught(hand, last))
    }
  }

  claim if later.number >= beat {
    called.is_on_drum(later.number)
      == (called.last_catch is some(last) and later.number == last - 1)
  }
}

// The beats on which one of its hands catches the ball, if it's never called back.
fn Throw.visits(self, hand: Int) -> Pulse {
  require 0 <= hand < @hands
  claim every beat: Beat { result.has(beat.number) == @is_on_round(hand, beat.number) }

  Pulse { first: @start + (hand + 1) * @height, period: @hands * @height }
}

// For a ball that isn't called, this is much quicker than finding the first clash.
pub fn Throw.clashes_with(self, other: Throw) -> Bool {
  claim result == not never_clash(self, other)

  // There are only a few beats to try before a called ball's last catch.
  if other.last_catch is some(last) {
    for beat in @start..=last {
      if @catcher(beat) is some(hand) and other.catcher(beat) == hand {
        spec meeting = Beat { number: beat }
        prove clash_at(self, other, hand, meeting.number)
        return true
      }
    }

    return false
  }

  // A pulse goes on past this ball's last catch, which `first_clash` allows for. It's slower, but
  // no move asks about a ball that's called.
  if @is_called() { return @first_clash(other) is not none }

  // Both rounds are endless, so they clash if their visits to any one hand ever meet.
  for hand in 0..min(@hands, other.hands) {
    if @visits(hand).meets(other.visits(hand)) { return true }
  }

  false
}

pub fn Throw.first_clash(self, other: Throw) -> Clash? {
  claim if result is some(clash) { clash_at(self, other, clash.hand, clash.beat) }
  claim every hand: Int {
    every beat: Beat {
      if clash_at(self, other, hand, beat.number) {
        result is some(clash) and clash.beat <= beat.number
      }
    }
  }

  var first: Clash? = none
  for hand in 0..min(@hands, other.hands) {
    beat = @visits(hand).first_meeting(other.visits(hand)) else continue
    if @is_gone_on(beat) or other.is_gone_on(beat) { continue }
    if first is some(clash) and clash.beat <= beat { continue }
    first = Clash { beat, hand }
  }

  first
}
