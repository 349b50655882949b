type Start = Int where 1 <= it <= 40
type Hands = Int where 2 <= it <= 6
data Sample { start: Start, height: Height, hands: Hands }

fn Sample.throw(self) -> Throw {
  Throw { start: @start, height: @height, drum: :kick, hands: @hands }
}

// Follows the ball from hand to hand, for longer than any two samples take to repeat.
fn catches_by_following(throw: Throw) -> Map<Int, Int> {
  var catches = Map<Int, Int>(), beat = throw.start, hand = throw.hands - 1
  while beat < 2000 {
    beat += throw.height
    hand = if hand == throw.hands - 1 { 0 } else { hand + 1 }
    catches[beat] = hand
  }

  catches
}

test "a ball is caught by each hand in turn" {
  throw = Throw { start: 1, height: 2, drum: :snare, hands: 3 }
  expect List.filled_by(10, beat => throw.catcher(beat))
    == [none, none, none, 0, none, 1, none, 2, none, 0]
}

test "two balls may land on one beat in different hands" {
  first = Throw { start: 1, height: 2, drum: :kick, hands: 2 }
  expect first.first_clash(Throw { ..first, start: 3 }) is none
  expect first.first_clash(Throw { ..first, start: 5 }) == Clash { beat: 7, hand: 0 }
}

test "clashes are those found by following both balls" (a: Sample, b: Sample) {
  theirs = catches_by_following(b.throw())
  var expected: Clash? = none
  for beat, hand in catches_by_following(a.throw()) {
    if expected is none and theirs.get(beat) == hand { expected = Clash { beat, hand } }
  }

  expect a.throw().first_clash(b.throw()) == expected
  expect a.throw().clashes_with(b.throw()) == (expected is not none)
}
