type Start = Int where 1 <= it <= 40
type Hands = Int where 2 <= it <= 6
type Flight = Int where 0 <= it <= 60

// The ball may be called back after so many beats.
data Sample { start: Start, height: Height, hands: Hands, called_after: Flight? }

fn Sample.throw(self) -> Throw {
  throw = Throw { start: @start, height: @height, drum: :kick, hands: @hands }
  if @called_after is some(beats) { throw.called_on(@start + beats) } else { throw }
}

// Follows the ball from hand to hand, for longer than any two samples take to repeat.
fn catches_by_following(sample: Sample) -> Map<Int, Int> {
  var catches = Map<Int, Int>(), beat = sample.start, hand = sample.hands - 1
  while beat < 2000 {
    beat += sample.height
    hand = if hand == sample.hands - 1 { 0 } else { hand + 1 }
    catches[beat] = hand
    if sample.called_after is some(beats) and beat > sample.start + beats { break }
  }

  catches
}

test "a ball is caught by each hand in turn" {
  throw = Throw { start: 1, height: 2, drum: :snare, hands: 3 }
  expect List.filled_by(10, beat => throw.catcher(beat))
    == [none, none, none, 0, none, 1, none, 2, none, 0]
}

test "a called ball is caught once more, on a later beat than the call's" {
  throw = Throw { start: 1, height: 4, drum: :kick, hands: 2 }
  expect [1, 6, 8, 9].map(beat => throw.called_on(beat).last_catch) == [5, 9, 9, 13]
  expect [5, 9, 13, 17].map(beat => throw.called_on(6).catcher(beat)) == [0, 1, none, none]
}

test "two balls may land on one beat in different hands" {
  first = Throw { start: 1, height: 2, drum: :kick, hands: 2 }
  expect first.first_clash(Throw { ..first, start: 3 }) is none
  expect first.first_clash(Throw { ..first, start: 5 }) == Clash { beat: 7, hand: 0 }
}

test "clashes are those found by following both balls" (a: Sample, b: Sample) {
  theirs = catches_by_following(b)
  var expected: Clash? = none
  for beat, hand in catches_by_following(a) {
    if expected is none and theirs.get(beat) == hand { expected = Clash { beat, hand } }
  }

  expect a.throw().first_clash(b.throw()) == expected
  expect a.throw().clashes_with(b.throw()) == (expected is not none)
}
