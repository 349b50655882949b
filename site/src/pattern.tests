// Hand 0 catches this on beats 5, 13, 21…, and hand 1 on 9, 17, 25….
const kick = Throw { start: 1, height: 4, drum: :kick, hands: 2 }

// Hand 0 catches this on beats 4, 8, 12…, and hand 1 on 6, 10, 14….
const hat = Throw { start: 2, height: 2, drum: :hat, hands: 2 }

fn kick_and_hat() -> Pattern {
  var pattern = Pattern()
  expect pattern.add(kick) is none
  expect pattern.add(hat) is none
  pattern
}

test "a refusal names the earliest clash, even when that's with a later ball" {
  var pattern = kick_and_hat()

  // Hand 0 would catch this on 15, 24, 33… and hand 1 on 18, 27…. It meets the kick on 45.
  throw = Throw { start: 12, height: 3, drum: :snare, hands: 3 }
  expect not pattern.has_room_for(throw)
  expect pattern.add(throw) == Refusal { beat: 18, hand: 1, ball: 1, drum: :hat }
  expect pattern.throws == [kick, hat]
}

test "a clash is found though it's hundreds of beats away" {
  var pattern = Pattern()
  expect pattern.add(Throw { start: 1, height: 7, drum: :kick, hands: 3 }) is none

  // These are caught together every 56 beats, but in different hands the first six times.
  throw = Throw { start: 5, height: 8, drum: :bell, hands: 11 }
  expect pattern.add(throw) == Refusal { beat: 365, hand: 0, ball: 0, drum: :kick }
}

test "a ball strikes its drum on the beat before each catch, and on no other" {
  pattern = kick_and_hat()
  heard = List.filled_by(9, beat => pattern.strikes(beat).map(strike => strike.drum.name).join("+"))
  expect heard == ["", "", "", "hat", "kick", "hat", "", "hat", "kick"]
  expect pattern.strikes(8) == [Strike { ball: 0, drum: :kick, hand: 1 }]
}

test "variety counts each height once" {
  var pattern = kick_and_hat()
  expect pattern.add(Throw { ..kick, start: 3 }) is none
  expect pattern.variety() == 2
  expect Pattern().variety() == 0
}

test "a called ball strikes and blocks up to its last catch, and not after" {
  var pattern = kick_and_hat()
  pattern.call(0, 6)
  expect pattern.strikes(8).size == 1 and pattern.strikes(12).is_empty()
  expect pattern.add(Throw { ..kick, start: 5, height: 2 })
    == Refusal { beat: 9, hand: 1, ball: 0, drum: :kick }

  // This would have met the kick on every catch, from beat 13.
  expect pattern.add(Throw { ..kick, start: 9 }) is none
  pattern.remove(0)
  expect pattern.throws == [hat, Throw { ..kick, start: 9 }]
}
