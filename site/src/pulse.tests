type Small = Int where 1 <= it <= 60

expect Pulse { first: 3, period: 4 }.first_meeting(Pulse { first: 5, period: 6 }) == 11
expect Pulse { first: 3, period: 4 }.first_meeting(Pulse { first: 4, period: 6 }) is none

// A pulse doesn't reach back before its first beat.
expect Pulse { first: 2, period: 2 }.first_meeting(Pulse { first: 40, period: 4 }) == 40

test "the first meeting is the one that counting every beat finds" (
  firsts: (Small, Small),
  periods: (Small, Small),
) {
  ours = List.filled_by(121, i => firsts.0 + i * periods.0)
  theirs = List.filled_by(121, i => firsts.1 + i * periods.1)
  a = Pulse { first: firsts.0, period: periods.0 }
  b = Pulse { first: firsts.1, period: periods.1 }
  expect a.first_meeting(b) == ours.first_where(beat => theirs.has(beat))
}
