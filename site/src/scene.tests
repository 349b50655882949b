// The snare is struck on beats 12, 15 and 18, and hands 0, 1 and 2 catch on 13, 16 and 19.
const throw = Throw { start: 10, height: 3, drum: :snare, hands: 3 }

fn scene_at(now: F64) -> Scene {
  var pattern = Pattern()
  _ = pattern.add(throw)
  Scene { layout: layout.wide, pattern, arms: 4.0, now, seen_throws: with_landed(pattern, none) }
}

test "a ball is on its drum at each strike, and in the next hand at each catch" {
  scene = scene_at(0.0)
  for beat in [12.0, 15.0, 18.0] {
    expect scene.ball_at(throw, beat).pair() == layout.wide.drum(:snare).pair()
  }

  for (beat, hand) in [(10.0, 2), (13.0, 0), (16.0, 1), (19.0, 2), (22.0, 0)] {
    expect scene.ball_at(throw, beat).pair() == scene.hand(hand).pair()
    expect scene.ball_at(throw, beat - 0.000001).pair() == scene.hand(hand).pair()
  }
}

test "a ball rises just to its line" {
  levels = List.filled_by(300, step => scene_at(0.0).ball_at(throw, 10.0 + F64(step) / 100.0).y)
  expect levels.min()?.round() == line_y(3)
}

test "a drum rings only in the beat after it's struck" {
  expect [11.75, 12.0, 12.75, 13.0].map(now => scene_at(now).ringing(:snare))
    == [0.0, 1.0, 0.25, 0.0]
  expect scene_at(12.0).ringing(:kick) == 0.0
  expect Scene { ..scene_at(12.0), spilled_at: 11.5 }.ringing(:snare) == 0.0
}

test "a ball that has left the pattern is still seen to strike, land and hop to its rest" {
  called = throw.called_on(14)
  rest = Point { x: 480.0, y: 360.0 }
  seen_throws = with_landed(Pattern(), called)
  scene = Scene { ..scene_at(15.75), pattern: Pattern(), landed: called, seen_throws }
  expect scene.ringing(:snare) == 0.25 and scene.since_catch(1) == -0.25
  expect scene.landing_at(rest) == scene_at(15.75).ball_at(throw, 15.75)
  expect Scene { ..scene, now: 16.0 }.landing_at(rest)?.pair() == scene.hand(1).pair()
  expect Scene { ..scene, now: 16.4999999 }.landing_at(rest)?.pair() == rest.pair()
  expect Scene { ..scene, now: 16.5 }.landing_at(rest) is none
  expect Scene { ..scene, now: 18.0 }.ringing(:snare) == 0.0
}
